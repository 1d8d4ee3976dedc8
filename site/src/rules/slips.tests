import ./helpers { ann, film_with, one, small_film, tag_at, three, two }
import ./tags { Tag }

test "a reveal is given away by a scene that plays before it, unless either is cut" {
  reveal_tag = Tag { ..tag_at(two, 0, :shown), is_secret: true }
  var made = film_with([reveal_tag, tag_at(three, 0, :told(ann))])
  expect giveaways(made) == []

  made.move_scene(:screen, three, one)
  ids = made.tags.keys()
  expect giveaways(made) == [Giveaway { secret: ids[0], leak: ids[1] }]
  for scene in [two, three] {
    made.set_cut(scene, true)
    expect giveaways(made) == []
    made.set_cut(scene, false)
  }
}

test "a scene that plays late is taken for a flashback, until it's marked" {
  var made = small_film()
  made.move_scene(:screen, one, none)
  expect jumps(made).map(jump => (jump.stray(), jump.timing())) == [(one, :flashback)]
  made.set_timing(one, :flashback)
  expect jumps(made) == []
}

test "a scene that plays early is taken for a flash-forward" {
  var made = small_film()
  made.move_scene(:screen, three, one)
  expect jumps(made).map(jump => (jump.stray(), jump.timing())) == [(three, :flash_forward)]
}

test "after any one move, retiming makes the story follow the screen" {
  moved = each(one, two, three)
  next = each(some(one), some(two), some(three), none)
  var made = small_film()
  made.move_scene(:screen, moved, next)
  if jumps(made).first() is some(jump) { retime(edit made, jump) }
  expect scenes.in_order(made.scenes, :story) == made.screened()
}

test "a note about a scene that has since been deleted is refused" {
  var made = small_film()
  made.move_scene(:screen, one, none)
  jump = jumps(made)[0]
  made.delete_scene(each(jump.first, jump.second))
  expect retime(edit made, jump) fails :gone
}

test "giveaways are listed in screen order, and each blames the first leak" {
  var made = film_with([
    Tag { ..tag_at(three, 0, :shown), is_secret: true },
    tag_at(one, 30, :shown),
    Tag { ..tag_at(two, 0, :relied_on(ann)), is_secret: true },
    tag_at(one, 10, :told(ann)),
  ])
  made.move_scene(:story, three, one)
  [late, _, early, leak] = made.tags.keys() else panic("there are four moments")
  expect giveaways(made) == [Giveaway { secret: early, leak }, Giveaway { secret: late, leak }]
}

test "a jump is noticed across a scene that's marked or cut" {
  var made = small_film()
  made.move_scene(:story, three, one)
  if each(true, false) { made.set_cut(two, true) } else { made.set_timing(two, :flash_forward) }
  expect jumps(made).map(jump => (jump.first, jump.second)) == [(one, three)]
}

test "in any order of five scenes, if marking one of a jump's two would clear it, that one is blamed" {
  var made = Film("Test")
  for placed in 0..5 {
    id = made.add_scene("Scene", 60)
    made.move_scene(:screen, id, made.screened()[each(0..placed + 1)])
  }

  for jump in jumps(made) {
    if is_cleared_by(made, jump.first) or is_cleared_by(made, jump.second) {
      expect is_cleared_by(made, jump.stray())
    }
  }
}

// Whether marking this scene takes its jumps away, without making a new one between its neighbors.
fn is_cleared_by(made: Film, scene: SceneId) -> Bool {
  var marked = copy made
  marked.set_timing(scene, :flashback)
  before = jumps(made).map(jump => (jump.first, jump.second))
  jumps(marked).all(jump => before.has((jump.first, jump.second)))
}
