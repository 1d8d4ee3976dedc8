import ./helpers { add_scene, ann, film_with, one, small_film, tag_at, three, two }
import ./tags { Tag }

test "a reveal is given away by a scene that plays before it, unless either is cut" {
  reveal_tag = Tag { ..tag_at(two, 0, :shown), is_secret: true }
  var made = film_with([reveal_tag, tag_at(three, 0, :told(ann))])
  expect giveaways(made) == []

  made.move_scene(:screen, three, one)
  ids = made.tags.keys()
  expect giveaways(made) == [Giveaway { secret: ids[0], leak: ids[1] }]
  for scene in [two, three] {
    made.set_cut(scene, true)
    expect giveaways(made) == []
    made.set_cut(scene, false)
  }
}

test "a scene that plays late is taken for a flashback, until it's marked" {
  var made = small_film()
  made.move_scene(:screen, one, none)
  expect jumps(made).map(jump => (jump.stray(), jump.timing())) == [(one, :flashback)]
  made.set_timing(one, :flashback)
  expect jumps(made) == []
}

test "a scene that plays early is taken for a flash-forward" {
  var made = small_film()
  made.move_scene(:screen, three, one)
  expect jumps(made).map(jump => (jump.stray(), jump.timing())) == [(three, :flash_forward)]
}

test "after any one move, retiming makes the story follow the screen" {
  moved = each(one, two, three)
  next = each(some(one), some(two), some(three), none)
  var made = small_film()
  made.move_scene(:screen, moved, next)
  if jumps(made).first() is some(jump) { retime(edit made, jump) }
  expect scenes.in_order(made.scenes, :story) == made.screened()
}

test "a note about a scene that has since been deleted is refused" {
  var made = small_film()
  made.move_scene(:screen, one, none)
  jump = jumps(made)[0]
  made.delete_scene(each(jump.first, jump.second))
  expect retime(edit made, jump) fails :gone
}

test "giveaways are listed in screen order, and each blames the first leak" {
  var made = film_with([
    Tag { ..tag_at(three, 0, :shown), is_secret: true },
    tag_at(one, 30, :shown),
    Tag { ..tag_at(two, 0, :relied_on(ann)), is_secret: true },
    tag_at(one, 10, :told(ann)),
  ])
  made.move_scene(:story, three, one)
  [late, _, early, leak] = made.tags.keys() else panic("there are four moments")
  expect giveaways(made) == [Giveaway { secret: early, leak }, Giveaway { secret: late, leak }]
}

test "a jump is noticed across a scene that's marked or cut" {
  var made = small_film()
  made.move_scene(:story, three, one)
  if each(true, false) { made.set_cut(two, true) } else { made.set_timing(two, :flash_forward) }
  expect jumps(made).map(jump => (jump.first, jump.second)) == [(one, three)]
}

test "in any order of five scenes, with any one cut or marked, the count picks who's blamed" {
  // The scenes are numbered in story order, and `played` has their numbers in screen order.
  var made = Film("Test"), played = List<Int>()
  ids = List.filled_by(5, _ => add_scene(edit made, "Scene", 60))
  for number in 0..5 { played.insert(each(0..number + 1), number) }
  for number in played { made.move_scene(:screen, ids[number], none) }
  expect blames(made) == model_blames(played, ids)

  for left_out, id in ids {
    var (cut, marked) = (copy made, copy made)
    cut.set_cut(id, true)
    marked.set_timing(id, :flashback)
    expected = model_blames(played.filter(number => number != left_out), ids)
    expect blames(cut) == expected and blames(marked) == expected
  }
}

fn blames(made: Film) -> List<(SceneId, Timing)> {
  jumps(made).map(jump => (jump.stray(), jump.timing()))
}

fn model_blames(played: [Int], ids: [SceneId]) -> List<(SceneId, Timing)> {
  counts = List.filled_by(played.size, i => {
    played[..i].count(other => other > played[i]) + played[i..].count(other => other < played[i])
  })

  var blamed = List<(SceneId, Timing)>()
  for i in 1..played.size {
    if played[i - 1] < played[i] { continue }
    if counts[i - 1] > counts[i] {
      blamed.push((ids[played[i - 1]], :flash_forward))
    } else {
      blamed.push((ids[played[i]], :flashback))
    }
  }

  blamed
}
