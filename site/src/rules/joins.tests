import ./helpers { ann, at, film_with, one, small_film, tag_at, three, two }
import ./scenes { Timing }

test "a join moves the second scene's moments later, and keeps the first one's title and mark" {
  var film = small_film()
  film.edit_scene(one, "One", 45)
  film.set_timing(two, :flashback)
  for (scene, second) in [(one, 44), (two, 0), (two, 59), (three, 0)] {
    _ = film.add_tag(tag_at(scene, second, :shown))
  }

  before = copy film
  join_scenes(edit film, one, two)
  expect film.screened() == [one, three]
    and film.scenes[one] == Scene { ..before.scenes[one], length: 105 }
  expect film.tags.map((_, tag) => (tag.place.scene, tag.place.second))
    == [(one, 44), (one, 45), (one, 104), (three, 0)]
}

test "a cut scene may lie between two that are joined on screen, but not in the story" {
  var film = small_film()
  expect join_scenes(edit film, one, three) fails :apart_on_screen
  film.set_cut(two, true)
  expect join_scenes(edit film, one, three) fails :apart_in_story
  film.move_scene(:story, two, one)
  join_scenes(edit film, one, three)
  expect scenes.in_order(film.scenes, :screen) == [one, two]
  expect scenes.in_order(film.scenes, :story) == [two, one]
}

test "a scene isn't joined to itself, or to one that's earlier, cut, gone or too long" {
  var film = small_film()
  film.set_cut(three, true)
  film.edit_scene(one, "One", 35_941)
  before = copy film
  for (first, second) in [(one, one), (two, one), (two, three)] {
    expect join_scenes(edit film, first, second) fails :apart_on_screen
  }

  expect join_scenes(edit film, two, SceneId(99)) fails :gone
  expect join_scenes(edit film, one, two) fails :too_long
  expect film == before
  film.edit_scene(one, "One", 35_940)
  join_scenes(edit film, one, two)
  expect film.scenes[one].length == 36_000
}

const open = VersionId(0)
const other = VersionId(7)

fn seen(all: Production, id: SceneId) -> Seen { Seen { id, footage: all.shared.scenes[id] } }

// The open version is the plain film, and the other is recut.
fn two_versions(recut: fn(edit Film) fails Refusal) -> Production {
  var all = Production(film_with([tag_at(two, 30, :shown, [ann])]))
  all.add_version(other, "Other", open)
  var made = all.film_of(other)
  recut(edit made)
  all.recut(other, made)
  all
}

test "each version gives the joined scene the place and the mark that the first has there" {
  var all = two_versions(made => {
    made.move_scene(:screen, three, one)
    for id in [one, two] { made.set_timing(id, :flashback) }
  })

  join(edit all, open, seen(all, one), seen(all, two))
  (plain, recut) = (all.film_of(open), all.film_of(other))
  expect plain.screened() == [one, three] and recut.screened() == [three, one]
  expect [plain, recut].map(made => made.scenes[one].timing) == [:in_order, :flashback]
  expect recut.tags.values() == [tag_at(one, 90, :shown, [ann])]
}

test "two marks that differ stop a join, unless they're the open version's" {
  (first, second) = (each(Timing.all), each(Timing.all))
  var all = two_versions(made => {
    made.set_timing(one, first)
    made.set_timing(two, second)
  })

  before = copy all
  if first != second {
    expect join(edit all, open, seen(all, one), seen(all, two)) fails Objections {
      apart_in: [],
      marks_differ_in: [other],
    }

    expect all == before
  }

  join(edit all, other, seen(all, one), seen(all, two))
  expect [open, other].map(id => all.film_of(id).scenes[one].timing) == [:in_order, first]
}

test "where both are cut, the joined scene is, and it keeps the first one's place on screen" {
  var all = two_versions(made => {
    made.move_scene(:screen, one, none)
    for id in [one, two] { made.set_cut(id, true) }
  })

  expect join(edit all, other, seen(all, one), seen(all, two)) fails :apart_on_screen
  join(edit all, open, seen(all, one), seen(all, two))
  expect all.film_of(other).screened() == [three]
  expect scenes.in_order(all.film_of(other).scenes, :screen) == [three, one]
}

test "a join is refused if it would move, drop or restore footage in another version" {
  way = each("first cut", "second cut", "swapped", "parted", "story", "both cut, and story")
  var all = two_versions(made => {
    if way is "first cut" | "both cut, and story" { made.set_cut(one, true) }
    if way is "second cut" | "both cut, and story" { made.set_cut(two, true) }
    if way is "story" | "both cut, and story" { made.move_scene(:story, three, two) }
    if way == "swapped" { made.move_scene(:screen, two, one) }
    if way == "parted" { made.move_scene(:screen, three, two) }
  })

  before = copy all
  expect join(edit all, open, seen(all, one), seen(all, two)) fails Objections {
    apart_in: [other],
    marks_differ_in: [],
  }

  expect all == before
}

test "a scene that has been split since it was seen isn't joined, nor one that took its id" {
  start = Production(film_with([]))
  var all = copy start
  _ = all.split_scene(at(two, 20), "Two, part 2")
  expect join(edit all, open, seen(start, one), seen(start, two)) fails :out_of_date

  var undone = copy start
  all = start
  (spring, summer) = (undone.add_scene(open, "Spring", 5), all.add_scene(open, "Summer", 5))
  expect spring == summer
  expect join(edit all, open, seen(undone, three), seen(undone, spring)) fails :out_of_date
}
