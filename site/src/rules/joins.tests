import ./helpers { ann, at, film_with, one, tag_at, three, two }
import ./scenes { Timing }

const open = VersionId(0)
const other = VersionId(7)

fn seen(all: Production, id: SceneId) -> Seen { Seen { id, footage: all.shared.scenes[id] } }

// The open version is the plain film, and the other is recut.
fn two_versions(recut: fn(edit Film) fails Refusal) -> Production {
  var all = Production(film_with([tag_at(two, 30, :shown, [ann])]))
  all.add_version(other, "Other", open)
  var made = all.film_of(other)
  recut(edit made)
  all.recut(other, made)
  all
}

test "each version gives the joined scene the place and the mark that the first has there" {
  var all = two_versions(made => {
    made.move_scene(:screen, three, one)
    for id in [one, two] { made.set_timing(id, :flashback) }
  })

  join(edit all, open, seen(all, one), seen(all, two))
  (plain, recut) = (all.film_of(open), all.film_of(other))
  expect plain.screened() == [one, three] and recut.screened() == [three, one]
  expect [plain, recut].map(made => made.scenes[one].timing) == [:in_order, :flashback]
  expect recut.tags.values() == [tag_at(one, 90, :shown, [ann])]
}

test "two marks that differ stop a join, unless they're the open version's" {
  (first, second) = (each(Timing.all), each(Timing.all))
  var all = two_versions(made => {
    made.set_timing(one, first)
    made.set_timing(two, second)
  })

  before = copy all
  if first != second {
    expect join(edit all, open, seen(all, one), seen(all, two)) fails :marks_differ
    expect all == before and marking_apart(all, open, one, two) == [other]
  }

  join(edit all, other, seen(all, one), seen(all, two))
  expect [open, other].map(id => all.film_of(id).scenes[one].timing) == [:in_order, first]
}

test "where both are cut, the joined scene is, and it keeps the first one's place on screen" {
  var all = two_versions(made => {
    made.move_scene(:screen, one, none)
    for id in [one, two] { made.set_cut(id, true) }
  })

  expect join(edit all, other, seen(all, one), seen(all, two)) fails :apart_on_screen
  join(edit all, open, seen(all, one), seen(all, two))
  expect all.film_of(other).screened() == [three]
  expect scenes.in_order(all.film_of(other).scenes, :screen) == [three, one]
}

test "a join is refused if it would move, drop or restore footage in another version" {
  way = each("first cut", "second cut", "swapped", "parted", "story", "both cut, and story")
  var all = two_versions(made => {
    if way is "first cut" | "both cut, and story" { made.set_cut(one, true) }
    if way is "second cut" | "both cut, and story" { made.set_cut(two, true) }
    if way is "story" | "both cut, and story" { made.move_scene(:story, three, two) }
    if way == "swapped" { made.move_scene(:screen, two, one) }
    if way == "parted" { made.move_scene(:screen, three, two) }
  })

  before = copy all
  expect join(edit all, open, seen(all, one), seen(all, two)) fails :apart_elsewhere
  expect all == before and keeping_apart(all, one, two) == [other]
}

test "a scene that has been split since it was seen isn't joined, nor one that took its id" {
  start = Production(film_with([]))
  var all = copy start
  _ = all.split_scene(at(two, 20), "Two, part 2")
  expect join(edit all, open, seen(start, one), seen(start, two)) fails :out_of_date

  var undone = copy start
  all = start
  (spring, summer) = (undone.add_scene(open, "Spring", 5), all.add_scene(open, "Summer", 5))
  expect spring == summer
  expect join(edit all, open, seen(undone, three), seen(undone, spring)) fails :out_of_date
}
