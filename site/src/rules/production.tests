import ./helpers { ann, at, film_with, one, tag_at, three, two }

const first = VersionId(0)
const second = VersionId(7)
const third = VersionId(3)

// The second version opens on scene three, as a flash-forward, and drops scene two.
fn two_versions() -> Production {
  var all = Production(film_with([tag_at(two, 30, :shown, [ann])]))
  all.add_version(second, "Second", first)
  var made = all.film_of(second)
  made.move_scene(:screen, three, one)
  made.set_timing(three, :flash_forward)
  made.set_cut(two, true)
  all.recut(second, made)
  all
}

fn names(all: Production) -> List<Text> { all.versions.map((_, version) => version.name) }

test "a recut changes one version, and a new one copies the one that it's made from" {
  var all = two_versions()
  expect all.film_of(first) == film_with([tag_at(two, 30, :shown, [ann])])
  expect all.film_of(second).screened() == [three, one]
  all.add_version(third, "Third", second)
  expect all.film_of(third) == all.film_of(second)
}

test "versions stay oldest first, whatever their ids, and the only one can't be deleted" {
  var all = two_versions()
  all.add_version(third, "Third", first)
  all.delete_version(first)
  all = json.decode<Production>(json.encode(all))
  expect names(all) == ["Second", "Third"] and all.first() == second
  all.delete_version(second)
  expect all.delete_version(third) fails :only_version
  expect all.delete_version(second) fails :version_gone
  expect all.rename_version(second, "Again") fails :version_gone
  expect all.add_version(first, "Again", second) fails :version_gone
  expect all.add_version(third, "Again", third) fails :clash
}

test "a version's name can't be blank or another's, but may change its own case" {
  var all = two_versions()
  all.rename_version(first, "Café")
  for (name, refusal) in [
    ("", Refusal.blank_name),
    (" \u{a0}\u{3000}", Refusal.blank_name),
    (" CAFÉ\u{a0}", Refusal.same_name),
    ("Cafe\u{301}", Refusal.same_name),
  ] {
    expect all.add_version(third, name, first) fails refusal
    expect all.rename_version(second, name) fails refusal
  }

  all.rename_version(second, "SECOND")
  expect names(all) == ["Café", "SECOND"]
}

test "what's shared changes in every version, and a deleted scene leaves them all" {
  var all = two_versions()
  var made = all.film_of(first)
  made.edit_scene(three, "Finale", 45)
  made.delete_scene(two)
  all.revise(first, made)
  other = all.film_of(second)
  expect all.film_of(first) == made and other.tags.is_empty()
  expect other.scenes.keys() == [one, three] and other.screened() == [three, one]
  expect (other.scenes[three].title, other.scenes[three].length) == ("Finale", 45)
  expect other.scenes[three].timing == :flash_forward
}

test "the halves of a split take each version's place for the scene, its mark and its cut" {
  var all = two_versions()
  rest_of_three = all.split_scene(at(three, 10), "Three, part 2")
  rest_of_two = all.split_scene(at(two, 30), "Two, part 2")
  (plain, recut) = (all.film_of(first), all.film_of(second))
  expect plain.screened() == [one, two, rest_of_two, three, rest_of_three]
  expect recut.screened() == [three, rest_of_three, one]
  expect scenes.in_order(recut.scenes, :story) == plain.screened()
  expect [plain, recut].map(made => made.scenes[rest_of_three].timing)
    == [:in_order, :flash_forward]
}

test "a new scene is last in every version, and plays only in the open one" {
  var all = two_versions()
  four = all.add_scene(second, "Four", 5)
  expect all.film_of(first).screened() == [one, two, three]
  expect all.film_of(second).screened() == [three, one, four]
  expect scenes.in_order(all.film_of(first).scenes, each(Order.all)) == [one, two, three, four]
  expect all.add_scene(third, "Five", 5) fails :version_gone
}

test "no scene is added or split if any version has run out of ranks" {
  text = json.encode(two_versions())
  var all = json.decode<Production>(
    text.replace(
      `"screen_rank":0,"story_rank":2`,
      "\"screen_rank\":0,\"story_rank\":{Int.max_value()}",
    )
  )
  before = copy all
  expect all.add_scene(first, "Four", 5) fails :full
  expect all.split_scene(at(one, 10), "One, part 2") fails :full
  expect all == before
}

test "a film that was saved before there were versions opens unchanged, as the first cut" {
  made = two_versions().film_of(second)
  text = json.encode(made)
  all = json.decode<Production>(each(text, text.replace(`"stet_version":2,`, "")))
  expect names(all) == ["First cut"] and json.encode(all.film_of(all.first())) == text
}

test "a file isn't read if it has no version, or one that doesn't place just the film's scenes" {
  text = json.encode(two_versions())
  expect json.try_decode<Production>(text) == two_versions()
  last = `[3,{"timing":"flash_forward","is_cut":false,"screen_rank":0,"story_rank":2}]`
  expect text.contains(last)
  damaged = each(
    text.cut_text(`"versions":`).0 + `"versions":[]}`,
    text.replace(",{last}", ""),
    text.replace(
      last,
      last + `,[9,{"timing":"in_order","is_cut":true,"screen_rank":9,"story_rank":9}]`,
    ),
    text.replace(last, last.replace(`"story_rank":2`, `"story_rank":1`)),
    text.replace(`"second":30`, `"second":60`),
  )
  expect json.try_decode<Production>(damaged) is none
}
