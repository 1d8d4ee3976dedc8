import ./helpers { add_scene, ann, at, bo, one, small_film, split_scene, tag_at, three, two, will }

test "a move in one order leaves the other alone" {
  var film = small_film()
  film.move_scene(:screen, three, one)
  expect film.screened() == [three, one, two]
  expect scenes.in_order(film.scenes, :story) == [one, two, three]

  film.move_scene(:story, one, none)
  expect film.screened() == [three, one, two]
  expect scenes.in_order(film.scenes, :story) == [two, three, one]
}

test "a dropped scene is restored to where it was" {
  var film = small_film()
  film.set_cut(two, true)
  expect film.screened() == [one, three]
  film.set_cut(two, false)
  expect film.screened() == [one, two, three]
}

test "a move that names a missing scene is refused" {
  var film = small_film()
  expect film.move_scene(:screen, one, SceneId(99)) fails :gone
  expect film.move_scene(:screen, SceneId(99), one) fails :gone
}

test "a moment has to lie inside its scene" {
  var film = small_film()
  for second in [-1, 60] {
    expect film.add_tag(tag_at(one, second, :shown)) fails :outside_scene
  }

  _ = film.add_tag(tag_at(one, 59, :shown))
  expect film.edit_scene(one, "One", 59) fails :loses_moments
  expect film.scenes[one].length == 60
}

test "deleting a character takes her own moments, and leaves those that she only saw" {
  var film = small_film()
  film.edit_fact(will, Fact { ..film.facts[will], known_to: [ann] })
  _ = film.add_tag(tag_at(one, 5, :told(ann), present: [bo]))
  seen = film.add_tag(tag_at(one, 5, :shown, present: [ann, bo]))

  film.delete_character(ann)
  expect film.tags.keys() == [seen] and film.tags[seen].present == [bo]
  expect film.facts[will].known_to.is_empty()
}

test "a file with a moment past the end of its scene isn't read" {
  var film = small_film()
  _ = film.add_tag(tag_at(one, 47, :shown))
  text = json.encode(film)
  expect json.try_decode<Film>(text) == film
  expect json.try_decode<Film>(text.replace("47", "60")) is none
}

test "a split shares out the moments, and one that's at the cut opens the second half" {
  var film = small_film()
  for second in [19, 20, 59] { _ = film.add_tag(tag_at(two, second, :shown)) }
  film.move_scene(:screen, two, one)
  half = split_scene(edit film, at(two, 20), "Two, part 2")
  expect film.tags.map((_, tag) => (tag.place.scene, tag.place.second))
    == [(two, 19), (half, 0), (half, 39)]
  expect film.screened() == [two, half, one, three]
  expect scenes.in_order(film.scenes, :story) == [one, two, half, three]
  expect (film.scenes[two].length, film.scenes[half].length) == (20, 40)
}

test "a split can't leave a half empty" {
  var film = small_film()
  for second in [0, 60] {
    expect split_scene(edit film, at(one, second), "One, part 2") fails :empty_half
  }
}

test "someone who isn't in the cast can't be present, or know a fact from the start" {
  var film = small_film()
  stranger = CharacterId(99)
  known = Fact { text: "The well is dry", known_to: [ann] }
  fact = film.add_fact(known)
  seen = Tag { place: at(one, 5), fact, act: :shown, present: [ann] }
  moment = film.add_tag(seen)

  before = copy film
  expect film.add_fact(Fact { ..known, known_to: [ann, stranger] }) fails :gone
  expect film.edit_fact(fact, Fact { ..known, known_to: [ann, stranger] }) fails :gone
  expect film.add_tag(Tag { ..seen, present: [ann, stranger] }) fails :gone
  expect film.edit_tag(moment, Tag { ..seen, present: [ann, stranger] }) fails :gone
  expect film == before
}

// As the first release of the page wrote it, but for the 7s. That's the next id to be given out.
const first_release_file = """
  \{"title":"Old","characters":[[1,"Ann"],[2,"Bo"]],
  "facts":[[3,\{"text":"The will is forged","known_to":[7,2]}]],
  "scenes":[[4,\{"title":"A","length":60,"timing":"flashback","is_cut":true,
  "screen_rank":3,"story_rank":0}]],
  "tags":[[5,\{"place":\{"scene":4,"second":9},"fact":3,"act":\{"told":2},"present":[1,7],
  "line":"Look","is_secret":true}]],"next_id":7}
  """

test "a film from the first release opens, and loses only those who aren't in its cast" {
  film = json.try_decode<Film>(first_release_file) else panic("it wasn't read")
  rest = first_release_file.replace("\n", "").replace("7,2", "2").replace("1,7", "1")[1..]
  expect json.encode(film) == `{"stet_version":2,` + rest
}

test "the last id is given out, and after that nothing more can be added" {
  var film = small_film()
  text = json.encode(film).replace(`"next_id":7`, "\"next_id\":{Int.max_value() - 1}")
  film = json.decode<Film>(text)
  half = split_scene(edit film, at(one, 20), "One, part 2")
  expect film.screened() == [one, half, two, three]

  before = copy film
  expect split_scene(edit film, at(two, 20), "Two, part 2") fails :full
  expect add_scene(edit film, "Four", 60) fails :full
  expect film.add_character("Cy") fails :full
  expect film.add_fact(Fact { text: "The well is dry" }) fails :full
  expect film.add_tag(tag_at(one, 0, :shown)) fails :full
  expect film == before
}

test "the last rank is given out, and after that only the other order can change" {
  (order, other) = each((Order.screen, Order.story), (Order.story, Order.screen))
  var film = small_film()
  field = "\"{order.name}_rank\":"
  film = json.decode<Film>(json.encode(film).replace("{field}2", "{field}{Int.max_value() - 1}"))
  film.move_scene(order, one, none)
  expect scenes.in_order(film.scenes, order) == [two, three, one]

  before = copy film
  expect film.move_scene(order, three, two) fails :full
  expect split_scene(edit film, at(two, 20), "Two, part 2") fails :full
  expect add_scene(edit film, "Four", 60) fails :full
  expect film == before
  film.move_scene(other, three, one)
  expect scenes.in_order(film.scenes, other) == [three, one, two]
}

test "a flashback keeps its mark when it's split, dropped and restored" {
  var film = small_film()
  film.set_timing(one, :flashback)
  half = split_scene(edit film, at(one, 20), "One, part 2")
  for is_cut in [true, false] { film.set_cut(one, is_cut) }
  expect [one, half].map(id => (film.scenes[id].title, film.scenes[id].timing))
    == [("One", :flashback), ("One, part 2", :flashback)]
}

test "a fact can't be added with another's wording, or reworded to it" {
  var film = Film("Test")
  cafe = film.add_fact(Fact { text: "The café is sold" })
  well = film.add_fact(Fact { text: "The well is dry" })
  before = copy film
  for text in ["The café is sold", " THE CAFÉ IS SOLD\u{a0}", "The cafe\u{301} is sold"] {
    expect film.add_fact(Fact { text }) fails :same_wording
    expect film.edit_fact(well, Fact { text }) fails :same_wording
  }

  expect film == before
  film.edit_fact(cafe, Fact { text: "The CAFÉ is sold" })
  film.edit_fact(well, Fact { text: "The cafe is sold" })
  expect film.facts.map((_, fact) => fact.text) == ["The CAFÉ is sold", "The cafe is sold"]
}

test "twins in a file of either older format stay two, and either can be changed but not tripled" {
  text = first_release_file.replace(`"facts":[`, `"facts":[[6,{"text":"The will is forged"}],`)
  upgraded = json.decode<Film>(text)
  var film = json.decode<Film>(json.encode(upgraded))
  expect film == upgraded and film.facts.size == 2

  twin = each(FactId(3), FactId(6))
  film.edit_fact(twin, Fact { text: "The will is forged", known_to: [CharacterId(1)] })
  film.edit_fact(twin, Fact { text: "The will is FORGED" })
  _ = film.add_tag(Tag { place: Place { scene: SceneId(4), second: 0 }, fact: twin, act: :shown })
  expect film.add_fact(Fact { text: "The will is forged" }) fails :same_wording

  film.edit_fact(twin, Fact { text: "The well is dry" })
  expect film.edit_fact(twin, Fact { text: "The will is forged" }) fails :same_wording
}
