import ./helpers { add_scene, split_scene }

fn three_scenes() -> (Film, SceneId, SceneId, SceneId) {
  var film = Film("Test")
  (a, b, c) =
    (add_scene(edit film, "A", 60), add_scene(edit film, "B", 60), add_scene(edit film, "C", 60))
  (film, a, b, c)
}

test "a move in one order leaves the other alone" {
  var (film, a, b, c) = three_scenes()
  film.move_scene(:screen, c, a)
  expect film.screened() == [c, a, b]
  expect scenes.in_order(film.scenes, :story) == [a, b, c]

  film.move_scene(:story, a, none)
  expect film.screened() == [c, a, b]
  expect scenes.in_order(film.scenes, :story) == [b, c, a]
}

test "a dropped scene is restored to where it was" {
  var (film, a, b, c) = three_scenes()
  film.set_cut(b, true)
  expect film.screened() == [a, c]
  film.set_cut(b, false)
  expect film.screened() == [a, b, c]
}

test "a move that names a missing scene is refused" {
  var (film, a, _, _) = three_scenes()
  expect film.move_scene(:screen, a, SceneId(99)) fails :gone
  expect film.move_scene(:screen, SceneId(99), a) fails :gone
}

test "a moment has to lie inside its scene" {
  var (film, a, _, _) = three_scenes()
  fact = film.add_fact(Fact { text: "The will is forged" })
  for second in [-1, 60] {
    place = Place { scene: a, second }
    expect film.add_tag(Tag { place, fact, act: :shown }) fails :outside_scene
  }

  _ = film.add_tag(Tag { place: Place { scene: a, second: 59 }, fact, act: :shown })
  expect film.edit_scene(a, "A", 59) fails :loses_moments
  expect film.scenes[a].length == 60
}

test "deleting a character takes her own moments, and leaves those that she only saw" {
  var (film, a, _, _) = three_scenes()
  (ann, bo) = (film.add_character("Ann"), film.add_character("Bo"))
  fact = film.add_fact(Fact { text: "The will is forged", known_to: [ann] })
  place = Place { scene: a, second: 5 }
  _ = film.add_tag(Tag { place, fact, act: :told(ann), present: [bo] })
  seen = film.add_tag(Tag { place, fact, act: :shown, present: [ann, bo] })

  film.delete_character(ann)
  expect film.tags.keys() == [seen] and film.tags[seen].present == [bo]
  expect film.facts[fact].known_to.is_empty()
}

test "a file with a moment past the end of its scene isn't read" {
  var (film, a, _, _) = three_scenes()
  fact = film.add_fact(Fact { text: "The will is forged" })
  _ = film.add_tag(Tag { place: Place { scene: a, second: 47 }, fact, act: :shown })
  text = json.encode(film)
  expect json.try_decode<Film>(text) == film
  expect json.try_decode<Film>(text.replace("47", "60")) is none
}

test "a split shares out the moments, and one that's at the cut opens the second half" {
  var (film, a, b, c) = three_scenes()
  fact = film.add_fact(Fact { text: "The will is forged" })
  for second in [19, 20, 59] {
    _ = film.add_tag(Tag { place: Place { scene: b, second }, fact, act: :shown })
  }

  film.move_scene(:screen, b, a)
  half = split_scene(edit film, Place { scene: b, second: 20 }, "B2")
  expect film.tags.map((_, tag) => (tag.place.scene, tag.place.second))
    == [(b, 19), (half, 0), (half, 39)]
  expect film.screened() == [b, half, a, c]
  expect scenes.in_order(film.scenes, :story) == [a, b, half, c]
  expect (film.scenes[b].length, film.scenes[half].length) == (20, 40)
}

test "a split can't leave a half empty" {
  var (film, a, _, _) = three_scenes()
  for second in [0, 60] {
    expect split_scene(edit film, Place { scene: a, second }, "A2") fails :empty_half
  }
}

test "someone who isn't in the cast can't be present, or know a fact from the start" {
  var (film, a, _, _) = three_scenes()
  (ann, stranger) = (film.add_character("Ann"), CharacterId(99))
  known = Fact { text: "The will is forged", known_to: [ann] }
  fact = film.add_fact(known)
  seen = Tag { place: Place { scene: a, second: 5 }, fact, act: :shown, present: [ann] }
  moment = film.add_tag(seen)

  before = copy film
  expect film.add_fact(Fact { ..known, known_to: [ann, stranger] }) fails :gone
  expect film.edit_fact(fact, Fact { ..known, known_to: [ann, stranger] }) fails :gone
  expect film.add_tag(Tag { ..seen, present: [ann, stranger] }) fails :gone
  expect film.edit_tag(moment, Tag { ..seen, present: [ann, stranger] }) fails :gone
  expect film == before
}

// As the first version of the page wrote it, but for the 7s. That's the next id to be given out.
const first_version = """
  \{"title":"Old","characters":[[1,"Ann"],[2,"Bo"]],
  "facts":[[3,\{"text":"The will is forged","known_to":[7,2]}]],
  "scenes":[[4,\{"title":"A","length":60,"timing":"flashback","is_cut":true,
  "screen_rank":3,"story_rank":0}]],
  "tags":[[5,\{"place":\{"scene":4,"second":9},"fact":3,"act":\{"told":2},"present":[1,7],
  "line":"Look","is_secret":true}]],"next_id":7}
  """

test "a film from the first version opens, and loses only those who aren't in its cast" {
  film = json.try_decode<Film>(first_version) else panic("it wasn't read")
  rest = first_version.replace("\n", "").replace("7,2", "2").replace("1,7", "1")[1..]
  expect json.encode(film) == `{"stet_version":2,` + rest
}

test "the last id is given out, and after that nothing more can be added" {
  var (film, a, b, c) = three_scenes()
  fact = film.add_fact(Fact { text: "The will is forged" })
  text = json.encode(film).replace(`"next_id":5`, "\"next_id\":{Int.max_value() - 1}")
  film = json.decode<Film>(text)
  half = split_scene(edit film, Place { scene: a, second: 20 }, "A2")
  expect film.screened() == [a, half, b, c]

  before = copy film
  expect split_scene(edit film, Place { scene: b, second: 20 }, "B2") fails :full
  expect add_scene(edit film, "D", 60) fails :full
  expect film.add_character("Ann") fails :full
  expect film.add_fact(Fact { text: "The well is dry" }) fails :full
  expect film.add_tag(Tag { place: Place { scene: a, second: 0 }, fact, act: :shown }) fails :full
  expect film == before
}

test "the last rank is given out, and after that only the other order can change" {
  (order, other) = each((Order.screen, Order.story), (Order.story, Order.screen))
  var (film, a, b, c) = three_scenes()
  field = "\"{order.name}_rank\":"
  film = json.decode<Film>(json.encode(film).replace("{field}2", "{field}{Int.max_value() - 1}"))
  film.move_scene(order, a, none)
  expect scenes.in_order(film.scenes, order) == [b, c, a]

  before = copy film
  expect film.move_scene(order, c, b) fails :full
  expect split_scene(edit film, Place { scene: b, second: 20 }, "B2") fails :full
  expect add_scene(edit film, "D", 60) fails :full
  expect film == before
  film.move_scene(other, c, a)
  expect scenes.in_order(film.scenes, other) == [c, a, b]
}

test "a flashback keeps its mark when it's split, dropped and restored" {
  var (film, a, _, _) = three_scenes()
  film.set_timing(a, :flashback)
  half = split_scene(edit film, Place { scene: a, second: 20 }, "A2")
  for is_cut in [true, false] { film.set_cut(a, is_cut) }
  expect [a, half].map(id => (film.scenes[id].title, film.scenes[id].timing))
    == [("A", :flashback), ("A2", :flashback)]
}

test "a fact can't be added with another's wording, or reworded to it" {
  var film = Film("Test")
  cafe = film.add_fact(Fact { text: "The café is sold" })
  well = film.add_fact(Fact { text: "The well is dry" })
  before = copy film
  for text in ["The café is sold", " THE CAFÉ IS SOLD\u{a0}", "The cafe\u{301} is sold"] {
    expect film.add_fact(Fact { text }) fails :same_wording
    expect film.edit_fact(well, Fact { text }) fails :same_wording
  }

  expect film == before
  film.edit_fact(cafe, Fact { text: "The CAFÉ is sold" })
  film.edit_fact(well, Fact { text: "The cafe is sold" })
  expect film.facts.map((_, fact) => fact.text) == ["The CAFÉ is sold", "The cafe is sold"]
}

test "twins in a file of either version stay two, and either can be changed but not tripled" {
  text = first_version.replace(`"facts":[`, `"facts":[[6,{"text":"The will is forged"}],`)
  upgraded = json.decode<Film>(text)
  var film = json.decode<Film>(json.encode(upgraded))
  expect film == upgraded and film.facts.size == 2

  twin = each(FactId(3), FactId(6))
  film.edit_fact(twin, Fact { text: "The will is forged", known_to: [CharacterId(1)] })
  film.edit_fact(twin, Fact { text: "The will is FORGED" })
  _ = film.add_tag(Tag { place: Place { scene: SceneId(4), second: 0 }, fact: twin, act: :shown })
  expect film.add_fact(Fact { text: "The will is forged" }) fails :same_wording

  film.edit_fact(twin, Fact { text: "The well is dry" })
  expect film.edit_fact(twin, Fact { text: "The will is forged" }) fails :same_wording
}
