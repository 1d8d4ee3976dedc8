import json
import test_tabs { css }
import ./helpers { clock, move_scene, open_saved, scrub_to, who_knows }
import ./rules/bands
import ./rules/production { Production }
import ./rules/reel { Reel }
import ./rules/setups
import ./wording

// Two hours, in 120 scenes, with 12 characters, 24 facts and 360 moments.
fn feature_film() -> Film {
  var made = Film("A feature")
  cast = List.filled_by(12, i => made.add_character("Actor {i}"))
  facts = List.filled_by(24, i => made.add_fact(Fact { text: "Secret number {i}" }))
  for i in 0..120 {
    (her, him) = (cast[i % 12], cast[i * 5 % 11])
    _ = add(edit made, "Scene {i}", 60, [
      beat(10, facts[i % 24], :shown, [her], ""),
      beat(30, facts[i % 24], :told(her), [him], ""),
      beat(50, facts[i / 6], :relied_on(him), [her], ""),
    ])
  }

  made
}

test "a feature-length film can be opened, scrubbed and recut" with test_tabs {
  set_time_limit(120s)

  // It was saved by a release from before there were versions.
  tab = open_saved(:local, json.encode(feature_film()))
  expect clock(tab) == "40:00 / 2:00:00" and tab.count(css(".marker")) == 360
  scrub_to(tab, 95)
  expect who_knows(tab)[1] == "Secret number 1 + ! + ! ! ! + ! ! ! ! ! !"
  move_scene(tab, "Scene 1", "screen", -1)
  expect clock(tab) == "0:35 / 2:00:00"
}

test "a file with any title and any one number changed is refused, or works and reads back" (
  title: Text,
  at: u16,
  number: Int,
) {
  var made = last_harvest()
  made.retitle(title)
  file = each(json.encode(Production(made)), json.encode(made))
  var parts = file.split(':').list().map(part => "{part}")
  numeric = List.filled_by(parts.size, i => i).filter(i => parts[i].cut(',').0.to_int() is not none)
  index = numeric[Int(at) % numeric.size]
  expect json.try_decode<Production>(parts.join(":")) == Production(made)

  parts[index] = "{number},{parts[index].cut(',').1 else ""}"
  all = json.try_decode<Production>(parts.join(":")) else return
  expect json.try_decode<Production>(json.encode(all)) == all
  opened = all.film_of(all.first())
  screened = Reel.of_screen(opened)
  for cue in screened.cues(opened) { _ = wording.summary(opened, opened.tags[cue.id]) }
  for need in setups.missing_setups(opened) {
    _ = bands.ahead(opened, screened, opened.tags[need.tag].fact, :audience, need.knower)
  }
}
