// Several moments in one second, on the monitor and on the row of markers.
import test_tabs { BrowserTab, css, open_tab, wait }
import ../helpers { clock, notes, open_film, scrub_to, tag_moment }
import ../rules/film { Film }
import ../rules/helpers as rules
import ../rules/tags { Fact, Place, Tag }
import ../sample

with test_tabs

fn lines(tab: BrowserTab) -> List<Text> { tab.texts(css(".picture p:not(.slate)")) }

test "a second moment at 17:10 hides neither Nora's line, nor her marker, nor whose note it is" {
  set_time_limit(120s)
  tab = open_film(sample.last_harvest())
  listed = notes(tab)
  tag_moment(tab, 1030, "Walter is dying")
  scrub_to(tab, 0)
  if each(true, false) {
    tab.click("17:10 Survey stakes")
  } else {
    scrub_to(tab, 1025)
    tab.click("Play")
    wait(1s)
  }

  expect clock(tab) == "17:10 / 31:30" and tab.texts(css(".figure-name")) == ["Nora", "Theo"]
  expect lines(tab) == [
    "Nora throws the buyer’s stakes at Theo’s feet.",
    "Shown only to the audience: Walter is dying",
  ]
  expect tab.texts(css(".acting .figure-name")) == ["Nora"] and notes(tab) == listed

  marker = css(".marker.flagged[aria-label^='17:10']")
  expect tab.texts(marker) == ["2"] and tab.count(css(".marker")) == 15
  expect tab.name_of(marker)
    == "17:10 Nora relies on: The orchard is sold; Shown only to the audience: Walter is dying"
}

test "a numbered marker fades only if none of its moments has the followed fact, and keeps its !" {
  tab = open_tab("/")
  tag_moment(tab, 1030, "Walter is dying")
  for (fact, unfaded, is_faded) in [
    ("Walter is dying", 5, false),
    ("The orchard is sold", 4, false),
    ("Walter hid the letters", 3, true),
  ] {
    tab.type("Fact to follow", fact)
    expect tab.count(css(".marker")) == 15 and tab.count(css(".marker:not(.faded)")) == unfaded
    expect tab.count(css(".marker.several.faded")) == Int(is_faded)
    expect tab.texts(css(".marker.several.flagged")) == ["2"]
  }
}

type Second = Int where 0 <= it < 2
type Words = Int where 0 <= it <= 20
data Beat { second: Second, is_ann: Bool, has_bo: Bool, words: Words }
type Beats = List<Beat> where it.size <= 8

// Each beat has a fact of its own, and is 10 or 40 seconds into a film of one minute.
fn film_of(beats: [Beat]) -> Film {
  var made = Film("Beats")
  (ann, bo) = (made.add_character("Ann"), made.add_character("Bo"))
  scene = rules.add_scene(edit made, "The speech", 60)
  for i, beat in beats {
    _ = made.add_tag(Tag {
      place: Place { scene, second: 10 + 30 * beat.second },
      fact: made.add_fact(Fact { text: "Fact {i}", known_to: [ann] }),
      act: if beat.is_ann { :told(ann) } else { :shown },
      present: if beat.has_bo { [bo] } else { [] },
      line: line_of(i, beat),
    })
  }

  made
}

fn line_of(i: Int, beat: Beat) -> Text { "Line {i}{" and so on".repeat(beat.words / 2)}" }

fn expect_none_hidden(tab: BrowserTab, beats: [Beat], second: Second) {
  here = List.filled_by(beats.size, i => i).filter(i => beats[i].second == second)
  if here.is_empty() { return }
  scrub_to(tab, 10 + 30 * second)
  var people = List<Text>()
  if here.any(i => beats[i].is_ann) { people.push("Ann") }
  if here.any(i => beats[i].has_bo) { people.push("Bo") }
  expect tab.texts(css(".figure-name")) == people

  // The lines that show are the first ones, they're whole, and the rest are counted.
  wait(100ms)
  shown = lines(tab)
  more = here.size - shown.size
  expect shown.size > 0 and shown == here[..shown.size].map(i => line_of(i, beats[i]))
  expect tab.texts(css(".subtitle small")) == if more == 0 { [] } else { ["and {more} more"] }
  picture = tab.bounding_box(css(".picture"))
  for box in tab.bounding_boxes(css(".picture :is(p, small)")) {
    expect box.y > picture.y and box.y + box.height <= picture.y + picture.height
  }

  marker = css(".marker[aria-label^='0:{10 + 30 * second} ']")
  expect tab.count(marker) == 1 and here.all(i => tab.name_of(marker).contains("Fact {i}"))
  if here.size > 1 { expect tab.texts(marker) == ["{here.size}"] }
}

test "however moments share their seconds, each is shown or counted, on a desk or a phone" (
  beats: Beats,
) {
  set_time_limit(120s)
  tab = open_film(film_of(beats))
  for second in 0..2 { expect_none_hidden(tab, beats, second) }
  tab.resize(390, 800)
  expect_none_hidden(tab, beats, 1)
}

test "lines are counted afresh for each second, and as the window changes" {
  beats = [(0, 12), (0, 16), (1, 12), (1, 16), (1, 0), (1, 0)].map(((second, words)) => {
    Beat { second, is_ann: false, has_bo: true, words }
  })

  tab = open_film(film_of(beats))
  for (second, width, shown) in [(0, 1440, 2), (1, 1440, 2), (1, 2400, 4), (1, 390, 2)] {
    tab.resize(width, 900)
    expect_none_hidden(tab, beats, second)
    expect lines(tab).size == shown
  }
}

test "a marker's number isn't under the rows' names, even in the film's first second" {
  tab = open_film(sample.last_harvest())
  for _ in 0..2 { tag_moment(tab, 0, "Walter is dying") }
  (marker, row) = (tab.bounding_box(css(".marker", text: "2")), tab.bounding_box(css(".moments")))
  expect marker.x + marker.width / 2.0 >= row.x + 5.0
}
