import test_tabs { css, open_tab }
import ./helpers {
  choose, clock, move_scene, notes, open_file, open_saved, pick, sample_screen_order, saved_whole,
  screen_order, scrub_to, who_knows,
}
import ./rules/production { Production }

with test_tabs

fn sample_file() -> Text { json.encode(Production(sample.last_harvest())) }

// As the page wrote it before films had versions.
fn older_sample_file() -> Text { json.encode(sample.last_harvest()) }

test "a film is built from nothing" {
  tab = open_tab("/")
  choose(tab, "Start a new film")
  tab.type("New character", "Ida")
  tab.press("enter")
  tab.click("Done")
  expect clock(tab) == "0:00 / 0:00" and tab.is_disabled("Play") and notes(tab) == []
  expect tab.is_visible("No scene is on screen") and tab.is_visible(css(".timeline .empty"))

  tab.click("Add scene")
  tab.type("Title", "The study")
  tab.click("Save")
  tab.click("Tag a moment")
  tab.type("New fact", "The will is forged")
  pick(tab, "Who’s there", "Ida")
  tab.click("Save")
  expect who_knows(tab) == ["The will is forged + +"]

  tab.click("Drop")
  expect clock(tab) == "0:00 / 0:00" and tab.is_visible("Nothing is on screen yet.")
  tab.click("Restore")
  expect who_knows(tab) == ["The will is forged + +"]
}

test "a film that has been worked on isn't replaced without asking" {
  tab = open_tab("/")
  move_scene(tab, "The clinic", "screen", -1)
  choose(tab, "Open the sample")
  tab.click("Cancel")
  expect screen_order(tab)[0] == "The clinic"
  choose(tab, "Open the sample")
  tab.click("Replace")
  expect screen_order(tab) == sample_screen_order
  tab.click("Undo")
  expect screen_order(tab)[0] == "The clinic"
}

test "a downloaded film opens in another browser" {
  tab = open_tab("/")
  tab.click("Restore “Night drive”")
  choose(tab, "Download this film")
  saved = tab.downloads()[0]
  expect saved.name == "The Last Harvest.json"

  other = open_tab("/", browser: "laptop")
  open_file(other, saved.body)
  expect screen_order(other) == screen_order(tab) and notes(other) == notes(tab)
  choose(other, "Download this film")
  expect other.downloads()[0].body == saved.body
}

test "the sample isn't work to ask about, once it's opened again or its edits are undone" {
  tab = open_tab("/")
  choose(tab, "Open the sample")
  expect tab.is_disabled("Undo")
  for key in ["s", "ctrl+z"] { tab.press(key) }
  for film in ["Start a new film", "Open the sample"] {
    expect tab.is_visible(css(".hint")) == (film == "Start a new film")
    choose(tab, film)
    expect not tab.is_visible("Replace")
    if tab.is_visible("Done") { tab.click("Done") }
  }

  expect tab.is_visible(css(".hint"))
}

test "a file that isn't a film changes nothing" {
  broken =
    [sample_file(), older_sample_file()].map(text => text.replace(`"length":240`, `"length":2`))
  tab = open_tab("/")
  open_file(tab, each("", "[1, 2]", `{"title": "A recipe"}`, broken[0][..], broken[1][..]))
  expect tab.is_visible("That isn’t a film that this page saved, or it’s damaged.")
  expect screen_order(tab) == sample_screen_order
}

test "the page says so if what was saved can't be read" {
  tab = open_saved(:local, "not a film")
  expect tab.has_text(css(".alert"), "couldn’t be read")
    and screen_order(tab) == sample_screen_order
}

test "a saved film that can't be read can still be downloaded after an edit" {
  newer = sample_file().replace(`"stet_version":3`, `"stet_version":4`)
  tab = open_saved(:unsent, newer)
  tab.press("s")
  tab.reload()
  tab.click("Download it")
  expect tab.downloads()[0].text() == newer
}

// The sample's file, with the id that the next character will get added to one of its lists.
fn with_stranger(text: Str, list: Str) -> Text {
  expect text.contains(`"next_id":39`) and text.contains("\"{list}\":[2,3]")
  text.replace("\"{list}\":[2,3]", "\"{list}\":[2,3,39]")
}

test "a file that lists someone who isn't in its cast is refused" {
  tab = open_tab("/")
  open_file(
    tab,
    with_stranger(each(sample_file(), older_sample_file()), each("present", "known_to")),
  )
  expect tab.is_visible("That isn’t a film that this page saved, or it’s damaged.")
}

test "a first-release film that lists a stranger opens, and the next character inherits nothing" {
  text =
    with_stranger(older_sample_file(), each("present", "known_to")).replace(`"stet_version":2,`, "")
  old_text = text.replace("The Last Harvest", "Old")
  is_file = each(true, false)
  tab = if is_file { open_tab("/") } else { open_saved(:local, old_text) }
  if is_file { open_file(tab, old_text) }
  expect tab.texts(css(".film-title")) == ["Old"]

  tab.click("Cast & facts")
  tab.type("New character", "Ida")
  tab.press("enter")
  tab.click("Done")
  scrub_to(tab, 630)
  expect who_knows(tab)[..2] == ["June is Nora’s mother . . + + . .", "Walter is dying + ! + + ! !"]
}

test "a film whose ids or ranks have run out says so, and is left as it was" {
  (field, number) = each(("next_id", 39), ("screen_rank", 12), ("story_rank", 12))
  text = each(sample_file(), older_sample_file())
    .replace("\"{field}\":{number}", "\"{field}\":{Int.max_value()}")
  tab = open_tab("/")
  open_file(tab, text)
  scrub_to(tab, 630)
  tab.click("Split")
  expect tab.is_visible("This film's file has an id or a rank that's too large to go on from.")
  expect json.encode(saved_whole(tab).with_id(none)) == json.encode(json.decode<Production>(text))
}

test "a film with very large ids is edited like any other" {
  tab = open_tab("/")
  open_file(
    tab,
    json.encode(sample.last_harvest()).replace(`"next_id":39`, `"next_id":9223372036854775000`),
  )
  tab.click("Cast & facts")
  for (field, entry) in [("New character", "Ida"), ("New fact", "The well is dry")] {
    tab.type(field, entry)
    tab.press("enter")
  }

  tab.click("Done")
  tab.click("Tag a moment")
  tab.type("Fact", "The well is dry")
  pick(tab, "Who’s there", "Ida")
  tab.click("Save")
  tab.reload()
  expect who_knows(tab)[4] == "The well is dry + ! ! ! ! +"
}

test "a film that has only a cast isn't replaced without asking either" {
  tab = open_tab("/")
  choose(tab, "Start a new film")
  tab.type("New character", "Ida")
  tab.press("enter")
  tab.click("Done")
  open_file(tab, json.encode(sample.last_harvest()))
  tab.click("Cancel")
  expect tab.texts(css(".film-title")) == ["Untitled film"]
}
