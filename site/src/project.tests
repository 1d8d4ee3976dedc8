// Two tabs that work on the one film.
import json
import test_tabs { BrowserTab, css, open_blank_tab, open_tab }
import ./helpers { saved_film, scrub_to }
import ./sample

with test_tabs

// Each field of the forms for Sunday dinner, and for its moment with the wine.
table Field | label: Str            | entry: Str {
  title     | "Title"               | "Supper"
  length    | "Length"              | "3:30"
  fact      | "Fact"                | "The orchard is sold"
  present   | "Who’s there"         | ""
  actor     | "By"                  | "Theo"
  line      | "What happens"        | "June hides the bottle."
  time      | "Time into the scene" | "2:40"
  secret    | "It’s a mystery: the audience isn’t meant to know yet" | ""
}

fn Field.form(self) -> Str {
  if self is :title | :length { "Edit scene" } else { "Edit June relies on: Walter is dying" }
}

fn fill_in(tab: BrowserTab, field: Field) {
  match field {
    :present => tab.click(css(".chip:first-of-type .chip-remove"))
    :secret => tab.click(field.label)
    else => tab.type(field.label, field.entry)
  }
}

test "whichever field a form changes, it keeps all the others that another tab has changed" {
  set_time_limit(120s)
  mine = each(Field.all)
  (first, second, alone) = (open_tab("/"), open_tab("/"), open_tab("/", browser: "laptop"))
  for tab in [first, second, alone] { tab.click(mine.form()) }
  for field in Field.all.filter(field => field.form() == mine.form()) {
    fill_in(if field == mine { first } else { second }, field)
    fill_in(alone, field)
  }

  for tab in [second, first, alone] { tab.click("Save") }

  // It comes out as if one form had made all the changes.
  expect first.count(css("dialog")) == 0 and saved_film(first) == saved_film(alone)
}

test "whatever a form saves, it doesn't undo another tab's split" {
  set_time_limit(120s)
  mine = each(Field.all)
  (first, second) = (open_tab("/"), open_tab("/"))
  first.click(mine.form())
  scrub_to(second, 615)
  second.click("Split")
  before = saved_film(second)
  fill_in(first, mine)
  first.click("Save")
  after = saved_film(first)
  for id, scene in before.scenes { expect after.scenes[id].length == scene.length }
  for id, tag in before.tags { expect after.tags[id].place == tag.place }
  expect (after == before) == (mine is :length | :time)
  expect first.is_visible(css("dialog .alert")) == (after == before)
}

// Saves a film as another tab would, whose news has yet to reach this one.
fn save_unheard(tab: BrowserTab) {
  theirs = json.encode(sample.last_harvest()).replace("The Last Harvest", "Theirs")
  tab.store(:unsent, "film", theirs, is_heard: false)
}

test "Undo doesn't erase a change that this tab hasn't heard of yet" {
  tab = open_tab("/")
  tab.press("s")
  save_unheard(tab)
  tab.click("Undo")
  expect saved_film(tab).title == "Theirs" and tab.is_disabled("Undo")
}

test "nor does it once this tab has made a change of its own on top" {
  tab = open_tab("/")
  save_unheard(tab)
  tab.press("s")
  tab.click("Undo")
  expect saved_film(tab).title == "Theirs" and saved_film(tab).scenes.size == 13
}

test "nothing that swaps the whole film erases an unheard change without asking" {
  tab = open_tab("/")
  tab.press("s")
  tab.press("ctrl+z")
  control = each("Redo", "Start a new film", "Open the sample", "Open")
  tab.add_file("film.json", "application/json", json.encode(sample.last_harvest()))
  save_unheard(tab)
  match control {
    "Redo" => tab.click(control)
    "Open" => tab.type(css("input[type=file]"), "film.json")
    else => {
      tab.click("More")
      tab.click(control)
    }
  }

  expect saved_film(tab).title == "Theirs" and tab.texts(css(".film-title")) == ["Theirs"]
  expect tab.is_visible("Replace “Theirs”?") == (control != "Redo")
}

// No test can kill the browser, so this checks that the page asks for the storage that outlasts it.
test "all that's saved goes where it outlasts a crash" {
  tab = open_tab("/")
  tab.press("s")
  expect tab.stored_keys(:unsent) == ["film"] and tab.stored_keys(:local) == []
}

test "a film that an earlier page saved opens and is built on, and that page's copy is left alone" {
  old_text = json.encode(sample.last_harvest()).replace("The Last Harvest", "Old")
  tab = open_blank_tab()
  tab.store(:local, "film", old_text)
  tab.visit("/")
  for key in ["s", "ctrl+z", "ctrl+shift+z"] { tab.press(key) }
  tab.reload()
  expect tab.texts(css(".film-title")) == ["Old"] and tab.count(css(".story-track .clip")) == 14
  expect tab.stored(:local, "film") == old_text
}
