import test_tabs { BrowserTab, css, open_blank_tab, open_tab }
import ./helpers { clock, move_scene, notes, pick, sample_screen_order, screen_order, who_knows }

with test_tabs

fn choose(tab: BrowserTab, item: Str) {
  tab.click("More")
  tab.click(item)
}

fn open_file(tab: BrowserTab, bytes: [u8]) {
  tab.add_file("film.json", "application/json", bytes)
  tab.type(css("input[type=file]"), "film.json")
}

test "a film is built from nothing" {
  tab = open_tab("/")
  choose(tab, "Start a new film")
  tab.type("New character", "Ida")
  tab.press("enter")
  tab.click("Done")
  expect clock(tab) == "0:00 / 0:00" and tab.is_disabled("Play") and notes(tab) == []
  expect tab.is_visible("No scene is on screen") and tab.is_visible(css(".timeline .empty"))

  tab.click("Add scene")
  tab.type("Title", "The study")
  tab.click("Save")
  tab.click("Tag a moment")
  tab.type("New fact", "The will is forged")
  pick(tab, "Who’s there", "Ida")
  tab.click("Save")
  expect who_knows(tab) == ["The will is forged + +"]

  tab.click("Drop")
  expect clock(tab) == "0:00 / 0:00" and tab.is_visible("Nothing is on screen yet.")
  tab.click("Restore")
  expect who_knows(tab) == ["The will is forged + +"]
}

test "a film that has been worked on isn't replaced without asking" {
  tab = open_tab("/")
  move_scene(tab, "The clinic", "screen", -1)
  choose(tab, "Open the sample")
  tab.click("Cancel")
  expect screen_order(tab)[0] == "The clinic"
  choose(tab, "Open the sample")
  tab.click("Replace")
  expect screen_order(tab) == sample_screen_order
  tab.click("Undo")
  expect screen_order(tab)[0] == "The clinic"
}

test "a downloaded film opens in another browser" {
  tab = open_tab("/")
  tab.click("Restore “Night drive”")
  choose(tab, "Download this film")
  saved = tab.downloads()[0]
  expect saved.name == "The Last Harvest.json"

  other = open_tab("/", browser: "laptop")
  open_file(other, saved.body)
  expect screen_order(other) == screen_order(tab) and notes(other) == notes(tab)
}

test "a file that isn't a film changes nothing" {
  broken = json.encode(sample.last_harvest()).replace(`"length":240`, `"length":2`)
  tab = open_tab("/")
  open_file(tab, each("", "[1, 2]", `{"title": "A recipe"}`, broken[..]))
  expect tab.is_visible("That isn’t a film that this page saved, or it’s damaged.")
  expect screen_order(tab) == sample_screen_order
}

test "the page says so if what was saved can't be read" {
  tab = open_blank_tab()
  tab.store(:local, "film", "not a film")
  tab.visit("/")
  expect tab.has_text(css(".alert"), "can’t be read") and screen_order(tab) == sample_screen_order
}
