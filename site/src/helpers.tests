// Steps and questions that the page tests share.
import json
import test_tabs { BrowserTab, TabStorageArea, css, open_blank_tab, role }
import ./rules/film { Film }
import ./rules/production { Production }

pub const sample_screen_order: List<Text> = [
  "Nora comes home", "The clinic", "Theo signs", "Sunday dinner", "The mailbox", "The attic",
  "Survey stakes", "The kitchen", "Winter, 1994", "The ward", "Last harvest",
]

// Opens the page in a browser that has this text saved. The page saves in `:unsent`, and earlier
// releases saved in `:local`.
pub fn open_saved(area: TabStorageArea, text: Str, key: Str = "film") -> BrowserTab {
  tab = open_blank_tab()

  // A test can only write to `:unsent` once the page is there, so that takes a second load.
  if area == :unsent { tab.visit("/") }
  tab.store(area, key, text, is_heard: false)
  if area == :unsent { tab.reload() } else { tab.visit("/") }
  tab
}

// Opens the page in a window of 1440 by 900, on a film that's saved as this release saves it.
pub fn open_film(made: Film) -> BrowserTab {
  tab = open_saved(:unsent, json.encode(Production(made)))
  tab.resize(1440, 900)
  tab
}

// Runs the test on a film's text as this release writes it, and as the one before versions did.
pub fn in_each_format(made: Film) -> Text { each(json.encode(Production(made)), json.encode(made)) }

pub fn saved_text(tab: BrowserTab) -> Text { tab.stored(:unsent, "film") else "" }

// Saves a film as another tab would.
pub fn save_heard(tab: BrowserTab, text: Str) { tab.store(:unsent, "film", text) }

// The same, but the news has yet to reach this tab.
pub fn save_unheard(tab: BrowserTab, text: Str) {
  tab.store(:unsent, "film", text, is_heard: false)
}

pub fn saved_whole(tab: BrowserTab) -> Production { json.decode<Production>(saved_text(tab)) }

// The film that's saved, where it has only one version.
pub fn saved_film(tab: BrowserTab) -> Film {
  all = saved_whole(tab)
  expect all.versions.size == 1
  all.film_of(all.first())
}

pub fn screen_order(tab: BrowserTab) -> List<Text> { tab.texts(css(".screen-track .clip-title")) }

pub fn story_order(tab: BrowserTab) -> List<Text> { tab.texts(css(".story-track .clip-title")) }

// Moves a scene by the keys, to the right if `steps` is positive. `order` is "screen" or "story".
pub fn move_scene(tab: BrowserTab, title: Str, order: Str, steps: Int) {
  tab.press_in("Move {title} in {order} order", "space")
  for _ in 0..steps.abs() {
    tab.press(if steps > 0 { "right" } else { "left" })
  }

  tab.press("space")
}

pub fn scrub_to(tab: BrowserTab, seconds: Int) { tab.type("Playhead", "{seconds}") }

pub fn clock(tab: BrowserTab) -> Text { tab.texts(css(".clock")).join("") }

// A line for each fact, with a sign for the audience and then for each character: + if they know,
// ! if they don't though the audience does, and otherwise a dot.
pub fn who_knows(tab: BrowserTab) -> List<Text> {
  tab.texts(css(".who-knows tbody tr:has(.verdict)")).map(row => {
    row.replace("Knows", "+").replace("In the dark", "!").replace("Doesn’t know", ".")
  })
}

// The labels of the bands of one kind in someone's lane, in the order that they're drawn.
pub fn bands_in(tab: BrowserTab, name: Str, kind: Str) -> List<Text> {
  var labels = List<Text>()
  for stripe in 1..=4 {
    for position in 1..=4 {
      band = css(
        "[aria-label='{name}’s lane'] .stripe:nth-child({stripe}) .{kind}:nth-child({position})"
      )
      if tab.count(band) == 1 { labels.push(tab.name_of(band)) }
    }
  }

  labels
}

// Every suspense band of the sample's four characters.
pub fn all_suspense(tab: BrowserTab) -> List<Text> {
  ["Nora", "June", "Walter", "Theo"].flat_map(name => bands_in(tab, name, "suspense"))
}

// What each continuity note says.
pub fn notes(tab: BrowserTab) -> List<Text> { tab.texts(css(".note > p:first-of-type")) }

// Adds a character to a field that picks several.
pub fn pick(tab: BrowserTab, field: Str, name: Str) {
  tab.type(field, name)
  tab.click(role(:option, name))
  tab.press("tab")
}

pub fn choose(tab: BrowserTab, item: Str) {
  tab.click("More")
  tab.click(item)
}

pub fn open_file(tab: BrowserTab, bytes: [u8]) {
  tab.add_file("film.json", "application/json", bytes)
  tab.type(css("input[type=file]"), "film.json")
}

pub fn version_name(tab: BrowserTab) -> Text { tab.texts(css(".version-picker")).join("") }

pub fn make_version(tab: BrowserTab, name: Str) {
  tab.click("New version")
  tab.type("Name", name)
  tab.click("Save")
}

// The version that most of the cases start from. It runs 33:30, and gives the secret away.
pub fn make_director(tab: BrowserTab) {
  make_version(tab, "Director")
  tab.click("Restore “On the porch”")
  move_scene(tab, "Winter, 1994", "screen", -9)
}

pub fn open_version(tab: BrowserTab, name: Str) {
  for step in [css(".version-picker"), "Open {name}"] { tab.click(step) }
}

pub fn rename_version(tab: BrowserTab, name: Str, new_name: Str) {
  for step in [css(".version-picker"), "Rename {name}"] { tab.click(step) }
  tab.type("Name", new_name)
  tab.click("Save")
}

pub fn delete_version(tab: BrowserTab, name: Str) {
  for step in [css(".version-picker"), "Delete {name}", role(:button, "Delete")] { tab.click(step) }
}

pub fn running_time(tab: BrowserTab) -> Text { "{clock(tab).cut_text(" / ").1 else ""}" }

pub fn open_scene(tab: BrowserTab, title: Str) {
  tab.click(css(".story-track .clip-title", text: title))
}

pub fn add_scene(tab: BrowserTab, title: Str) {
  tab.click("Add scene")
  tab.type("Title", title)
  tab.click("Save")
}

pub fn drop_scene(tab: BrowserTab, title: Str) {
  open_scene(tab, title)
  tab.click("Drop")
}

// Tags a moment at this second of the screen, which shows a fact to nobody.
pub fn tag_moment(tab: BrowserTab, seconds: Int, fact: Str) {
  scrub_to(tab, seconds)
  tab.click("Tag a moment")
  tab.type("Fact", fact)
  tab.click("Save")
}
