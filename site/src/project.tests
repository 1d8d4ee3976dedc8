// Two tabs that work on the one film.
import json
import test_tabs { BrowserTab, css, open_tab, role }
import ./helpers {
  clock, delete_version, drop_scene, in_each_format, make_director, make_version, move_scene,
  open_scene, open_version, rename_version, running_time, save_heard, save_unheard, saved_film,
  saved_text, saved_whole, screen_order, scrub_to, version_name,
}
import ./rules/production { Production }
import ./sample

with test_tabs

// Each field of the forms for Sunday dinner, and for its moment with the wine.
table Field | label: Str            | entry: Str {
  title     | "Title"               | "Supper"
  length    | "Length"              | "3:30"
  fact      | "Fact"                | "The orchard is sold"
  present   | "Who’s there"         | ""
  actor     | "By"                  | "Theo"
  line      | "What happens"        | "June hides the bottle."
  time      | "Time into the scene" | "2:40"
  secret    | "It’s a mystery: the audience isn’t meant to know yet" | ""
}

fn Field.form(self) -> Str {
  if self is :title | :length { "Edit scene" } else { "Edit June relies on: Walter is dying" }
}

fn fill_in(tab: BrowserTab, field: Field) {
  match field {
    :present => tab.click(css(".chip:first-of-type .chip-remove"))
    :secret => tab.click(field.label)
    else => tab.type(field.label, field.entry)
  }
}

test "whichever field a form changes, it keeps all the others that another tab has changed" {
  set_time_limit(120s)
  mine = each(Field.all)
  (first, second, alone) = (open_tab("/"), open_tab("/"), open_tab("/", browser: "laptop"))
  for tab in [first, second, alone] { tab.click(mine.form()) }
  for field in Field.all.filter(field => field.form() == mine.form()) {
    fill_in(if field == mine { first } else { second }, field)
    fill_in(alone, field)
  }

  for tab in [second, first, alone] { tab.click("Save") }

  // It comes out as if one form had made all the changes.
  expect first.count(css("dialog")) == 0 and saved_film(first) == saved_film(alone)
}

test "whatever a form saves, it doesn't undo another tab's split" {
  set_time_limit(120s)
  mine = each(Field.all)
  (first, second) = (open_tab("/"), open_tab("/"))
  first.click(mine.form())
  scrub_to(second, 615)
  second.click("Split")
  before = saved_film(second)
  fill_in(first, mine)
  first.click("Save")
  after = saved_film(first)
  for id, scene in before.scenes { expect after.scenes[id].length == scene.length }
  for id, tag in before.tags { expect after.tags[id].place == tag.place }
  expect (after == before) == (mine is :length | :time)
  expect first.is_visible(css("dialog .alert")) == (after == before)
}

fn retitled_sample() -> Text {
  in_each_format(sample.last_harvest()).replace("The Last Harvest", "Theirs")
}

test "Undo doesn't erase a change that this tab hasn't heard of yet" {
  tab = open_tab("/")
  tab.press("s")
  save_unheard(tab, retitled_sample())
  tab.click("Undo")
  expect saved_film(tab).title == "Theirs" and tab.is_disabled("Undo")
}

test "nor does it once this tab has made a change of its own on top" {
  tab = open_tab("/")
  save_unheard(tab, retitled_sample())
  tab.press("s")
  tab.click("Undo")
  expect saved_film(tab).title == "Theirs" and saved_film(tab).scenes.size == 13
}

test "nothing that swaps the whole film erases an unheard change without asking" {
  tab = open_tab("/")
  tab.press("s")
  tab.press("ctrl+z")
  control = each("Redo", "Start a new film", "Open the sample", "Open")
  tab.add_file("film.json", "application/json", json.encode(sample.last_harvest()))
  save_unheard(tab, retitled_sample())
  match control {
    "Redo" => tab.click(control)
    "Open" => tab.type(css("input[type=file]"), "film.json")
    else => {
      tab.click("More")
      tab.click(control)
    }
  }

  expect saved_film(tab).title == "Theirs" and tab.texts(css(".film-title")) == ["Theirs"]
  expect tab.is_visible("Replace “Theirs”?") == (control != "Redo")
}

test "each tab has its own version, and goes to the first if that's deleted" {
  set_time_limit(120s)
  first = open_tab("/")
  make_director(first)
  second = open_tab("/")
  expect version_name(second) == "Director"
  open_version(second, "First cut")
  drop_scene(second, "The attic")
  expect (version_name(first), running_time(first)) == ("Director", "33:30")
  expect running_time(second) == "28:30"
  drop_scene(first, "Last harvest")
  expect (running_time(first), running_time(second)) == ("31:00", "28:30")
  expect version_name(open_tab("/")) == "First cut"

  delete_version(second, "Director")
  expect (version_name(first), running_time(first)) == ("First cut", "28:30")
  second.click("Undo")
  expect version_name(first) == "First cut" and saved_whole(first).versions.size == 2
}

// What this tab's film comes to after some work in another browser, which this one can't hear.
fn worked_elsewhere(tab: BrowserTab, work: fn(BrowserTab)) -> Production {
  other = open_tab("/", browser: "laptop")
  other.store(:unsent, "film", tab.stored(:unsent, "film"))
  work(other)
  saved_whole(other)
}

test "a drop keeps another tab's drop in another version, even unheard, and so does its Undo" {
  tab = open_tab("/")
  make_director(tab)
  open_scene(tab, "Last harvest")
  theirs = worked_elsewhere(tab, other => drop_scene(other, "The attic"))
  save_unheard(tab, json.encode(theirs))
  tab.click("Drop")
  expect (version_name(tab), running_time(tab)) == ("Director", "31:00")
  open_version(tab, "First cut")
  expect running_time(tab) == "28:30"
  tab.click("Undo")
  expect saved_whole(tab) == theirs and tab.is_disabled("Undo")
}

// Every control that moves, drops, restores or marks a scene.
const recut_controls: List<Text> = [
  "screen",
  "story",
  "d",
  "Drop",
  "Flashback",
  "Restore “Night drive”",
  "Mark as flashback",
  "Move it in the story too",
]

// Its open version is a second one, which has a jump for the notes' buttons to mend.
fn open_on_a_swap() -> BrowserTab {
  tab = open_tab("/")
  make_version(tab, "Swap")
  move_scene(tab, "Theo signs", "screen", -1)
  tab
}

fn use_control(tab: BrowserTab, control: Str) {
  match control {
    "screen" | "story" => move_scene(tab, "The ward", control, 1)
    "d" => tab.press(control)
    else => tab.click(role(:button, control))
  }
}

test "no control that recuts the film touches a version that its tab doesn't show" {
  set_time_limit(120s)
  tab = open_on_a_swap()
  before = saved_whole(tab)
  (first, swap) = (before.first(), before.versions.key_at(1))
  for control in recut_controls {
    use_control(tab, control)
    after = saved_whole(tab)
    expect after.film_of(first) == sample.last_harvest()
    expect after.film_of(swap) != before.film_of(swap)
    tab.click("Undo")
    scrub_to(tab, 630)
  }
}

const version_gone = "That version has been deleted."

test "each of them is refused if another tab has deleted the version, unheard" {
  set_time_limit(120s)
  tab = open_on_a_swap()
  save_unheard(tab, json.encode(Production(sample.last_harvest())))
  use_control(tab, each(recut_controls))
  expect tab.is_visible(version_gone) and version_name(tab) == "First cut"
  expect saved_film(tab) == sample.last_harvest()
}

test "a version that has taken the place of an undone one isn't mistaken for it" {
  (first, second) = (open_tab("/"), open_tab("/"))
  make_version(second, "Director")
  open_version(first, "Director")
  shown = saved_text(first)
  second.click("Undo")
  make_version(second, "Producer")
  theirs = saved_text(second)

  // The first tab goes back to having heard of neither step.
  save_heard(first, shown)
  open_version(first, "Director")
  save_unheard(first, theirs)
  first.click("Drop")
  expect first.is_visible(version_gone) and saved_text(first) == theirs
}

test "if the version has been deleted unheard, what's shared is still saved, but nothing is added" {
  set_time_limit(120s)
  tab = open_tab("/")
  make_version(tab, "Director")
  (opener, field) = each(("Edit scene", "Title"), ("Add scene", "Title"), ("New version", "Name"))
  tab.click(opener)
  tab.type(field, "Quince")
  save_unheard(tab, json.encode(Production(sample.last_harvest())))
  tab.click("Save")
  expect json.encode(saved_film(tab)).contains("Quince") == (opener == "Edit scene")
  expect tab.is_visible(version_gone) == (opener != "Edit scene")
}

test "a version's form doesn't undo or repeat a name that another tab has given, even unheard" {
  set_time_limit(120s)
  tab = open_tab("/")
  make_version(tab, "Director")
  (opener, name, problem) = each<(Text, Text, Text)>(
    ("Rename Director", "Director", ""),
    ("Rename Director", "Mine", "Another tab has changed the same thing."),
    ("Rename First cut", "hers", "There’s already a version with that name."),
  )
  for step in [css(".version-picker"), opener] { tab.click(step) }
  tab.type("Name", name)
  theirs = worked_elsewhere(tab, other => rename_version(other, "Director", "Hers"))
  save_unheard(tab, json.encode(theirs))
  tab.click("Save")
  expect saved_whole(tab) == theirs and tab.count(css("dialog")) == Int(not problem.is_empty())
  expect tab.texts(css("dialog .alert")).join("").starts_with(problem)
}

// What another tab can do to the scene that plays after "The clinic", and why that stops a join.
table Meddling | reason: Str {
  delete       | "Another tab has just changed one of those scenes"
  split        | "Another tab has just changed one of those scenes"
  join         | "Another tab has just changed one of those scenes"
  drop         | "no longer play one after the other"
  screen       | "no longer play one after the other"
  story        | "doesn’t come straight after this one in the story"
  new_version  | "can’t be joined in “Short”"
  mark         | "their marks differ in “Short”"
}

fn meddle(tab: BrowserTab, way: Meddling) {
  scrub_to(tab, 350)
  match way {
    :delete => for step in ["Edit scene", "Delete scene", role(:button, "Delete")] {
      tab.click(step)
    }
    :split => tab.click("Split")
    :join => tab.click("Join")
    :drop => tab.click("Drop")
    :screen | :story => move_scene(tab, "Theo signs", way.name, 1)
    :new_version | :mark => {
      make_version(tab, "Short")
      tab.click(role(:button, if way == :mark { "Flashback" } else { "Drop" }))
    }
  }
}

test "Join joins no scene but those that the tab showed, whatever another has done unheard" {
  set_time_limit(120s)
  way = each(Meddling.all)
  tab = open_tab("/")
  scrub_to(tab, 240)
  theirs = worked_elsewhere(tab, other => meddle(other, way))
  save_unheard(tab, json.encode(theirs))
  tab.click("Join")
  expect tab.has_text(css(".toasts"), way.reason)
  expect saved_whole(tab) == theirs and tab.is_disabled("Undo")
  expect tab.is_visible("The clinic 2:30")
  expect tab.is_visible("Sunday dinner 4:00") == (way != :join)
}

test "a join is refused if its version has been deleted unheard" {
  tab = open_tab("/")
  make_version(tab, "Director")
  scrub_to(tab, 240)
  save_unheard(tab, json.encode(Production(sample.last_harvest())))
  tab.click("Join")
  expect tab.is_visible(version_gone) and saved_film(tab) == sample.last_harvest()
}

test "a join keeps an unheard change to another scene, and so does its Undo" {
  tab = open_tab("/")
  scrub_to(tab, 240)
  theirs = worked_elsewhere(tab, other => {
    scrub_to(other, 0)
    other.click("Drop")
  })

  save_unheard(tab, json.encode(theirs))
  tab.click("Join")
  expect screen_order(tab)[..2] == ["The clinic", "Sunday dinner"] and clock(tab) == "1:00 / 28:30"
  tab.click("Undo")
  expect saved_whole(tab) == theirs
}

test "a moment's form doesn't undo another tab's join" {
  set_time_limit(120s)
  mine = each(Field.line, Field.time)
  (first, second) = (open_tab("/"), open_tab("/"))
  first.click(mine.form())
  scrub_to(second, 350)
  second.click("Join")
  before = saved_film(second)
  fill_in(first, mine)
  first.click("Save")
  after = saved_film(first)
  for id, tag in before.tags { expect after.tags[id].place == tag.place }
  expect (after == before) == (mine == :time)
  expect first.is_visible(css("dialog .alert")) == (mine == :time)
}
