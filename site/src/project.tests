// Two tabs that work on the one film.
import json
import test_tabs { BrowserTab, css, open_blank_tab, open_tab, role }
import ./helpers {
  choose, clock, delete_version, drop_scene, make_director, make_version, move_scene, open_scene,
  open_version, rename_version, running_time, saved_film, saved_whole, screen_order, scrub_to,
  story_order, tag_moment, version_name,
}
import ./rules/production { Production }
import ./sample

with test_tabs

// Each field of the forms for Sunday dinner, and for its moment with the wine.
table Field | label: Str            | entry: Str {
  title     | "Title"               | "Supper"
  length    | "Length"              | "3:30"
  fact      | "Fact"                | "The orchard is sold"
  present   | "Who’s there"         | ""
  actor     | "By"                  | "Theo"
  line      | "What happens"        | "June hides the bottle."
  time      | "Time into the scene" | "2:40"
  secret    | "It’s a mystery: the audience isn’t meant to know yet" | ""
}

fn Field.form(self) -> Str {
  if self is :title | :length { "Edit scene" } else { "Edit June relies on: Walter is dying" }
}

fn fill_in(tab: BrowserTab, field: Field) {
  match field {
    :present => tab.click(css(".chip:first-of-type .chip-remove"))
    :secret => tab.click(field.label)
    else => tab.type(field.label, field.entry)
  }
}

test "whichever field a form changes, it keeps all the others that another tab has changed" {
  set_time_limit(120s)
  mine = each(Field.all)
  (first, second, alone) = (open_tab("/"), open_tab("/"), open_tab("/", browser: "laptop"))
  for tab in [first, second, alone] { tab.click(mine.form()) }
  for field in Field.all.filter(field => field.form() == mine.form()) {
    fill_in(if field == mine { first } else { second }, field)
    fill_in(alone, field)
  }

  for tab in [second, first, alone] { tab.click("Save") }

  // It comes out as if one form had made all the changes.
  expect first.count(css("dialog")) == 0 and saved_film(first) == saved_film(alone)
}

test "whatever a form saves, it doesn't undo another tab's split" {
  set_time_limit(120s)
  mine = each(Field.all)
  (first, second) = (open_tab("/"), open_tab("/"))
  first.click(mine.form())
  scrub_to(second, 615)
  second.click("Split")
  before = saved_film(second)
  fill_in(first, mine)
  first.click("Save")
  after = saved_film(first)
  for id, scene in before.scenes { expect after.scenes[id].length == scene.length }
  for id, tag in before.tags { expect after.tags[id].place == tag.place }
  expect (after == before) == (mine is :length | :time)
  expect first.is_visible(css("dialog .alert")) == (after == before)
}

// Saves a film as another tab would, whose news has yet to reach this one.
fn save_unheard(tab: BrowserTab) {
  theirs = json.encode(sample.last_harvest()).replace("The Last Harvest", "Theirs")
  tab.store(:unsent, "film", theirs, is_heard: false)
}

test "Undo doesn't erase a change that this tab hasn't heard of yet" {
  tab = open_tab("/")
  tab.press("s")
  save_unheard(tab)
  tab.click("Undo")
  expect saved_film(tab).title == "Theirs" and tab.is_disabled("Undo")
}

test "nor does it once this tab has made a change of its own on top" {
  tab = open_tab("/")
  save_unheard(tab)
  tab.press("s")
  tab.click("Undo")
  expect saved_film(tab).title == "Theirs" and saved_film(tab).scenes.size == 13
}

test "nothing that swaps the whole film erases an unheard change without asking" {
  tab = open_tab("/")
  tab.press("s")
  tab.press("ctrl+z")
  control = each("Redo", "Start a new film", "Open the sample", "Open")
  tab.add_file("film.json", "application/json", json.encode(sample.last_harvest()))
  save_unheard(tab)
  match control {
    "Redo" => tab.click(control)
    "Open" => tab.type(css("input[type=file]"), "film.json")
    else => {
      tab.click("More")
      tab.click(control)
    }
  }

  expect saved_film(tab).title == "Theirs" and tab.texts(css(".film-title")) == ["Theirs"]
  expect tab.is_visible("Replace “Theirs”?") == (control != "Redo")
}

// No test can kill the browser, so this checks that the page asks for the storage that outlasts it.
test "all that's saved goes where it outlasts a crash" {
  tab = open_tab("/")
  tab.press("s")
  expect tab.stored_keys(:unsent) == ["film"] and tab.stored_keys(:local) == []
}

test "a film that an earlier page saved opens and is built on, and that page's copy is left alone" {
  old_text = json.encode(sample.last_harvest()).replace("The Last Harvest", "Old")
  tab = open_blank_tab()
  tab.store(:local, "film", old_text)
  tab.visit("/")
  for key in ["s", "ctrl+z", "ctrl+shift+z"] { tab.press(key) }
  tab.reload()
  expect tab.texts(css(".film-title")) == ["Old"] and tab.count(css(".story-track .clip")) == 14
  expect tab.stored(:local, "film") == old_text
}

test "each tab has its own version, and goes to the first if that's deleted" {
  set_time_limit(120s)
  first = open_tab("/")
  make_director(first)
  second = open_tab("/")
  expect version_name(second) == "Director"
  open_version(second, "First cut")
  drop_scene(second, "The attic")
  expect (version_name(first), running_time(first)) == ("Director", "33:30")
  expect running_time(second) == "28:30"
  drop_scene(first, "Last harvest")
  expect (running_time(first), running_time(second)) == ("31:00", "28:30")
  expect version_name(open_tab("/")) == "First cut"

  delete_version(second, "Director")
  expect (version_name(first), running_time(first)) == ("First cut", "28:30")
  second.click("Undo")
  expect version_name(first) == "First cut" and saved_whole(first).versions.size == 2
}

// Does some work on a copy of this tab's film, and saves it as a tab whose news has yet to come.
fn work_unheard(tab: BrowserTab, work: fn(BrowserTab)) -> Production {
  other = open_tab("/", browser: "laptop")
  other.store(:unsent, "film", tab.stored(:unsent, "film"))
  work(other)
  tab.store(:unsent, "film", other.stored(:unsent, "film"), is_heard: false)
  saved_whole(other)
}

test "a drop keeps another tab's drop in another version, even unheard, and so does its Undo" {
  tab = open_tab("/")
  make_director(tab)
  open_scene(tab, "Last harvest")
  theirs = work_unheard(tab, other => drop_scene(other, "The attic"))
  tab.click("Drop")
  expect (version_name(tab), running_time(tab)) == ("Director", "31:00")
  open_version(tab, "First cut")
  expect running_time(tab) == "28:30"
  tab.click("Undo")
  expect saved_whole(tab) == theirs and tab.is_disabled("Undo")
}

// Every control that moves, drops, restores or marks a scene.
const recut_controls: List<Text> = [
  "screen",
  "story",
  "d",
  "Drop",
  "Flashback",
  "Restore “Night drive”",
  "Mark as flashback",
  "Move it in the story too",
]

// Its open version is a second one, which has a jump for the notes' buttons to mend.
fn open_on_a_swap() -> BrowserTab {
  tab = open_tab("/")
  make_version(tab, "Swap")
  move_scene(tab, "Theo signs", "screen", -1)
  tab
}

fn use_control(tab: BrowserTab, control: Str) {
  match control {
    "screen" | "story" => move_scene(tab, "The ward", control, 1)
    "d" => tab.press(control)
    else => tab.click(role(:button, control))
  }
}

test "no control that recuts the film touches a version that its tab doesn't show" {
  set_time_limit(120s)
  tab = open_on_a_swap()
  before = saved_whole(tab)
  (first, swap) = (before.first(), before.versions.key_at(1))
  for control in recut_controls {
    use_control(tab, control)
    after = saved_whole(tab)
    expect after.film_of(first) == sample.last_harvest()
    expect after.film_of(swap) != before.film_of(swap)
    tab.click("Undo")
    scrub_to(tab, 630)
  }
}

const version_gone = "That version has been deleted."

test "each of them is refused if another tab has deleted the version, unheard" {
  set_time_limit(120s)
  tab = open_on_a_swap()
  tab.store(:unsent, "film", json.encode(Production(sample.last_harvest())), is_heard: false)
  use_control(tab, each(recut_controls))
  expect tab.is_visible(version_gone) and version_name(tab) == "First cut"
  expect saved_film(tab) == sample.last_harvest()
}

test "a version that has taken the place of an undone one isn't mistaken for it" {
  (first, second) = (open_tab("/"), open_tab("/"))
  make_version(second, "Director")
  open_version(first, "Director")
  shown = first.stored(:unsent, "film")
  second.click("Undo")
  make_version(second, "Producer")
  theirs = second.stored(:unsent, "film")

  // The first tab goes back to having heard of neither step.
  first.store(:unsent, "film", shown)
  open_version(first, "Director")
  first.store(:unsent, "film", theirs, is_heard: false)
  first.click("Drop")
  expect first.is_visible(version_gone) and first.stored(:unsent, "film") == theirs
}

test "if the version has been deleted unheard, what's shared is still saved, but nothing is added" {
  set_time_limit(120s)
  tab = open_tab("/")
  make_version(tab, "Director")
  (opener, field) = each(("Edit scene", "Title"), ("Add scene", "Title"), ("New version", "Name"))
  tab.click(opener)
  tab.type(field, "Quince")
  tab.store(:unsent, "film", json.encode(Production(sample.last_harvest())), is_heard: false)
  tab.click("Save")
  expect json.encode(saved_film(tab)).contains("Quince") == (opener == "Edit scene")
  expect tab.is_visible(version_gone) == (opener != "Edit scene")
}

test "a version's form doesn't undo or repeat a name that another tab has given, even unheard" {
  set_time_limit(120s)
  tab = open_tab("/")
  make_version(tab, "Director")
  (opener, name, problem) = each<(Text, Text, Text)>(
    ("Rename Director", "Director", ""),
    ("Rename Director", "Mine", "Another tab has changed the same thing."),
    ("Rename First cut", "hers", "There’s already a version with that name."),
  )
  for step in [css(".version-picker"), opener] { tab.click(step) }
  tab.type("Name", name)
  theirs = work_unheard(tab, other => rename_version(other, "Director", "Hers"))
  tab.click("Save")
  expect saved_whole(tab) == theirs and tab.count(css("dialog")) == Int(not problem.is_empty())
  expect tab.texts(css("dialog .alert")).join("").starts_with(problem)
}

test "a join is refused if other versions keep the two scenes apart, and names them" {
  set_time_limit(120s)
  tab = open_tab("/")
  make_version(tab, "Short")
  scrub_to(tab, 350)
  tab.click("Drop")
  open_version(tab, "First cut")
  make_version(tab, "Swap")
  move_scene(tab, "Theo signs", "story", -1)
  open_version(tab, "First cut")
  scrub_to(tab, 240)
  before = saved_whole(tab)
  tab.click("Join")
  expect tab.has_text(css(".toasts"), "can’t be joined in “Short” and “Swap”. In every version")
  expect saved_whole(tab) == before and clock(tab) == "4:00 / 31:30"
}

// What another tab can do to the scene that plays after "The clinic", and why that stops a join.
table Meddling | reason: Str {
  delete       | "Another tab has just changed one of those scenes"
  split        | "Another tab has just changed one of those scenes"
  join         | "Another tab has just changed one of those scenes"
  drop         | "no longer play one after the other"
  screen       | "no longer play one after the other"
  story        | "doesn’t come straight after this one in the story"
  new_version  | "can’t be joined in “Short”"
  mark         | "their marks differ in “Short”"
}

fn meddle(tab: BrowserTab, way: Meddling) {
  scrub_to(tab, 350)
  match way {
    :delete => for step in ["Edit scene", "Delete scene", role(:button, "Delete")] {
      tab.click(step)
    }
    :split => tab.click("Split")
    :join => tab.click("Join")
    :drop => tab.click("Drop")
    :screen | :story => move_scene(tab, "Theo signs", way.name, 1)
    :new_version | :mark => {
      make_version(tab, "Short")
      tab.click(role(:button, if way == :mark { "Flashback" } else { "Drop" }))
    }
  }
}

test "Join joins no scene but those that the tab showed, whatever another has done unheard" {
  set_time_limit(120s)
  way = each(Meddling.all)
  tab = open_tab("/")
  scrub_to(tab, 240)
  theirs = work_unheard(tab, other => meddle(other, way))
  tab.click("Join")
  expect tab.has_text(css(".toasts"), way.reason)
  expect saved_whole(tab) == theirs and tab.is_disabled("Undo")
  expect tab.is_visible("The clinic 2:30")
  expect tab.is_visible("Sunday dinner 4:00") == (way != :join)
}

test "a join is refused if its version has been deleted unheard" {
  tab = open_tab("/")
  make_version(tab, "Director")
  scrub_to(tab, 240)
  tab.store(:unsent, "film", json.encode(Production(sample.last_harvest())), is_heard: false)
  tab.click("Join")
  expect tab.is_visible(version_gone) and saved_film(tab) == sample.last_harvest()
}

test "a join keeps an unheard change to another scene, and so does its Undo" {
  tab = open_tab("/")
  scrub_to(tab, 240)
  theirs = work_unheard(tab, other => {
    scrub_to(other, 0)
    other.click("Drop")
  })

  tab.click("Join")
  expect screen_order(tab)[..2] == ["The clinic", "Sunday dinner"] and clock(tab) == "1:00 / 28:30"
  tab.click("Undo")
  expect saved_whole(tab) == theirs
}

test "a moment's form doesn't undo another tab's join" {
  set_time_limit(120s)
  mine = each(Field.line, Field.time)
  (first, second) = (open_tab("/"), open_tab("/"))
  first.click(mine.form())
  scrub_to(second, 350)
  second.click("Join")
  before = saved_film(second)
  fill_in(first, mine)
  first.click("Save")
  after = saved_film(first)
  for id, tag in before.tags { expect after.tags[id].place == tag.place }
  expect (after == before) == (mine == :time)
  expect first.is_visible(css("dialog .alert")) == (mine == :time)
}

const gone = "That's no longer in the film."
const replaced = "Another tab has replaced the film, so what you were editing has gone."

fn add_scene(tab: BrowserTab, title: Str) {
  tab.click("Add scene")
  tab.type("Title", title)
  tab.click("Save")
}

// Presses Delete and then saves a new length, in a form whose scene has gone.
fn expect_scene_form_refuses(first: BrowserTab, second: BrowserTab, reason: Text) {
  before = saved_whole(second)
  steps = each(["Delete scene", "Save"], ["Save", "Delete scene"])
  first.type("Length", "0:30")
  for step in steps {
    first.click(step)
    expect saved_whole(first) == before and first.texts(css("dialog .alert")) == [reason]
  }

  for tab in [first, second] { expect tab.is_visible("Funeral 2:00") }
}

test "a form whose scene was undone leaves the next new scene alone" {
  set_time_limit(120s)
  (first, second) = (open_tab("/"), open_tab("/"))
  add_scene(second, "Epilogue")
  open_scene(first, "Epilogue")
  first.click("Edit scene")
  second.click("Undo")
  add_scene(second, "Funeral")
  expect_scene_form_refuses(first, second, gone)
}

test "a form whose film was replaced leaves the new film's scenes alone" {
  set_time_limit(120s)
  (first, second) = (open_tab("/"), open_tab("/"))
  open_scene(first, "Winter, 1994")
  first.click("Edit scene")
  choose(second, "Start a new film")
  for number in 1..=8 {
    second.type("New character", "Extra {number}")
    second.press("enter")
  }

  second.click("Done")
  add_scene(second, "Funeral")
  expect_scene_form_refuses(first, second, replaced)
}

test "a form whose moment was undone leaves the next new moment alone" {
  set_time_limit(120s)
  (first, second) = (open_tab("/"), open_tab("/"))
  tag_moment(second, 240, "June is Nora’s mother")
  scrub_to(first, 240)
  first.click("Edit Shown only to the audience: June is Nora’s mother")
  second.click("Undo")
  tag_moment(second, 1200, "Walter is dying")
  before = saved_whole(second)
  first.click("It’s the reveal: the audience mustn’t know sooner")
  for step in each(["Delete moment", "Save"], ["Save", "Delete moment"]) {
    first.click(step)
    expect saved_whole(first) == before and first.texts(css("dialog .alert")) == [gone]
  }

  expect first.count(css(".marker")) == 16
  expect second.texts(css(".moment"))[0] == "+0:30 Shown only to the audience Walter is dying"
}

fn start_new_film(tab: BrowserTab) {
  choose(tab, "Start a new film")
  tab.click("Done")
}

test "a new scene goes into the film that has replaced the one that its form was opened in" {
  (first, second) = (open_tab("/"), open_tab("/"))
  first.click("Add scene")
  first.type("Title", "Epilogue")
  start_new_film(second)
  first.click("Save")
  expect first.count(css("dialog")) == 0
  for tab in [first, second] {
    expect tab.texts(css(".film-title")) == ["Untitled film"] and story_order(tab) == ["Epilogue"]
  }
}

test "so does a new version" {
  (first, second) = (open_tab("/"), open_tab("/"))
  first.click("New version")
  first.type("Name", "Director")
  start_new_film(second)
  first.click("Save")
  saved = saved_whole(first)
  expect first.count(css("dialog")) == 0 and version_name(first) == "Director"
  expect saved.shared.title == "Untitled film" and saved.versions.size == 2
}

test "a new moment is refused while its film is replaced, and saved once Undo brings that back" {
  set_time_limit(120s)
  (first, second) = (open_tab("/"), open_tab("/"))
  scrub_to(first, 630)
  first.click("Tag a moment")
  start_new_film(second)
  first.click("Save")
  expect first.texts(css("dialog .alert")) == [replaced]

  second.click("Undo")
  first.click("Save")
  expect first.count(css("dialog")) == 0
  for tab in [first, second] { expect tab.count(css(".marker")) == 16 }
  expect first.texts(css(".scene-panel h2")) == ["Sunday dinner"]
  expect first.texts(css(".moment")).map(row => "{row.cut(' ').0}") == ["+1:00", "+2:50", "+3:00"]
}

test "a form is saved even if its tab has heard of the film's replacement, but not of the Undo" {
  (first, second) = (open_tab("/"), open_tab("/"))
  first.click("Tag a moment")
  start_new_film(second)
  expect first.texts(css(".film-title")) == ["Untitled film"]
  first.store(:unsent, "film", json.encode(Production(sample.last_harvest())), is_heard: false)
  first.click("Save")
  expect first.count(css("dialog")) == 0 and first.count(css(".marker")) == 16
}

fn mark(tab: BrowserTab, title: Str, timing: Str) {
  open_scene(tab, title)
  tab.click(role(:button, timing))
}

// When "The clinic" plays in a version, and how it's marked there.
fn clinic_in(tab: BrowserTab, version: Str) -> List<Text> {
  open_version(tab, version)
  open_scene(tab, "The clinic")
  tab.texts(css(".scene-panel :is(hgroup p, [aria-pressed=true])"))
}

test "a join is refused until the two scenes are marked alike in another version, cut or not" {
  set_time_limit(120s)
  are_cut = each(false, true)
  tab = open_tab("/")
  make_version(tab, "Director")
  mark(tab, "Theo signs", "Flashback")
  for title in ["The clinic", "Theo signs"] {
    if are_cut { drop_scene(tab, title) }
  }

  before = saved_whole(tab)
  expect clinic_in(tab, "First cut") == ["Plays 3:00–5:30", "In order"]
  tab.click("Join")
  expect saved_whole(tab) == before
  expect tab.is_visible("These two scenes can’t be joined, since their marks differ in “Director”.")

  open_version(tab, "Director")
  for title in ["The clinic", "Theo signs"] {
    open_scene(tab, title)
    if are_cut { tab.click("Restore") }
  }

  mark(tab, "The clinic", "Flashback")
  _ = clinic_in(tab, "First cut")
  tab.click("Join")
  expect clinic_in(tab, "First cut") == ["Plays 3:00–7:30", "In order"]
  expect clinic_in(tab, "Director") == ["Plays 3:00–7:30", "Flashback"]
}

test "a refusal names each version whose marks differ, even if another keeps the scenes apart" {
  set_time_limit(120s)
  tab = open_tab("/")
  for name in ["Plain", "Director", "Producer"] {
    make_version(tab, name)
    if name == "Director" { mark(tab, "The clinic", "Flash-forward") }
  }

  open_version(tab, "First cut")
  mark(tab, "Theo signs", "Flashback")
  for step in [css(".story-track .clip-title", text: "The clinic"), "Join"] { tab.click(step) }
  expect tab.has_text(css(".toasts"), "since their marks differ in “Director” and “Producer”.")

  open_version(tab, "Plain")
  drop_scene(tab, "Theo signs")
  _ = clinic_in(tab, "First cut")
  tab.click("Join")
  expect tab.has_text(css(".toasts"), "can’t be joined in “Plain”. In every version")
  expect tab.has_text(css(".toasts"), "Their marks also differ in “Director” and “Producer”.")
}

test "a join is refused by a new scene that's cut in another version, and names that version" {
  tab = open_tab("/")
  make_version(tab, "Director")
  add_scene(tab, "Epilogue")
  open_scene(tab, "Last harvest")
  tab.click("Join")
  expect tab.has_text(css(".toasts"), "can’t be joined in “First cut”.")
  expect screen_order(tab).last() == "Epilogue"
}

test "in the open version the marks may differ, and the first scene's wins" {
  set_time_limit(120s)
  tab = open_tab("/")
  make_version(tab, "Director")
  mark(tab, "Theo signs", "Flashback")
  open_scene(tab, "The clinic")
  tab.click("Join")
  for version in ["First cut", "Director"] {
    expect clinic_in(tab, version) == ["Plays 3:00–7:30", "In order"]
  }
}

test "a refusal gives both of a version's reasons, unless the joined scene would be too long" {
  set_time_limit(120s)
  tab = open_tab("/")
  make_version(tab, "Director")
  mark(tab, "Theo signs", "Flashback")
  tab.click("Drop")
  open_version(tab, "First cut")
  scrub_to(tab, 240)
  tab.click("Join")
  both = "These two scenes can’t be joined in “Director”. In every version, they have to happen in a row, and play in a row or both be cut. Their marks also differ in “Director”."
  expect tab.is_visible(both)

  tab.click("Edit scene")
  tab.type("Length", "10:00:00")
  for step in ["Save", "Join"] { tab.click(step) }
  expect tab.is_visible("The joined scene would last more than ten hours.")
  expect tab.count(css(".toasts .toast")) == 2
}
