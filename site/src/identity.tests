// An edit reaches the thing that the editor pointed at or opened, or else changes nothing. Here
// another tab swaps that thing for a twin, which is the same in all that the page shows of it.
import json
import test_tabs { BrowserTab, css, open_tab, role }
import ./helpers {
  add_scene, choose, make_version, open_file, open_scene, save_heard, save_unheard, saved_text,
  saved_whole, scrub_to, story_order, tag_moment, version_name,
}
import ./rules/production { Production }
import ./sample

with test_tabs

// One that isn't left half done is a single click, made before this tab has heard the news. Those
// that are `on_new` are aimed at something that `make_things` made.
table Edit       | is_left: Bool | on_new: Bool {
  save_scene     | true          | true
  delete_scene   | true          | true
  tag            | true          | true
  save_moment    | true          | true
  delete_moment  | true          | true
  drag           | true          | true
  drop           | false         | true
  split          | false         | true
  join           | false         | true
  reword         | true          | true
  delete_fact    | true          | true
  rename_person  | true          | false
  delete_person  | true          | false
  rename_version | true          | false
  delete_version | true          | false
}

// Takes two steps, which make a scene, and a moment in it with a fact of its own.
fn make_things(tab: BrowserTab) {
  scrub_to(tab, 455)
  for step in ["Split", "Tag a moment"] { tab.click(step) }
  tab.type("Fact", "A new fact…")
  tab.type("New fact", "The well is dry")
  tab.click("Save")
}

fn begin(tab: BrowserTab, change: Edit) {
  scrub_to(tab, if change == :join { 450 } else { 460 })
  if change is :reword | :delete_fact | :rename_person | :delete_person {
    tab.click("Cast & facts")
  }

  if change is :rename_version | :delete_version { tab.click(css(".version-picker")) }
  match change {
    :save_scene => {
      tab.click("Edit scene")
      tab.type("Title", "Supper")
    }
    :delete_scene => for step in ["Edit scene", "Delete scene"] { tab.click(step) }
    :tag => tab.click("Tag a moment")
    :save_moment | :delete_moment => {
      tab.click("Edit Shown only to the audience: The well is dry")
      tab.type("What happens", "The bucket comes up empty.")
    }
    :drag => {
      tab.press_in("Move Sunday dinner, part 2 in screen order", "space")
      tab.press("right")
    }
    :drop | :split | :join => {}
    :reword => tab.type("Wording of The well is dry", "The well is full")
    :delete_fact => tab.click("Delete The well is dry")
    :rename_person => tab.type("Name of Theo", "Ted")
    :delete_person => tab.click("Delete Theo")
    :rename_version => {
      tab.click("Rename First cut")
      tab.type("Name", "Rough cut")
    }
    :delete_version => tab.click("Delete First cut")
  }
}

fn finish(tab: BrowserTab, change: Edit) {
  match change {
    :save_scene | :tag | :save_moment | :rename_version => tab.click("Save")
    :delete_moment => tab.click("Delete moment")
    :delete_scene | :delete_fact | :delete_person | :delete_version =>
      tab.click(role(:button, "Delete"))
    :drag => tab.press("space")
    :drop => tab.click("Drop")
    :split => tab.click("Split")
    :join => tab.click("Join")
    :reword | :rename_person => tab.press("enter")
  }
}

// Whether an edit changes the film, if another tab does this after it was begun.
fn goes_through(change: Edit, meddle: fn(BrowserTab)) -> Bool {
  (tab, other) = (open_tab("/"), open_tab("/", browser: "laptop"))
  if change == :delete_version { make_version(other, "Director") }
  make_things(other)
  save_heard(tab, saved_text(other))
  begin(tab, change)
  meddle(other)
  theirs = saved_text(other)
  if change.is_left { save_heard(tab, theirs) } else { save_unheard(tab, theirs) }
  finish(tab, change)
  saved_whole(tab) != saved_whole(other)
}

fn open_a_remake(tab: BrowserTab) {
  open_file(tab, json.encode(saved_whole(tab)).replace("The Last Harvest", "Remake"))
  tab.click("Replace")
}

test "no edit reaches a twin that was made after an Undo, and the others still go through" {
  set_time_limit(120s)
  change = each(Edit.all)
  is_done = goes_through(change, other => {
    for _ in 0..2 { other.click("Undo") }
    make_things(other)
  })

  expect is_done == not change.on_new
}

test "no edit reaches a twin in a film that has been opened since" {
  set_time_limit(120s)
  expect not goes_through(each(Edit.all), other => open_a_remake(other))
}

test "an edit goes through if Undo and Redo have brought back the very same thing" {
  set_time_limit(120s)
  is_done = goes_through(each(Edit.save_scene, Edit.delete_moment, Edit.drop), other => {
    open_a_remake(other)
    for step in ["Undo", "Undo", "Undo", "Redo", "Redo"] { other.click(step) }
  })

  expect is_done
}

const gone = "That's no longer in the film."
const replaced = "Another tab has replaced the film, so what you were editing has gone."

// Presses Delete and then saves a new length, in a form whose scene has gone.
fn expect_scene_form_refuses(first: BrowserTab, second: BrowserTab, reason: Text) {
  before = saved_whole(second)
  steps = each(["Delete scene", "Save"], ["Save", "Delete scene"])
  first.type("Length", "0:30")
  for step in steps {
    first.click(step)
    expect saved_whole(first) == before and first.texts(css("dialog .alert")) == [reason]
  }

  for tab in [first, second] { expect tab.is_visible("Funeral 2:00") }
}

test "a form whose scene was undone leaves the next new scene alone" {
  set_time_limit(120s)
  (first, second) = (open_tab("/"), open_tab("/"))
  add_scene(second, "Epilogue")
  open_scene(first, "Epilogue")
  first.click("Edit scene")
  second.click("Undo")
  add_scene(second, "Funeral")
  expect_scene_form_refuses(first, second, gone)
}

test "a form whose film was replaced leaves the new film's scenes alone" {
  set_time_limit(120s)
  (first, second) = (open_tab("/"), open_tab("/"))
  open_scene(first, "Winter, 1994")
  first.click("Edit scene")
  choose(second, "Start a new film")
  for number in 1..=8 {
    second.type("New character", "Extra {number}")
    second.press("enter")
  }

  second.click("Done")
  add_scene(second, "Funeral")
  expect_scene_form_refuses(first, second, replaced)
}

test "a form whose moment was undone leaves the next new moment alone" {
  set_time_limit(120s)
  (first, second) = (open_tab("/"), open_tab("/"))
  tag_moment(second, 240, "June is Nora’s mother")
  scrub_to(first, 240)
  first.click("Edit Shown only to the audience: June is Nora’s mother")
  second.click("Undo")
  tag_moment(second, 1200, "Walter is dying")
  before = saved_whole(second)
  first.click("It’s the reveal: the audience mustn’t know sooner")
  for step in each(["Delete moment", "Save"], ["Save", "Delete moment"]) {
    first.click(step)
    expect saved_whole(first) == before and first.texts(css("dialog .alert")) == [gone]
  }

  expect first.count(css(".marker")) == 16
  expect second.texts(css(".moment"))[0] == "+0:30 Shown only to the audience Walter is dying"
}

fn start_new_film(tab: BrowserTab) {
  choose(tab, "Start a new film")
  tab.click("Done")
}

test "a new scene goes into the film that has replaced the one that its form was opened in" {
  (first, second) = (open_tab("/"), open_tab("/"))
  first.click("Add scene")
  first.type("Title", "Epilogue")
  start_new_film(second)
  first.click("Save")
  expect first.count(css("dialog")) == 0
  for tab in [first, second] {
    expect tab.texts(css(".film-title")) == ["Untitled film"] and story_order(tab) == ["Epilogue"]
  }
}

test "so does a new version" {
  (first, second) = (open_tab("/"), open_tab("/"))
  first.click("New version")
  first.type("Name", "Director")
  start_new_film(second)
  first.click("Save")
  saved = saved_whole(first)
  expect first.count(css("dialog")) == 0 and version_name(first) == "Director"
  expect saved.shared.title == "Untitled film" and saved.versions.size == 2
}

test "a new moment is refused while its film is replaced, and saved once Undo brings that back" {
  set_time_limit(120s)
  (first, second) = (open_tab("/"), open_tab("/"))
  scrub_to(first, 630)
  first.click("Tag a moment")
  start_new_film(second)
  first.click("Save")
  expect first.texts(css("dialog .alert")) == [replaced]

  second.click("Undo")
  first.click("Save")
  expect first.count(css("dialog")) == 0
  for tab in [first, second] { expect tab.count(css(".marker")) == 16 }
  expect first.texts(css(".scene-panel h2")) == ["Sunday dinner"]
  expect first.texts(css(".moment")).map(row => "{row.cut(' ').0}") == ["+1:00", "+2:50", "+3:00"]
}

test "a form is saved even if its tab has heard of the film's replacement, but not of the Undo" {
  (first, second) = (open_tab("/"), open_tab("/"))
  first.click("Tag a moment")
  start_new_film(second)
  expect first.texts(css(".film-title")) == ["Untitled film"]
  save_unheard(first, json.encode(Production(sample.last_harvest())))
  first.click("Save")
  expect first.count(css("dialog")) == 0 and first.count(css(".marker")) == 16
}
