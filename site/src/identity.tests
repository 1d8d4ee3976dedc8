// An edit reaches the thing that the editor pointed at or opened, or else changes nothing. Here
// another tab swaps that thing for a twin, which is the same in all that the page shows of it.
import json
import test_tabs { BrowserTab, css, open_tab, role }
import ./helpers { make_version, open_file, saved_whole, scrub_to }

with test_tabs

// One that isn't left half done is a single click, made before this tab has heard the news. Those
// that are `on_new` are aimed at something that `make_things` made.
table Edit       | is_left: Bool | on_new: Bool {
  save_scene     | true          | true
  delete_scene   | true          | true
  tag            | true          | true
  save_moment    | true          | true
  delete_moment  | true          | true
  drag           | true          | true
  drop           | false         | true
  split          | false         | true
  join           | false         | true
  reword         | true          | true
  delete_fact    | true          | true
  rename_person  | true          | false
  delete_person  | true          | false
  rename_version | true          | false
  delete_version | true          | false
}

// Takes two steps, which make a scene, and a moment in it with a fact of its own.
fn make_things(tab: BrowserTab) {
  scrub_to(tab, 455)
  for step in ["Split", "Tag a moment"] { tab.click(step) }
  tab.type("Fact", "A new fact…")
  tab.type("New fact", "The well is dry")
  tab.click("Save")
}

fn begin(tab: BrowserTab, change: Edit) {
  scrub_to(tab, if change == :join { 450 } else { 460 })
  if change is :reword | :delete_fact | :rename_person | :delete_person {
    tab.click("Cast & facts")
  }

  if change is :rename_version | :delete_version { tab.click(css(".version-picker")) }
  match change {
    :save_scene => {
      tab.click("Edit scene")
      tab.type("Title", "Supper")
    }
    :delete_scene => for step in ["Edit scene", "Delete scene"] { tab.click(step) }
    :tag => tab.click("Tag a moment")
    :save_moment | :delete_moment => {
      tab.click("Edit Shown only to the audience: The well is dry")
      tab.type("What happens", "The bucket comes up empty.")
    }
    :drag => {
      tab.press_in("Move Sunday dinner, part 2 in screen order", "space")
      tab.press("right")
    }
    :drop | :split | :join => {}
    :reword => tab.type("Wording of The well is dry", "The well is full")
    :delete_fact => tab.click("Delete The well is dry")
    :rename_person => tab.type("Name of Theo", "Ted")
    :delete_person => tab.click("Delete Theo")
    :rename_version => {
      tab.click("Rename First cut")
      tab.type("Name", "Rough cut")
    }
    :delete_version => tab.click("Delete First cut")
  }
}

fn finish(tab: BrowserTab, change: Edit) {
  match change {
    :save_scene | :tag | :save_moment | :rename_version => tab.click("Save")
    :delete_moment => tab.click("Delete moment")
    :delete_scene | :delete_fact | :delete_person | :delete_version =>
      tab.click(role(:button, "Delete"))
    :drag => tab.press("space")
    :drop => tab.click("Drop")
    :split => tab.click("Split")
    :join => tab.click("Join")
    :reword | :rename_person => tab.press("enter")
  }
}

// Whether an edit changes the film, if another tab does this after it was begun.
fn goes_through(change: Edit, meddle: fn(BrowserTab)) -> Bool {
  (tab, other) = (open_tab("/"), open_tab("/", browser: "laptop"))
  if change == :delete_version { make_version(other, "Director") }
  make_things(other)
  tab.store(:unsent, "film", other.stored(:unsent, "film"))
  begin(tab, change)
  meddle(other)
  tab.store(:unsent, "film", other.stored(:unsent, "film"), is_heard: change.is_left)
  finish(tab, change)
  saved_whole(tab) != saved_whole(other)
}

fn open_a_remake(tab: BrowserTab) {
  open_file(tab, json.encode(saved_whole(tab)).replace("The Last Harvest", "Remake"))
  tab.click("Replace")
}

test "no edit reaches a twin that was made after an Undo, and the others still go through" {
  set_time_limit(120s)
  change = each(Edit.all)
  is_done = goes_through(change, other => {
    for _ in 0..2 { other.click("Undo") }
    make_things(other)
  })

  expect is_done == not change.on_new
}

test "no edit reaches a twin in a film that has been opened since" {
  set_time_limit(120s)
  expect not goes_through(each(Edit.all), other => open_a_remake(other))
}

test "an edit goes through if Undo and Redo have brought back the very same thing" {
  set_time_limit(120s)
  is_done = goes_through(each(Edit.save_scene, Edit.delete_moment, Edit.drop), other => {
    open_a_remake(other)
    for step in ["Undo", "Undo", "Undo", "Redo", "Redo"] { other.click(step) }
  })

  expect is_done
}
