import json
import test_tabs { BrowserTab, TabStorageArea, css, open_tab }
import ../helpers {
  choose, delete_version, drop_scene, make_director, make_version, notes, open_file, open_saved,
  open_version, rename_version, running_time, sample_screen_order, save_heard, saved_film,
  saved_whole, screen_order, story_order, version_name,
}
import ../sample

with test_tabs

fn version_names(tab: BrowserTab) -> List<Text> {
  tab.click(css(".version-picker"))
  names = tab.texts(css(".version-name"))
  tab.press("escape")
  names
}

test "a new version opens as a copy, and its recut leaves the first as it was" {
  tab = open_tab("/")
  (story, sample_notes) = (story_order(tab), notes(tab))
  expect version_name(tab) == "First cut"
  make_director(tab)
  expect version_name(tab) == "Director" and running_time(tab) == "33:30"
  make_version(tab, "Another")
  expect running_time(tab) == "33:30" and screen_order(tab)[0] == "Winter, 1994"
  expect version_names(tab) == ["First cut", "Director", "Another"]

  before = tab.stored(:unsent, "film")
  open_version(tab, "First cut")
  expect screen_order(tab) == sample_screen_order and story_order(tab) == story
  expect notes(tab) == sample_notes and tab.stored(:unsent, "film") == before
}

test "Undo opens the version that was open before each step, and Redo the one after" {
  set_time_limit(120s)
  tab = open_tab("/")
  make_director(tab)
  open_version(tab, "First cut")
  tab.click("Undo")
  expect version_name(tab) == "Director"
    and screen_order(tab)[9..11] == ["Winter, 1994", "The ward"]
  for _ in 0..2 { tab.click("Undo") }
  expect version_names(tab) == ["First cut"] and tab.is_disabled("Undo")
  tab.click("Redo")
  expect version_name(tab) == "Director" and screen_order(tab) == sample_screen_order

  // Which version is open between the steps makes no difference to either.
  open_version(tab, "First cut")
  rename_version(tab, "Director", "Hers")
  open_version(tab, "Hers")
  delete_version(tab, "Hers")
  for (button, open, all) in [
    ("Undo", "Hers", "First cut, Hers"),
    ("Undo", "First cut", "First cut, Director"),
    ("Undo", "First cut", "First cut"),
    ("Redo", "Director", "First cut, Director"),
    ("Redo", "First cut", "First cut, Hers"),
    ("Redo", "First cut", "First cut"),
    ("Undo", "Hers", "First cut, Hers"),
  ] {
    tab.click(button)
    expect (version_name(tab), version_names(tab).join(", ")) == (open, all)
  }
}

test "a new name is shared by the versions, and Undo goes back to the one that it was given in" {
  set_time_limit(120s)
  tab = open_tab("/")
  make_version(tab, "Director")
  drop_scene(tab, "Winter, 1994")
  tab.click("Cast & facts")
  tab.type("Name of Theo", "Ted")
  tab.click("Done")
  open_version(tab, "First cut")
  expect running_time(tab) == "31:30" and tab.texts(css(".lane-name")).last() == "Ted"
  tab.click("Undo")
  expect (version_name(tab), running_time(tab)) == ("Director", "29:00")
  expect tab.texts(css(".lane-name")).last() == "Theo"
  tab.click("Undo")
  expect (version_name(tab), running_time(tab)) == ("Director", "31:30")
}

test "a name that's blank or another's is refused, and a reload opens on the last version" {
  set_time_limit(120s)
  tab = open_tab("/")
  make_director(tab)
  before = saved_whole(tab)
  for (name, refusal) in [
    (" first CUT ", "There’s already a version with that name."),
    (" \u{a0}", "Give the version a name."),
  ] {
    make_version(tab, name)
    expect tab.texts(css("dialog .alert")) == [refusal]
    tab.click("Cancel")
    rename_version(tab, "Director", name)
    expect tab.texts(css("dialog .alert")) == [refusal]
    tab.click("Cancel")
  }

  expect saved_whole(tab) == before
  rename_version(tab, "Director", " DIRECTOR ")
  tab.reload()
  expect version_name(tab) == "DIRECTOR"
    and saved_whole(tab).versions.values()[1].name == "DIRECTOR"
  expect tab.stored_keys(:local) == []
}

test "a file holds every version and opens on its first, and the only one can't be deleted" {
  set_time_limit(120s)
  tab = open_tab("/")
  make_director(tab)
  choose(tab, "Download this film")
  if each(true, false) {
    choose(tab, "Start a new film")
    for step in ["Replace", "Done"] { tab.click(step) }
    expect version_names(tab) == ["First cut"]
    open_file(tab, tab.downloads()[0].body)
  } else {
    open_file(tab, tab.downloads()[0].body)
    tab.click("Replace")
  }

  expect version_name(tab) == "First cut" and running_time(tab) == "31:30"
  tab.reload()
  expect version_name(tab) == "First cut"

  for step in [css(".version-picker"), "Delete First cut"] { tab.click(step) }
  expect tab.is_visible("Delete “First cut”?")
  tab.click("Cancel")
  expect version_names(tab) == ["First cut", "Director"]
  delete_version(tab, "First cut")
  expect version_name(tab) == "Director" and running_time(tab) == "33:30"
  tab.click(css(".version-picker"))
  expect tab.is_disabled("Delete Director")
}

test "a second version of the sample is work, which isn't replaced without asking" {
  tab = open_tab("/")
  make_version(tab, "Director")
  choose(tab, "Open the sample")
  tab.click("Replace")
  expect version_names(tab) == ["First cut"]
  tab.click("Undo")
  expect version_name(tab) == "Director"
}

test "a film from either earlier release opens unchanged, as the first cut" {
  text = json.encode(sample.last_harvest()).replace("The Last Harvest", "Old")
  (area, saved) = each(
    (TabStorageArea.unsent, text),
    (TabStorageArea.local, text.replace(`"stet_version":2,`, "")),
  )
  tab = open_saved(area, saved)
  expect version_names(tab) == ["First cut"] and screen_order(tab) == sample_screen_order
  choose(tab, "Download this film")
  save_heard(tab, tab.downloads()[0].text())
  expect json.encode(saved_film(tab)) == text
}

test "a letter that's typed in the list of versions doesn't edit the film" {
  tab = open_tab("/")
  make_version(tab, "Director")
  tab.click(css(".version-picker"))
  tab.press("d")
  expect running_time(tab) == "31:30"
  for key in ["escape", "d"] { tab.press(key) }
  expect running_time(tab) == "27:30"
}
