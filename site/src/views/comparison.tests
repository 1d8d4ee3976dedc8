import test_tabs { BrowserTab, css, open_tab }
import ../helpers {
  choose, delete_version, drop_scene, make_director, make_version, move_scene, open_version,
  rename_version, screen_order, scrub_to, story_order,
}

with test_tabs

// A line for the table's header, and one for each of its rows.
fn figures(tab: BrowserTab, table: Int) -> List<Text> {
  cells = tab.texts(css(".figure-tables > :nth-child({table}) :is(th, td)"))
  cells.chunks(3).map(row => row.join(" | "))
}

fn is_comparing(tab: BrowserTab) -> Bool { tab.count(css(".comparison")) == 1 }

test "the director's version is compared with the first cut, on all facts and then on one" {
  tab = open_tab("/")
  expect not tab.is_visible("Compare with")
  make_director(tab)
  tab.type("Compare with", "First cut")
  expect figures(tab, 1) == [
    "The cut | Director | First cut",
    "Running time | 33:30 | 31:30",
    "Plays only here | “On the porch” | none",
  ]
  expect figures(tab, 2) == [
    "The audience learns | Director | First cut",
    "June is Nora’s mother | 1:20 in “Winter, 1994” | 22:30 in “The kitchen”",
    "Walter is dying | 6:40 in “The clinic” | 4:10 in “The clinic”",
    "The orchard is sold | 8:50 in “Theo signs” | 6:20 in “Theo signs”",
    "Walter hid the letters | 17:00 in “The mailbox” | 12:30 in “The mailbox”",
  ]
  expect figures(tab, 3) == [
    "Behind the audience | Director | First cut",
    "Nora | 28:40 | 23:50",
    "June | 16:10 | 16:40",
    "Walter | 14:10 | 14:40",
    "Theo | 32:10 | 27:20",
  ]

  tab.type("Fact to follow", "June is Nora’s mother")
  expect figures(tab, 3)[1..3] == ["Nora | 25:40 | 2:30", "June | 0:00 | 0:00"]
  expect figures(tab, 2).size == 5
}

test "the comparison follows the edits, of the open version and of what's shared" {
  tab = open_tab("/")
  make_version(tab, "Short")
  tab.type("Compare with", "First cut")
  for scene in ["The ward", "The clinic"] { drop_scene(tab, scene) }
  expect figures(tab, 1)[1..]
    == ["Running time | 26:00 | 31:30", "Plays only here | none | “The clinic”, “The ward”"]
  expect figures(tab, 2)[2] == "Walter is dying | never | 4:10 in “The clinic”"

  tab.click("Edit scene")
  tab.type("Length", "1:30")
  tab.click("Save")
  rename_version(tab, "First cut", "Long")
  expect figures(tab, 1)[..2] == ["The cut | Short | Long", "Running time | 26:00 | 30:30"]
  tab.click("Undo")
  expect figures(tab, 1)[0] == "The cut | Short | First cut"
}

test "a join shows in both versions, and the comparison stays open" {
  tab = open_tab("/")
  make_version(tab, "Director")
  tab.click("Restore “On the porch”")
  tab.type("Compare with", "First cut")
  scrub_to(tab, 240)
  tab.click("Join")
  expect figures(tab, 1)[1] == "Running time | 33:30 | 31:30"
  expect figures(tab, 2)[3] == "The orchard is sold | 6:20 in “The clinic” | 6:20 in “The clinic”"
  open_version(tab, "First cut")
  expect not (screen_order(tab) + story_order(tab)).has("Theo signs")
}

test "it ends when it's ended, the open version changes or the other is deleted, and stays ended" {
  set_time_limit(120s)
  tab = open_tab("/")
  for name in ["Director", "Producer"] { make_version(tab, name) }
  tab.type("Compare with", "Director")
  expect is_comparing(tab)
  match each("end", "unpick", "open", "undo", "delete", "delete in another tab") {
    "end" => tab.click("End comparison")
    "unpick" => tab.type("Compare with", "Nothing")
    "open" => for name in ["First cut", "Producer"] { open_version(tab, name) }
    "undo" => for step in ["Undo", "Redo"] { tab.click(step) }
    way => {
      deleter = if way == "delete" { tab } else { open_tab("/") }
      delete_version(deleter, "Director")
      expect not is_comparing(tab)
      deleter.click("Undo")
    }
  }

  expect not is_comparing(tab) and tab.value("Compare with") == ""
}

test "versions of a film with nothing in it can be compared" {
  tab = open_tab("/")
  choose(tab, "Start a new film")
  tab.click("Done")
  make_version(tab, "Second")
  tab.type("Compare with", "First cut")
  expect figures(tab, 1)[1..] == ["Running time | 0:00 | 0:00", "Plays only here | none | none"]
  expect tab.is_visible("No facts yet.") and tab.is_visible("No characters yet.")
}

test "the comparison leaves both tracks in view, and fits a phone even with a long name" {
  tab = open_tab("/")
  make_version(tab, "The one that the producer asked for on Tuesday, without the porch")
  tab.type("Compare with", "First cut")
  tab.resize(1440, 900)
  (track, panel) = (tab.bounding_box(css(".screen-track")), tab.bounding_box(css(".comparison")))
  expect track.y + track.height < panel.y and panel.y + panel.height <= 900.0
  for width in [360, 800, 1160] {
    tab.resize(width, 800)
    expect not tab.overflows_horizontally(css("html"))
    for table in 1..=3 {
      expect not tab.overflows_horizontally(css(".figure-tables > :nth-child({table})"))
    }
  }
}
