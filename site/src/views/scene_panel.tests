import test_tabs { BrowserTab, css, open_tab, role }
import ../helpers {
  bands_in, choose, clock, move_scene, notes, open_scene, sample_screen_order, saved_film,
  screen_order, scrub_to, story_order,
}
import ../sample

with test_tabs

test "a split leaves each moment in one half, and changes no band or note" {
  tab = open_tab("/")
  (bands, listed) = (bands_in(tab, "Theo", "suspense"), notes(tab))
  scrub_to(tab, 620)
  tab.click("Split")
  expect screen_order(tab)[3..5] == ["Sunday dinner", "Sunday dinner, part 2"]
  expect story_order(tab)[5..7] == ["Sunday dinner", "Sunday dinner, part 2"]
  expect clock(tab) == "10:20 / 31:30" and tab.is_visible("Plays 10:20–11:30")
  expect tab.texts(css(".moment")) == ["+0:00 June relies on Walter is dying"]
  expect tab.is_disabled("Split")

  scrub_to(tab, 619)
  expect tab.texts(css(".moment")) == ["+1:00 Theo relies on The orchard is sold"]
  expect bands_in(tab, "Theo", "suspense") == bands and notes(tab) == listed

  scrub_to(tab, 650)
  tab.click("Split")
  expect screen_order(tab)[5] == "Sunday dinner, part 3"
  for _ in 0..2 { tab.click("Undo") }
  expect screen_order(tab) == sample_screen_order and clock(tab) == "10:50 / 31:30"
}

test "dropping a scene leaves its setup missing, and restoring it puts it back" {
  tab = open_tab("/")
  scrub_to(tab, 900)
  tab.click("Drop")
  expect not screen_order(tab).has("The attic") and clock(tab) == "13:30 / 28:30"
  expect notes(tab)[1] == "Nora passes on “Walter hid the letters”. Nora never finds out."
  expect tab.is_visible("Restore “The attic”") and tab.is_disabled("Split")
  tab.click("Restore")
  expect screen_order(tab) == sample_screen_order and notes(tab).size == 2
}

test "a cut scene opens from the story track" {
  tab = open_tab("/")
  tab.click(css(".clip", showing: "Night drive"))
  expect tab.texts(css(".moment")) == ["+0:40 June tells Theo Walter is dying"]
  expect clock(tab) == "10:30 / 31:30" and tab.is_disabled("Split")
}

test "a flashback that loses its mark is noted" {
  tab = open_tab("/")
  scrub_to(tab, 700)
  tab.click("In order")
  expect notes(tab).last() == "“The mailbox” plays after “Sunday dinner”, but happens before it."
  tab.click(role(:button, "Flashback"))
  expect notes(tab).size == 2
}

test "a new scene needs a title and a length, and goes at the end" {
  tab = open_tab("/")
  tab.click("Add scene")
  tab.click("Save")
  expect tab.is_visible("Give the scene a title.")
  tab.type("Title", "Spring")
  for (length, problem) in [("soon", "Write the length"), ("0:00", "from one second")] {
    tab.type("Length", length)
    tab.click("Save")
    expect tab.has_text(css("dialog .alert"), problem)
  }

  tab.type("Length", "1:30")
  tab.click("Save")
  expect screen_order(tab).last() == "Spring" and clock(tab) == "31:30 / 33:00"
}

test "a scene can't be trimmed past a moment, and Cancel changes nothing" {
  tab = open_tab("/")
  tab.click("Edit scene")
  tab.type("Title", "Supper")
  tab.type("Length", "2:50")
  tab.click("Save")
  expect tab.has_text(css("dialog .alert"), "tagged moment after that")
  tab.click("Cancel")
  expect screen_order(tab) == sample_screen_order and tab.is_disabled("Undo")

  tab.click("Edit scene")
  tab.type("Length", "2:51")
  tab.click("Save")
  expect screen_order(tab) == sample_screen_order and clock(tab) == "10:20 / 30:21"
}

test "a form whose scene another tab has deleted says so" {
  (first, second) = (open_tab("/"), open_tab("/"))
  for tab in [first, second] { tab.click("Edit scene") }
  second.click("Delete scene")
  second.click(role(:button, "Delete"))
  first.click("Save")
  expect first.is_visible("That's no longer in the film.")
  expect not story_order(second).has("Sunday dinner")
}

test "once a drop is undone, the panel shows the scene at the playhead again" {
  tab = open_tab("/")
  tab.click("Drop")
  tab.click("Undo")
  expect tab.texts(css(".scene-panel h2")) == tab.texts(css(".screen-track .open .clip-title"))
  expect clock(tab) == "11:30 / 31:30" and tab.texts(css(".scene-panel h2")) == ["The mailbox"]
}

test "a scene that another tab has split is renamed, and doesn't get its old length back" {
  (first, second) = (open_tab("/"), open_tab("/"))
  first.click("Edit scene")
  second.click("Split")
  first.type("Title", "Supper")
  first.click("Save")
  expect screen_order(second)[3..5] == ["Supper", "Sunday dinner, part 2"]
  expect clock(second) == "10:30 / 31:30"
}

// The open scene's title, when it plays, and how far into it each moment is.
fn panel(tab: BrowserTab) -> Text {
  moments = tab.texts(css(".moment")).map(row => "{row.cut(' ').0}")
  (tab.texts(css(".scene-panel hgroup > *")) + moments).join(" | ")
}

fn join(tab: BrowserTab, title: Str) {
  open_scene(tab, title)
  tab.click("Join")
}

fn all_bands(tab: BrowserTab) -> List<Text> {
  ["Nora", "June", "Walter", "Theo"].flat_map(name => bands_in(tab, name, "suspense"))
}

test "a join leaves the markers, the clock, the bands and the notes, and is one step for Undo" {
  set_time_limit(120s)
  tab = open_tab("/")
  (bands, listed) = (all_bands(tab), notes(tab))
  scrub_to(tab, 240)
  tab.click("Join")
  expect screen_order(tab) == sample_screen_order.filter(title => title != "Theo signs")
  expect not story_order(tab).has("Theo signs") and clock(tab) == "4:00 / 31:30"
  expect panel(tab) == "The clinic | Plays 3:00–7:30 | +1:10 | +3:20"
  expect tab.is_visible("4:10 Shown to June and Walter: Walter is dying")
  expect tab.is_visible("6:20 Shown to Theo: The orchard is sold")
  expect all_bands(tab) == bands and notes(tab) == listed and tab.count(css(".marker")) == 15

  joined = saved_film(tab)
  tab.click("Undo")
  expect saved_film(tab) == sample.last_harvest() and tab.is_disabled("Undo")
  tab.click("Redo")
  expect saved_film(tab) == joined and clock(tab) == "4:00 / 31:30"
}

test "the halves of a split that was exactly on a moment join into the scene that it was" {
  tab = open_tab("/")
  scrub_to(tab, 1230)
  tab.click("Split")
  scrub_to(tab, 1200)
  tab.click("Join")
  expect screen_order(tab) == sample_screen_order
  expect panel(tab) == "The kitchen | Plays 19:30–23:30 | +1:00 | +3:00"
  expect tab.texts(css(".moment:last-child .badge")) == ["Reveal"]
  expect saved_film(tab).tags == sample.last_harvest().tags
}

test "Join is disabled for the last scene, for a cut one, and in a film with none" {
  tab = open_tab("/")
  join(tab, "The ward")
  expect panel(tab) == "The ward | Plays 26:00–31:30 | +0:50 | +2:00 | +4:30"
  expect tab.is_disabled("Join")
  tab.press("ctrl+z")
  expect not tab.is_disabled("Join")
  open_scene(tab, "On the porch")
  expect tab.is_disabled("Join")
  choose(tab, "Start a new film")
  tab.click("Done")
  expect tab.is_disabled("Join")
}

test "a join is refused unless the next scene on screen is next in the story too" {
  tab = open_tab("/")
  join(tab, each("Sunday dinner", "The attic"))
  expect tab.is_visible(
    "The scene that plays next doesn’t come straight after this one in the story."
  )
  expect screen_order(tab) == sample_screen_order and tab.is_disabled("Undo")
}

test "a cut scene that lay between the two on screen comes back after the joined one" {
  tab = open_tab("/")
  move_scene(tab, "Night drive", "story", -1)
  join(tab, "The attic")
  expect panel(tab) == "The attic | Plays 13:30–19:30 | +2:00 | +3:40 | +5:00"
  expect tab.texts(css(".note .link"))[0] == "17:10 The attic"
  open_scene(tab, "Night drive")
  tab.click("Restore")
  expect panel(tab) == "Night drive | Plays 19:30–21:30 | +0:40"
}

test "the joined scene has the first one's mark" {
  tab = open_tab("/")
  open_scene(tab, "Theo signs")
  tab.click(role(:button, "Flashback"))
  join(tab, "The clinic")
  expect tab.texts(css(".scene-panel [aria-pressed=true]")) == ["In order"]
  tab.click("Undo")
  join(tab, "Theo signs")
  expect tab.texts(css(".scene-panel [aria-pressed=true]")) == ["Flashback"]
  expect panel(tab) == "Theo signs | Plays 5:30–11:30 | +0:50 | +3:00 | +4:50"
}

fn set_length(tab: BrowserTab, length: Str) {
  tab.click("Edit scene")
  tab.type("Length", length)
  tab.click("Save")
}

test "a joined scene may last ten hours, and not a second more" {
  tab = open_tab("/")
  scrub_to(tab, 240)
  set_length(tab, "9:58:01")
  before = saved_film(tab)
  tab.click("Join")
  expect tab.is_visible("The joined scene would last more than ten hours.")
  expect saved_film(tab) == before
  set_length(tab, "9:58:00")
  tab.click("Join")
  expect panel(tab) == "The clinic | Plays 3:00–10:03:00 | +1:10 | +9:58:50"
}

test "the playhead keeps its time in a join, even where a trim has pushed it back" {
  tab = open_tab("/")
  scrub_to(tab, 320)
  set_length(tab, "1:30")
  expect clock(tab) == "4:29 / 30:30"
  tab.click("Join")
  expect clock(tab) == "4:29 / 30:30"
}

test "the help explains Join" {
  tab = open_tab("/")
  tab.click("Help")
  expect tab.has_text(css("dialog"), "Join makes one scene of the open scene")
}

test "the panel's buttons fit it, with Join beside Split" {
  tab = open_tab("/")
  open_scene(tab, "On the porch")
  for width in [360, 800, 1160, 1440] {
    tab.resize(width, 900)
    expect not tab.overflows_horizontally(css(".scene-panel"))
    expect tab.bounding_box("Join").y == tab.bounding_box("Split").y
  }
}
