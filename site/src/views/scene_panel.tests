import test_tabs { css, open_tab, role }
import ../helpers {
  bands_in, clock, notes, open_scene, sample_screen_order, screen_order, scrub_to, story_order,
}

with test_tabs

test "a split leaves each moment in one half, and changes no band or note" {
  tab = open_tab("/")
  (bands, listed) = (bands_in(tab, "Theo", "suspense"), notes(tab))
  scrub_to(tab, 620)
  tab.click("Split")
  expect screen_order(tab)[3..5] == ["Sunday dinner", "Sunday dinner, part 2"]
  expect story_order(tab)[5..7] == ["Sunday dinner", "Sunday dinner, part 2"]
  expect clock(tab) == "10:20 / 31:30" and tab.is_visible("Plays 10:20–11:30")
  expect tab.texts(css(".moment")) == ["+0:00 June relies on Walter is dying"]
  expect tab.is_disabled("Split")

  scrub_to(tab, 619)
  expect tab.texts(css(".moment")) == ["+1:00 Theo relies on The orchard is sold"]
  expect bands_in(tab, "Theo", "suspense") == bands and notes(tab) == listed

  scrub_to(tab, 650)
  tab.click("Split")
  expect screen_order(tab)[5] == "Sunday dinner, part 3"
  for _ in 0..2 { tab.click("Undo") }
  expect screen_order(tab) == sample_screen_order and clock(tab) == "10:50 / 31:30"
}

test "dropping a scene leaves its setup missing, and restoring it puts it back" {
  tab = open_tab("/")
  scrub_to(tab, 900)
  tab.click("Drop")
  expect not screen_order(tab).has("The attic") and clock(tab) == "13:30 / 28:30"
  expect notes(tab)[1] == "Nora passes on “Walter hid the letters”. Nora never finds out."
  expect tab.is_visible("Restore “The attic”") and tab.is_disabled("Split")
  tab.click("Restore")
  expect screen_order(tab) == sample_screen_order and notes(tab).size == 2
}

test "a cut scene opens from the story track" {
  tab = open_tab("/")
  tab.click(css(".clip", showing: "Night drive"))
  expect tab.texts(css(".moment")) == ["+0:40 June tells Theo Walter is dying"]
  expect clock(tab) == "10:30 / 31:30" and tab.is_disabled("Split")
}

test "a flashback that loses its mark is noted" {
  tab = open_tab("/")
  scrub_to(tab, 700)
  tab.click("In order")
  expect notes(tab).last() == "“The mailbox” plays after “Sunday dinner”, but happens before it."
  tab.click(role(:button, "Flashback"))
  expect notes(tab).size == 2
}

test "a new scene needs a title and a length, and goes at the end" {
  tab = open_tab("/")
  tab.click("Add scene")
  tab.click("Save")
  expect tab.is_visible("Give the scene a title.")
  tab.type("Title", "Spring")
  for (length, problem) in [("soon", "Write the length"), ("0:00", "from one second")] {
    tab.type("Length", length)
    tab.click("Save")
    expect tab.has_text(css("dialog .alert"), problem)
  }

  tab.type("Length", "1:30")
  tab.click("Save")
  expect screen_order(tab).last() == "Spring" and clock(tab) == "31:30 / 33:00"
}

test "a scene can't be trimmed past a moment, and Cancel changes nothing" {
  tab = open_tab("/")
  tab.click("Edit scene")
  tab.type("Title", "Supper")
  tab.type("Length", "2:50")
  tab.click("Save")
  expect tab.has_text(css("dialog .alert"), "tagged moment after that")
  tab.click("Cancel")
  expect screen_order(tab) == sample_screen_order and tab.is_disabled("Undo")

  tab.click("Edit scene")
  tab.type("Length", "2:51")
  tab.click("Save")
  expect screen_order(tab) == sample_screen_order and clock(tab) == "10:20 / 30:21"
}

test "a form whose scene another tab has deleted says so" {
  (first, second) = (open_tab("/"), open_tab("/"))
  for tab in [first, second] { tab.click("Edit scene") }
  second.click("Delete scene")
  second.click(role(:button, "Delete"))
  first.click("Save")
  expect first.is_visible("That's no longer in the film.")
  expect not story_order(second).has("Sunday dinner")
}

test "once a drop is undone, the panel shows the scene at the playhead again" {
  tab = open_tab("/")
  tab.click("Drop")
  tab.click("Undo")
  expect tab.texts(css(".scene-panel h2")) == tab.texts(css(".screen-track .open .clip-title"))
  expect clock(tab) == "11:30 / 31:30" and tab.texts(css(".scene-panel h2")) == ["The mailbox"]
}

test "a scene that another tab has split is renamed, and doesn't get its old length back" {
  (first, second) = (open_tab("/"), open_tab("/"))
  first.click("Edit scene")
  second.click("Split")
  first.type("Title", "Supper")
  first.click("Save")
  expect screen_order(second)[3..5] == ["Supper", "Sunday dinner, part 2"]
  expect clock(second) == "10:30 / 31:30"
}

test "the panel's buttons fit it, with Join beside Split" {
  tab = open_tab("/")
  open_scene(tab, "On the porch")
  for width in [360, 800, 1160, 1440] {
    tab.resize(width, 900)
    expect not tab.overflows_horizontally(css(".scene-panel"))
    expect tab.bounding_box("Join").y == tab.bounding_box("Split").y
  }
}
