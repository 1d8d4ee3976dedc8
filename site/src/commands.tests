import test_tabs { css, open_tab }
import ./helpers { clock, sample_screen_order, screen_order }

with test_tabs

test "a scene is split and half of it dropped from the keyboard, and both are undone" {
  tab = open_tab("/")
  for key in ["j", "s", "s", "d"] { tab.press(key) }
  expect clock(tab) == "10:20 / 30:20"
  expect tab.texts(css(".clip.cut .clip-title"))[0] == "Sunday dinner, part 2"
  for _ in 0..2 { tab.press("ctrl+z") }
  expect screen_order(tab) == sample_screen_order and tab.is_disabled("Undo")
}

test "a key that's held down drops a scene once" {
  tab = open_tab("/")
  tab.key_down("d")
  tab.key_repeat("d")
  tab.key_up("d")
  expect not screen_order(tab).has("Sunday dinner")
}

test "typing in a form runs no shortcut" {
  tab = open_tab("/")
  tab.press("n")
  tab.type("Title", "sdk")
  tab.press_in("Cancel", "d")
  tab.press("escape")
  expect tab.count(css("dialog")) == 0 and tab.is_disabled("Undo")
}

test "the help lists the keys" {
  tab = open_tab("/")
  tab.press("?")
  expect tab.has_text(css("dialog"), "Split at the playhead")
}
