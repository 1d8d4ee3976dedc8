import test_tabs { css, open_tab, wait }
import ./helpers {
  clock, delete_version, make_director, make_version, move_scene, open_version, scrub_to,
}

with test_tabs

test "the playhead steps from moment to moment, and skips those in cut scenes" {
  tab = open_tab("/")
  expect clock(tab) == "10:30 / 31:30" and tab.count(css(".marker")) == 15
  tab.click("Next moment")
  expect clock(tab) == "12:30 / 31:30"
  tab.click("Previous moment")
  expect clock(tab) == "10:20 / 31:30"
  tab.click("18:30 Theo tells Nora, June and Walter: The orchard is sold")
  expect clock(tab) == "18:30 / 31:30"
}

test "the playhead travels with its scene" {
  tab = open_tab("/")
  scrub_to(tab, 190)
  move_scene(tab, "The clinic", "screen", -1)
  expect clock(tab) == "0:10 / 31:30"
}

test "playing rests at a moment, stops at the end, and then starts over" {
  tab = open_tab("/")
  scrub_to(tab, 1820)
  tab.click("Play")
  wait(1s)
  expect clock(tab) == "30:30 / 31:30"
  wait(5s)
  expect clock(tab) == "31:29 / 31:30"
  tab.click("Play")
  wait(1010ms)
  tab.click("Pause")
  wait(1s)
  expect clock(tab) == "0:40 / 31:30"
}

test "a click on a clip goes to that second, and both needles point at it" {
  tab = open_tab("/")

  // A click lands on a whole pixel, so the window is made wide enough for that to be a second.
  tab.resize(2800, 900)
  tab.click(css(".story-track .clip", showing: "Winter, 1994"))
  expect tab.value("Playhead").to_int() is some(time) and 1483 <= time <= 1487
  for (track, needle) in [(".screen-track", "#needle"), (".story-track", ".needle.in-story")] {
    (clip, line) = (tab.bounding_box(css("{track} .clip.open")), tab.bounding_box(css(needle)))
    expect (line.x + line.width / 2.0 - (clip.x + clip.width / 2.0)).abs() < 2.0
  }
}

test "the ruler's labels stand at their times" {
  tab = open_tab("/")
  expect tab.texts(css(".ruler span"))
    == ["0:00", "5:00", "10:00", "15:00", "20:00", "25:00", "30:00"]
  scrub_to(tab, 900)
  (label, line) =
    (tab.bounding_box(css(".ruler span", text: "15:00")), tab.bounding_box(css("#needle")))
  expect (line.x + line.width / 2.0 - label.x).abs() < 1.0
}

test "in another version, the playhead keeps its place" {
  tab = open_tab("/")
  make_director(tab)
  scrub_to(tab, 630)
  open_version(tab, "First cut")
  expect clock(tab) == "8:00 / 31:30" and tab.texts(css(".scene-panel h2")) == ["Sunday dinner"]
  tab.click("Undo")
  expect clock(tab) == "8:00 / 33:30"
}

test "if its scene doesn't play there, it keeps the time that it had moved to with that scene" {
  tab = open_tab("/")
  make_director(tab)
  scrub_to(tab, 870)
  move_scene(tab, "On the porch", "screen", -1)
  expect clock(tab) == "10:30 / 33:30"
  match each("open", "delete", "delete in another tab") {
    "open" => open_version(tab, "First cut")
    "delete" => delete_version(tab, "Director")
    else => delete_version(open_tab("/"), "Director")
  }

  expect clock(tab) == "10:30 / 31:30"
}

test "the place that it keeps is the one that shows, and not one that it has lost" {
  tab = open_tab("/")
  make_director(tab)
  scrub_to(tab, 870)

  // It leaves the porch for 1:00 into the attic, which is 19:00 in the director's version.
  open_version(tab, "First cut")
  expect clock(tab) == "14:30 / 31:30"
  open_version(tab, "Director")
  expect clock(tab) == "19:00 / 33:30"
}

test "it stops at the end of a version that's too short for its time" {
  tab = open_tab("/")
  make_version(tab, "Short")
  scrub_to(tab, 1800)
  tab.click("Drop")
  open_version(tab, "First cut")
  scrub_to(tab, 1800)
  open_version(tab, "Short")
  expect clock(tab) == "28:59 / 29:00"
}
