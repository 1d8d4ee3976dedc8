import test_tabs { css, open_tab, wait }
import ./helpers { clock, move_scene, scrub_to }

with test_tabs

test "the playhead steps from moment to moment, and skips those in cut scenes" {
  tab = open_tab("/")
  expect clock(tab) == "10:30 / 31:30" and tab.count(css(".marker")) == 15
  tab.click("Next moment")
  expect clock(tab) == "12:30 / 31:30"
  tab.click("Previous moment")
  expect clock(tab) == "10:20 / 31:30"
  tab.click("18:30 Theo tells Nora, June and Walter: The orchard is sold")
  expect clock(tab) == "18:30 / 31:30"
}

test "the playhead travels with its scene" {
  tab = open_tab("/")
  scrub_to(tab, 190)
  move_scene(tab, "The clinic", "screen", -1)
  expect clock(tab) == "0:10 / 31:30"
}

test "playing rests at a moment, stops at the end, and then starts over" {
  tab = open_tab("/")
  scrub_to(tab, 1820)
  tab.click("Play")
  wait(1s)
  expect clock(tab) == "30:30 / 31:30"
  wait(5s)
  expect clock(tab) == "31:29 / 31:30"
  tab.click("Play")
  wait(1010ms)
  tab.click("Pause")
  wait(1s)
  expect clock(tab) == "0:40 / 31:30"
}

test "a click on a clip goes to that second, and both needles point at it" {
  tab = open_tab("/")

  // A click lands on a whole pixel, so the window is made wide enough for that to be a second.
  tab.resize(2800, 900)
  tab.click(css(".story-track .clip", showing: "Winter, 1994"))
  expect tab.value("Playhead").to_int() is some(time) and 1483 <= time <= 1487
  for (track, needle) in [(".screen-track", "#needle"), (".story-track", ".needle.in-story")] {
    (clip, line) = (tab.bounding_box(css("{track} .clip.open")), tab.bounding_box(css(needle)))
    expect (line.x + line.width / 2.0 - (clip.x + clip.width / 2.0)).abs() < 2.0
  }
}

test "the ruler's labels stand at their times" {
  tab = open_tab("/")
  expect tab.texts(css(".ruler span"))
    == ["0:00", "5:00", "10:00", "15:00", "20:00", "25:00", "30:00"]
  scrub_to(tab, 900)
  (label, line) =
    (tab.bounding_box(css(".ruler span", text: "15:00")), tab.bounding_box(css("#needle")))
  expect (line.x + line.width / 2.0 - label.x).abs() < 1.0
}
