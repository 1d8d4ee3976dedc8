import test_tabs { css, open_tab }
import ./helpers {
  clock, make_director, make_version, move_scene, notes, running_time, sample_screen_order,
  screen_order, scrub_to, story_order,
}

with test_tabs

test "the story has every scene, and the screen only those that aren't cut" {
  tab = open_tab("/")
  expect screen_order(tab) == sample_screen_order
  expect story_order(tab) == [
    "Winter, 1994", "The mailbox", "Nora comes home", "The clinic", "Theo signs", "Sunday dinner",
    "On the porch", "The attic", "Night drive", "Survey stakes", "The kitchen", "The ward",
    "Last harvest",
  ]
  expect tab.texts(css(".clip.cut .clip-title")) == ["On the porch", "Night drive"]
}

test "README's recut goes as it says" {
  set_time_limit(120s)
  tab = open_tab("/")
  expect running_time(tab) == "31:30" and notes(tab).size == 2
  make_version(tab, "Director")
  move_scene(tab, "Winter, 1994", "screen", -8)
  expect notes(tab)[..3] == [
    "The audience learns “June is Nora’s mother” before the mystery in “Nora comes home” at 4:20.",
    "The audience learns “June is Nora’s mother” before the reveal in “The kitchen” at 25:00.",
    "Nora relies on “The orchard is sold”. Nora doesn’t find out until later in the scene.",
  ]

  tab.click("Restore “On the porch”")
  expect running_time(tab) == "33:30" and notes(tab).size == 3
  tab.type("Compare with", "First cut")
  expect tab.texts(css(".note .badge")) == ["New", "New", "Mended"]
  expect tab.texts(css(".figure-tables > :last-child tbody tr"))[0] == "Nora 28:40 23:50"
}

test "a scene that's moved in one order stays put in the other" {
  tab = open_tab("/")
  story = story_order(tab)
  move_scene(tab, "Theo signs", "screen", -2)
  expect screen_order(tab)[..3] == ["Theo signs", "Nora comes home", "The clinic"]
  expect story_order(tab) == story

  screen = screen_order(tab)
  move_scene(tab, "Winter, 1994", "story", 1)
  expect story_order(tab)[..2] == ["The mailbox", "Winter, 1994"]
  expect screen_order(tab) == screen
}

test "a clip is dragged with the pointer, and Escape calls the drag off" {
  tab = open_tab("/")
  for is_called_off in [true, false] {
    tab.point_at(css(".screen-track .clip", showing: "The clinic"), 20.0, 10.0)
    tab.pointer_down()
    tab.point_at(css(".screen-track"), 60.0, 20.0)
    tab.point_at(css(".screen-track"), 10.0, 20.0)
    if is_called_off { tab.press("escape") }
    tab.pointer_up()
    expect screen_order(tab)[0] == if is_called_off { "Nora comes home" } else { "The clinic" }
    expect clock(tab) == "10:30 / 31:30"
  }
}

test "a move can be undone and redone, and outlasts a reload" {
  tab = open_tab("/")
  expect tab.is_disabled("Undo") and tab.is_disabled("Redo")
  move_scene(tab, "The clinic", "screen", -1)
  tab.click("Undo")
  expect screen_order(tab) == sample_screen_order
  tab.click("Redo")
  tab.reload()
  expect screen_order(tab)[0] == "The clinic"
}

test "two tabs build on each other's changes, and Undo never erases the other's" {
  (first, second) = (open_tab("/"), open_tab("/"))
  move_scene(first, "The clinic", "screen", -1)
  move_scene(second, "The ward", "screen", 1)
  expect screen_order(first)[0] == "The clinic" and screen_order(first)[10] == "The ward"
  expect screen_order(second) == screen_order(first)
  expect first.is_disabled("Undo") and second.is_enabled("Undo")
}

test "zooming in stretches the clips, and keeps the playhead in sight" {
  tab = open_tab("/")
  width = tab.bounding_box(css(".screen-track .clip.open")).width
  for _ in 0..2 { tab.click("Zoom in") }
  expect tab.bounding_box(css(".screen-track .clip.open")).width > 4.0 * width
  for time in [1800, 30] {
    scrub_to(tab, time)
    expect tab.bounding_box(css("#needle")).overlaps(tab.bounding_box(css("#scroller")))
  }
}

test "the page fits a phone and a tablet" {
  tab = open_tab("/")
  for width in [360, 800] {
    tab.resize(width, 800)
    expect not tab.overflows_horizontally(css("html"))
  }
}

test "random clicks and keys never break the page" {
  set_time_limit(120s)
  open_tab("/").run_random_steps(60)
}

test "nor do they break a comparison" {
  set_time_limit(120s)
  tab = open_tab("/")
  make_director(tab)
  tab.type("Compare with", "First cut")
  tab.run_random_steps(60)
}

test "each ribbon joins a scene's two clips, and each marker sits at its moment" {
  tab = open_tab("/")

  // The mailbox is 2:30 to 4:30 of the story's 35:30, and 11:30 to 13:30 of the screen's 31:30.
  scrub_to(tab, 750)
  expect tab.attribute(css(".ribbons .open"), "d")
    == "M7.04 0C7.04 5 36.51 5 36.51 10H42.86C42.86 5 12.68 5 12.68 0Z"

  clip = tab.bounding_box(css(".screen-track .clip.open"))
  marker = tab.bounding_box("12:30 Shown to Walter: Walter hid the letters")
  expect (marker.x + marker.width / 2.0 - (clip.x + clip.width / 2.0)).abs() < 1.0
}
