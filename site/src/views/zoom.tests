// The playhead stays under a pointer that's scrubbing, and is otherwise kept in sight.
import test_tabs { BrowserTab, css, open_blank_tab, open_tab, role, wait }
import ../helpers { scrub_to }

with test_tabs

const frame = css("#scroller")

fn time(tab: BrowserTab) -> Int {
  tab.value("Playhead").to_int() else panic("it isn't a number")
}

// The ends of the timeline that can be seen, in pixels from the frame's left.
fn edges(tab: BrowserTab) -> (F64, F64) {
  (tab.bounding_box(css(".row-name", text: "Moments")).width, tab.bounding_box(frame).width)
}

// How far down the frame the middle of a row is.
fn middle_of(tab: BrowserTab, row: Str) -> F64 {
  box = tab.bounding_box(row)
  box.y + box.height / 2.0 - tab.bounding_box(frame).y
}

fn open_zoomed_in() -> BrowserTab {
  tab = open_tab("/")
  tab.resize(1440, 900)
  scrub_to(tab, 1200)
  for _ in 0..2 { tab.click("Zoom in") }
  tab
}

fn open_on_a_phone() -> BrowserTab {
  tab = open_blank_tab()
  tab.add_touch_screen()
  tab.resize(390, 844)
  tab.visit("/")
  scrub_to(tab, 1200)
  tab
}

test "sliding to either edge of the ruler, 2 px at a time, moves the clock a second or so each time" {
  set_time_limit(120s)
  tab = open_zoomed_in()
  ((left, right), y) = (edges(tab), middle_of(tab, css(".ruler")))
  (start, way) = each((left + 30.0, -1), (right - 30.0, 1))
  tab.point_at(frame, start, y)
  tab.pointer_down()
  for step in 1..=14 {
    before = time(tab)
    tab.point_at(frame, start + F64(2 * step * way), y)
    expect 0 <= (time(tab) - before) * way <= 2
  }
}

test "a finger that slides 16 px to the ruler's left edge moves the playhead by under a minute" {
  tab = open_on_a_phone()
  (left, y) = (edges(tab).0, middle_of(tab, css(".ruler")))
  tab.finger_down(frame, left + 50.0, y)
  tab.finger_move(frame, left + 17.0, y)
  before = time(tab)
  tab.finger_move(frame, left + 1.0, y)
  tab.finger_up()
  expect 0 < before - time(tab) < 60
}

fn needle(tab: BrowserTab) -> F64 {
  line = tab.bounding_box(css("#needle"))
  line.x + line.width / 2.0 - tab.bounding_box(frame).x
}

// It stands on a whole second, and the pointer on a whole pixel.
fn is_under(tab: BrowserTab, x: F64) -> Bool {
  (needle(tab) - x).abs() <= tab.bounding_box(css(".ruler")).width / 1890.0 + 2.0
}

// From the very edge, across the timeline, and then back and forth at each end.
fn sweep(tab: BrowserTab) -> List<F64> {
  (left, right) = edges(tab)
  middle = (left + right) / 2.0
  [left + 3.0, middle, right - 9.0, right - 3.0, right - 6.0, left + 9.0, left + 4.0, left + 1.0]
}

test "wherever a pointer scrubs, at any zoom, the playhead is under it, and stays when it lets go" {
  set_time_limit(120s)
  tab = open_zoomed_in()
  for button in each(["Zoom out", "Zoom out", "Zoom in"][..], ["Zoom in", "Zoom in"][..]) {
    tab.click(button)
  }

  // Neither end of the film is in sight.
  for seconds in [0, 945] { scrub_to(tab, seconds) }
  (y, stops) = (middle_of(tab, each(css(".ruler"), role(:group, "Nora’s lane"))), sweep(tab))
  for i, x in stops {
    tab.point_at(frame, x, y)
    if i == 0 { tab.pointer_down() }
    expect is_under(tab, x)
  }

  tab.pointer_up()
  expect is_under(tab, stops[stops.size - 1])
}

test "so it is under a finger" {
  tab = open_on_a_phone()
  for seconds in [0, 945] { scrub_to(tab, seconds) }
  (y, stops) = (middle_of(tab, css(".ruler")), sweep(tab))
  tab.finger_down(frame, stops[0], y)
  expect is_under(tab, stops[0])
  for x in stops[1..] {
    tab.finger_move(frame, x, y)
    expect is_under(tab, x)
  }

  tab.finger_up()
  expect is_under(tab, stops[stops.size - 1])
}

test "after a scrub, whatever else moves the playhead brings it into view" {
  set_time_limit(120s)
  tab = open_zoomed_in()
  ((left, right), y) = (edges(tab), middle_of(tab, css(".ruler")))
  way = each("play", "zoom", "link", "key", "let go outside")
  tab.point_at(frame, right - 3.0, y)
  tab.pointer_down()
  if way == "let go outside" { tab.point_at(frame, left - 40.0, y) }
  tab.pointer_up()
  match way {
    "play" => {
      tab.press("k")
      wait(3s)
    }
    "zoom" => tab.click("Zoom in")
    "link" => tab.click("26:50 The ward")
    "key" => tab.press("home")
    else => {}
  }

  expect left - 1.0 <= needle(tab) < right - 12.0
}
