// The playhead stays under a pointer that's scrubbing, and is otherwise kept in sight.
import test_tabs { BrowserTab, css, open_blank_tab, open_tab }
import ../helpers { scrub_to }

with test_tabs

const frame = css("#scroller")

fn time(tab: BrowserTab) -> Int {
  tab.value("Playhead").to_int() else panic("it isn't a number")
}

// The ends of the timeline that can be seen, in pixels from the frame's left.
fn edges(tab: BrowserTab) -> (F64, F64) {
  (tab.bounding_box(css(".row-name", text: "Moments")).width, tab.bounding_box(frame).width)
}

// How far down the frame the middle of a row is.
fn middle_of(tab: BrowserTab, row: Str) -> F64 {
  box = tab.bounding_box(row)
  box.y + box.height / 2.0 - tab.bounding_box(frame).y
}

fn open_zoomed_in() -> BrowserTab {
  tab = open_tab("/")
  tab.resize(1440, 900)
  scrub_to(tab, 1200)
  for _ in 0..2 { tab.click("Zoom in") }
  tab
}

fn open_on_a_phone() -> BrowserTab {
  tab = open_blank_tab()
  tab.add_touch_screen()
  tab.resize(390, 844)
  tab.visit("/")
  scrub_to(tab, 1200)
  tab
}

test "sliding to either edge of the ruler, 2 px at a time, moves the clock a second or so each time" {
  set_time_limit(120s)
  tab = open_zoomed_in()
  ((left, right), y) = (edges(tab), middle_of(tab, css(".ruler")))
  (start, way) = each((left + 30.0, -1), (right - 30.0, 1))
  tab.point_at(frame, start, y)
  tab.pointer_down()
  for step in 1..=14 {
    before = time(tab)
    tab.point_at(frame, start + F64(2 * step * way), y)
    expect 0 <= (time(tab) - before) * way <= 2
  }
}

test "a finger that slides 16 px to the ruler's left edge moves the playhead by under a minute" {
  tab = open_on_a_phone()
  (left, y) = (edges(tab).0, middle_of(tab, css(".ruler")))
  tab.finger_down(frame, left + 50.0, y)
  tab.finger_move(frame, left + 17.0, y)
  before = time(tab)
  tab.finger_move(frame, left + 1.0, y)
  tab.finger_up()
  expect 0 < before - time(tab) < 60
}
