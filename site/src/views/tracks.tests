// Which scene a press acts on, and where it lands among the cut scenes, which shows once they're
// restored.
import test_tabs { BrowserTab, css, open_tab }
import ../helpers {
  move_scene, open_film, sample_screen_order, saved_film, screen_order, scrub_to, story_order,
}
import ../rules/film { Film }
import ../rules/helpers as rules
import ../rules/scenes
import ../sample

with test_tabs

fn drop_or_restore(tab: BrowserTab, title: Str) {
  tab.click(css(".story-track .clip", showing: title))
  tab.press("d")
}

fn drag_to_the_end_and_back(tab: BrowserTab, title: Str) {
  before = screen_order(tab)
  steps = before.size - 1 - (before.find(title) else panic("it isn't on screen"))
  move_scene(tab, title, "screen", steps)
  expect screen_order(tab).last() == title
  move_scene(tab, title, "screen", -steps)
  expect screen_order(tab) == before
}

// Picks a scene up, carries it to each of these seconds of the screen's 31:30, and puts it down.
fn carry(tab: BrowserTab, title: Str, times: [F64]) {
  width = tab.bounding_box(css(".screen-track")).width
  tab.point_at(css(".screen-track .clip", showing: title), 20.0, 10.0)
  tab.pointer_down()
  for time in times {
    for nudge in [-1.0, 0.0] {
      tab.point_at(css(".screen-track"), width * time / 1890.0 + nudge, 20.0)
    }
  }

  tab.pointer_up()
}

test "a scene that's dragged away and back is still ahead of the cut scene that follows it" {
  tab = open_tab("/")
  if each(true, false) {
    drag_to_the_end_and_back(tab, "Sunday dinner")
  } else {
    carry(tab, "Sunday dinner", [1880.0])
    expect screen_order(tab).last() == "Sunday dinner"
    carry(tab, "Sunday dinner", [470.0])
    expect screen_order(tab) == sample_screen_order
  }

  tab.click("Restore “On the porch”")
  expect screen_order(tab)[3..6] == ["Sunday dinner", "On the porch", "The mailbox"]
  expect not tab.is_visible("Unmarked jump in time")
}

test "a flashback that's dragged away and back may come back on the other side of a cut scene" {
  tab = open_tab("/")
  drag_to_the_end_and_back(tab, "The mailbox")
  tab.click("Restore “On the porch”")
  expect screen_order(tab)[3..6] == ["Sunday dinner", "The mailbox", "On the porch"]
}

test "a drag that ends where it began changes nothing, by keys or by pointer" {
  tab = open_tab("/")
  if each(true, false) {
    tab.press_in("Move The mailbox in screen order", "space")
    for key in ["right", "left", "space"] { tab.press(key) }
    move_scene(tab, "The mailbox", "screen", 0)
  } else {
    carry(tab, "The mailbox", [10.0, 780.0])
  }

  expect screen_order(tab) == sample_screen_order and tab.is_disabled("Undo")
  tab.click("Restore “On the porch”")
  expect screen_order(tab)[3..6] == ["Sunday dinner", "On the porch", "The mailbox"]
}

test "a scene that's dragged into a gap of three cut scenes goes where the story has it" {
  tab = open_tab("/")
  for title in ["The attic", "The kitchen"] { drop_or_restore(tab, title) }
  drag_to_the_end_and_back(tab, "Survey stakes")
  for title in ["The attic", "Night drive", "The kitchen"] { drop_or_restore(tab, title) }
  expect screen_order(tab)[4..10]
    == ["The mailbox", "The attic", "Night drive", "Survey stakes", "The kitchen", "Winter, 1994"]
  expect not tab.is_visible("Unmarked jump in time")

  move_scene(tab, "The attic", "screen", 1)
  expect tab.is_visible("Unmarked jump in time")
}

test "a move in the story goes just where it's put, beside a cut scene or not" {
  tab = open_tab("/")
  move_scene(tab, "Sunday dinner", "story", 1)
  expect story_order(tab)[5..8] == ["On the porch", "Sunday dinner", "The attic"]
}

// The scenes are "Sc 1", "Sc 2" and so on.
fn film_of_lengths(lengths: [Int]) -> Film {
  var made = Film("Numbered")
  for i, length in lengths { _ = rules.add_scene(edit made, "Sc {i + 1}", length) }
  made
}

fn saved_titles(tab: BrowserTab, order: Order) -> List<Text> {
  made = saved_film(tab)
  scenes.in_order(made.scenes, order).map(id => made.scenes[id].title)
}

fn track_of(order: Order) -> Text { css(".{order.name}-track") }

// How far down a track the middle of a clip's lower half is.
const lower_half = 37.0

fn drag_along(tab: BrowserTab, order: Order, from: F64, to: F64) {
  tab.point_at(track_of(order), from, lower_half)
  tab.pointer_down()
  for x in [(from + to) / 2.0, to + 1.0, to] { tab.point_at(track_of(order), x, lower_half) }
  tab.pointer_up()
}

fn click_at(tab: BrowserTab, order: Order, x: F64, y: F64) {
  tab.point_at(track_of(order), x, y)
  tab.pointer_down()
  tab.pointer_up()
}

test "in a film of 120 scenes, a drag or a click on a clip's lower half acts on that scene" {
  set_time_limit(120s)
  order = each(Order.all)
  tab = open_film(film_of_lengths(List.filled(120, 60)))
  width = tab.bounding_box(track_of(order)).width / 120.0
  drag_along(tab, order, 9.5 * width, 19.5 * width)
  titles = saved_titles(tab, order)
  expect titles[8..10] == ["Sc 9", "Sc 11"] and titles[18..21].has("Sc 10")

  tab.click("Undo")
  for number in [10, 20] {
    click_at(tab, order, (F64(number) - 0.5) * width, lower_half)
    expect tab.texts(css(".scene-panel h2")) == ["Sc {number}"]
  }

  expect tab.is_disabled("Undo")
}

test "a scene is dragged by its handle, though the next is only five seconds long" {
  tab = open_film(sample.last_harvest())
  scrub_to(tab, 455)
  tab.click("Split")
  clip = tab.bounding_box(css(".screen-track .clip", showing: "Theo signs"))
  drag_along(tab, :screen, clip.x + clip.width - 6.0 - tab.bounding_box(track_of(:screen)).x, 5.0)
  expect screen_order(tab)[..5]
    == ["Theo signs", "Nora comes home", "The clinic", "Sunday dinner", "Sunday dinner, part 2"]
}

// Not zoomed, these are from half a pixel to a hundred wide, with narrow ones after wide ones.
const mixed_lengths = [200, 1, 200, 5, 8, 200, 15, 25, 30, 200, 40, 46, 50, 60, 200, 80, 200, 300]

test "whatever its width, all of a clip is its own, apart from a handle that's inside it" {
  set_time_limit(120s)
  order = each(Order.all)
  tab = open_film(film_of_lengths(mixed_lengths))
  for _ in 0..each(0, 1, 4) { tab.click("Zoom in") }
  for i, box in tab.bounding_boxes(css(".{order.name}-track .clip")) {
    row = ".{order.name}-track .sortable-row:nth-child({i + 1})"
    handle = css("{row} .sortable-handle")

    // A clip that's too narrow for its title has no handle either.
    var taken = 0.0
    if box.width > 1.7 * 16.0 {
      (grip, clip) = (tab.bounding_box(handle), tab.bounding_box(css("{row} .clip")))
      expect clip.x + clip.width / 2.0 < grip.x and grip.x + grip.width <= clip.x + clip.width
      expect grip.width >= 8.0
      taken = clip.x + clip.width - grip.x
    }

    // `point_at` fails if anything else is at the point. The pointer can't split a pixel.
    if box.width < 2.5 or box.width > 300.0 { continue }
    for x in [1.0, box.width / 2.0, box.width - taken - 1.5] {
      tab.point_at(css("{row} .clip"), x, lower_half)
    }
  }
}

test "a scene that's too narrow for a handle is moved by the keys, and then opens at a click" {
  order = each(Order.all)
  tab = open_film(film_of_lengths(mixed_lengths))
  scrub_to(tab, 0)
  move_scene(tab, "Sc 2", order.name, -1)
  move_scene(tab, "Sc 7", order.name, 1)
  expect saved_titles(tab, order)[..8]
    == ["Sc 2", "Sc 1", "Sc 3", "Sc 4", "Sc 5", "Sc 6", "Sc 8", "Sc 7"]
  clip = tab.bounding_box(css(".{order.name}-track .sortable-row:nth-child(8) .clip"))
  click_at(tab, order, clip.x + clip.width - 3.0 - tab.bounding_box(track_of(order)).x, lower_half)
  expect tab.texts(css(".scene-panel h2")) == ["Sc 7"]
}
