import test_tabs { css, open_tab, role }
import ../helpers { bands_in, clock }

with test_tabs

test "Nora's lane has each stretch in which the audience is ahead of her" {
  tab = open_tab("/")
  expect bands_in(tab, "Nora", "suspense") == [
    "23:30–26:00 The audience is ahead of Nora: June is Nora’s mother",
    "4:10–28:00 The audience is ahead of Nora: Walter is dying",
    "6:20–18:30 The audience is ahead of Nora: The orchard is sold",
    "23:30–26:00 The audience is ahead of Nora: The orchard is sold",
    "12:30–15:30 The audience is ahead of Nora: Walter hid the letters",
    "23:30–26:00 The audience is ahead of Nora: Walter hid the letters",
  ]
}

test "following a fact shows who's ahead of the audience, and where each of them knows" {
  tab = open_tab("/")
  expect tab.count(css(".band.mystery")) == 0
  tab.type("Fact to follow", "Walter hid the letters")
  expect bands_in(tab, "Walter", "mystery")
    == ["0:00–11:30 Walter is ahead of the audience: Walter hid the letters"]
  expect bands_in(tab, "Audience", "known")
    == ["12:30–31:30 The audience knows: Walter hid the letters"]
  expect bands_in(tab, "June", "known") == [
    "20:30–23:30 June knows: Walter hid the letters",
    "26:00–31:30 June knows: Walter hid the letters",
  ]
  expect tab.texts(css("[aria-label='June’s lane'] .suspense"))
    == ["8:00 of suspense", "2:30 of suspense"]

  tab.click(role(:button, "Walter hid the letters"))
  expect tab.count(css(".band.mystery")) == 0
}

test "a band is drawn under the scene that it covers" {
  tab = open_tab("/")
  band =
    tab.bounding_box(role(:img, "23:30–26:00 The audience is ahead of Nora: June is Nora’s mother"))
  clip = tab.bounding_box(css(".screen-track .clip", showing: "Winter, 1994"))
  expect (band.x - clip.x).abs() < 1.0 and (band.width - clip.width).abs() < 1.0
}

test "dragging along a lane moves the playhead, until the button is let go" {
  tab = open_tab("/")
  lane = role(:group, "Nora’s lane")
  tab.point_at(lane, 100.0, 5.0)
  tab.pointer_down()
  tab.point_at(lane, -20.0, 5.0)
  tab.pointer_up()
  tab.point_at(lane, 300.0, 5.0)
  expect clock(tab) == "0:00 / 31:30"
}
