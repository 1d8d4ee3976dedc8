import json
import test_tabs { css, open_tab, role }
import ../helpers { saved_film, story_order }
import ../rules/tags { Place, Tag }
import ../sample

with test_tabs

test "deleting a scene that has moments asks first, and declining leaves the form as it was" {
  tab = open_tab("/")
  tab.click("Edit scene")
  tab.type("Title", "Supper")
  tab.click("Delete scene")
  expect tab.is_visible("Delete “Sunday dinner”?")
  expect tab.is_visible("2 tagged moments will be deleted too.")
  if each(true, false) { tab.click("Cancel") } else { tab.press("escape") }
  expect tab.count(css("dialog")) == 1 and tab.value("Title") == "Supper"
  expect tab.stored(:unsent, "film") is none and tab.is_disabled("Undo")

  tab.click("Delete scene")
  tab.click(role(:button, "Delete"))
  expect tab.count(css("dialog")) == 0 and not story_order(tab).has("Sunday dinner")
  expect tab.count(css(".marker")) == 13
  tab.click("Undo")
  expect saved_film(tab) == sample.last_harvest() and tab.is_disabled("Undo")
}

test "deleting a cut scene asks too" {
  tab = open_tab("/")
  tab.click(css(".clip", showing: "On the porch"))
  tab.click("Edit scene")
  tab.click("Delete scene")
  expect tab.is_visible("Delete “On the porch”?")
  expect tab.is_visible("1 tagged moment will be deleted too.")
}

test "a scene with no moments goes at once, and one Undo brings it back" {
  tab = open_tab("/")
  tab.click("Add scene")
  tab.type("Title", "Spring")
  tab.click("Save")
  before = saved_film(tab)
  tab.click("Edit scene")
  tab.click("Delete scene")
  expect tab.count(css("dialog")) == 0 and not story_order(tab).has("Spring")
  tab.click("Undo")
  expect saved_film(tab) == before
}

test "it asks about a moment that another tab has tagged, even if this one hasn't heard yet" {
  tab = open_tab("/")
  tab.click("Add scene")
  tab.type("Title", "Spring")
  tab.click("Save")
  tab.click("Edit scene")
  var theirs = saved_film(tab)
  place = Place { scene: theirs.screened()[11], second: 0 }
  _ = theirs.add_tag(Tag { place, fact: theirs.facts.keys()[0], act: :shown })
  tab.store(:unsent, "film", json.encode(theirs), is_heard: false)
  tab.click("Delete scene")
  expect tab.is_visible("1 tagged moment will be deleted too.") and saved_film(tab) == theirs
}

test "two tabs can delete the same scene, whether or not the first has asked yet" {
  (first, second) = (open_tab("/"), open_tab("/"))
  has_asked = each(true, false)
  for tab in [first, second] { tab.click("Edit scene") }
  if has_asked { first.click("Delete scene") }
  second.click("Delete scene")
  second.click(role(:button, "Delete"))
  deleted = saved_film(second)
  first.click(role(:button, if has_asked { "Delete" } else { "Delete scene" }))
  expect first.count(css("dialog")) == 0 and saved_film(first) == deleted
}
