import test_tabs { css, open_tab, role }
import ../helpers {
  all_suspense, in_each_format, make_director, make_version, open_scene, open_version, running_time,
  save_unheard, saved_film, saved_whole, screen_order, scrub_to, story_order,
}
import ../rules/tags { Place, Tag }
import ../sample

with test_tabs

test "deleting a scene that has moments asks first, and declining leaves the form as it was" {
  tab = open_tab("/")
  tab.click("Edit scene")
  tab.type("Title", "Supper")
  tab.click("Delete scene")
  expect tab.is_visible("Delete “Sunday dinner”?")
  expect tab.is_visible("2 tagged moments will be deleted too.")
  if each(true, false) { tab.click("Cancel") } else { tab.press("escape") }
  expect tab.count(css("dialog")) == 1 and tab.value("Title") == "Supper"
  expect tab.stored(:unsent, "film") is none and tab.is_disabled("Undo")

  tab.click("Delete scene")
  tab.click(role(:button, "Delete"))
  expect tab.count(css("dialog")) == 0 and not story_order(tab).has("Sunday dinner")
  expect tab.count(css(".marker")) == 13
  tab.click("Undo")
  expect saved_film(tab) == sample.last_harvest() and tab.is_disabled("Undo")
}

test "deleting a cut scene asks too" {
  tab = open_tab("/")
  tab.click(css(".clip", showing: "On the porch"))
  tab.click("Edit scene")
  tab.click("Delete scene")
  expect tab.is_visible("Delete “On the porch”?")
  expect tab.is_visible("1 tagged moment will be deleted too.")
}

test "a scene with no moments goes at once, and one Undo brings it back" {
  tab = open_tab("/")
  tab.click("Add scene")
  tab.type("Title", "Spring")
  tab.click("Save")
  before = saved_film(tab)
  tab.click("Edit scene")
  tab.click("Delete scene")
  expect tab.count(css("dialog")) == 0 and not story_order(tab).has("Spring")
  tab.click("Undo")
  expect saved_film(tab) == before
}

test "it asks about a moment that another tab has tagged, even if this one hasn't heard yet" {
  tab = open_tab("/")
  tab.click("Add scene")
  tab.type("Title", "Spring")
  tab.click("Save")
  tab.click("Edit scene")
  var theirs = saved_film(tab)
  place = Place { scene: theirs.screened()[11], second: 0 }
  _ = theirs.add_tag(Tag { place, fact: theirs.facts.keys()[0], act: :shown })
  save_unheard(tab, in_each_format(theirs))
  tab.click("Delete scene")
  expect tab.is_visible("1 tagged moment will be deleted too.") and saved_film(tab) == theirs
}

test "Delete says so if another tab has deleted the scene, whether or not this one has asked yet" {
  (first, second) = (open_tab("/"), open_tab("/"))
  has_asked = each(true, false)
  for tab in [first, second] { tab.click("Edit scene") }
  if has_asked { first.click("Delete scene") }
  second.click("Delete scene")
  second.click(role(:button, "Delete"))
  deleted = saved_film(second)
  first.click(role(:button, if has_asked { "Delete" } else { "Delete scene" }))
  expect first.texts(css("dialog .alert")) == ["That's no longer in the film."]
  expect first.count(css("dialog")) == 1 and saved_film(first) == deleted
  expect not first.has_text(css("body"), "Deleted the scene")
}

const sharing = "A scene’s title, length and moments are shared by all versions."

test "the form says what's shared, once there are several versions" {
  tab = open_tab("/")
  tab.click("Edit scene")
  expect not tab.is_visible(sharing)
  tab.click("Cancel")
  make_version(tab, "Director")
  tab.click("Edit scene")
  expect tab.is_visible(sharing)
}

test "a split and a new length reach every version, but a mark and a drop don't" {
  set_time_limit(120s)
  tab = open_tab("/")
  suspense = all_suspense(tab)
  make_director(tab)
  scrub_to(tab, 900)
  tab.click("Split")
  scrub_to(tab, 1200)
  for step in [role(:button, "Flash-forward"), "Split"] { tab.click(step) }
  expect tab.texts(css(".screen-track .flash_forward .clip-title"))
    == ["The attic", "The attic, part 2"]
  scrub_to(tab, 1100)
  tab.click("Drop")

  open_version(tab, "First cut")
  expect running_time(tab) == "31:30" and all_suspense(tab) == suspense
  expect screen_order(tab)[5..7] == ["The attic", "The attic, part 2"]
  expect tab.count(css(".clip.flash_forward")) == 0
  expect tab.texts(css(".clip.cut .clip-title"))
    == ["On the porch", "On the porch, part 2", "Night drive"]
  expect tab.texts(css(".note footer"))[0] == "Restore “On the porch, part 2”"

  scrub_to(tab, 0)
  tab.click("Edit scene")
  tab.type("Length", "2:00")
  tab.click("Save")
  expect running_time(tab) == "30:30"
  open_version(tab, "Director")
  expect running_time(tab) == "30:30"
}

test "a new scene is cut in the other versions, and deleting it from one of those asks first" {
  set_time_limit(120s)
  tab = open_tab("/")
  make_director(tab)
  tab.click("Add scene")
  expect tab.is_visible("{sharing} This one will play in “Director”, and be cut in the rest.")
  tab.type("Title", "Spring")
  tab.type("Length", "1:00")
  tab.click("Save")
  expect running_time(tab) == "34:30"
  before = saved_whole(tab)
  for step in ["Edit scene", "Delete scene"] { tab.click(step) }
  expect tab.count(css("dialog")) == 0 and running_time(tab) == "33:30"

  tab.click("Undo")
  open_version(tab, "First cut")
  expect running_time(tab) == "31:30" and story_order(tab).last() == "Spring"
  expect tab.texts(css(".clip.cut .clip-title")).last() == "Spring"
  open_scene(tab, "Spring")
  for step in ["Edit scene", "Delete scene"] { tab.click(step) }
  expect tab.is_visible("It plays in “Director”, and will leave every version.")
  tab.click(role(:button, "Delete"))
  expect saved_whole(tab).versions.map((_, version) => version.placings.size) == [13, 13]
  tab.click("Undo")
  expect saved_whole(tab) == before
}

test "one question counts a scene's moments, and names just the other versions that it plays in" {
  tab = open_tab("/")
  for name in ["Director", "Producer", "Short"] { make_version(tab, name) }
  tab.click("Drop")
  open_version(tab, "Director")
  scrub_to(tab, 630)
  for step in ["Edit scene", "Delete scene"] { tab.click(step) }
  expect tab.is_visible(
    "2 tagged moments will be deleted too. It plays in “First cut” and “Producer”, and will leave every version."
  )
}
