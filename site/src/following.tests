import json
import test_tabs { BrowserTab, css, open_tab, role }
import ./helpers { choose, make_version, open_file, open_version }
import ./sample

with test_tabs

test "a fact of another film isn't followed in place of the one that was picked" {
  tab = open_tab("/")
  tab.type("Fact to follow", "The orchard is sold")
  open_file(tab, json.encode(sample.last_harvest()).replace("The orchard is sold", "It rains"))
  expect tab.value("Fact to follow") == "" and not tab.is_visible(role(:group, "Audience’s lane"))
  tab.type("Fact to follow", "It rains")
  expect tab.is_visible(role(:group, "Audience’s lane"))
}

// What the picker says.
fn followed_in(tab: BrowserTab) -> Text {
  value = tab.value("Fact to follow")
  tab.texts(css(".fact-picker option[value='{value}']")).join("")
}

test "a fact that's deleted, or whose film is replaced, is followed again after Undo" {
  set_time_limit(120s)
  tab = open_tab("/")
  tab.type("Fact to follow", "The orchard is sold")
  for step in ["Cast & facts", "Delete The orchard is sold", role(:button, "Delete"), "Done"] {
    tab.click(step)
  }

  expect followed_in(tab) == "All facts"
  tab.click("Undo")
  expect followed_in(tab) == "The orchard is sold"

  choose(tab, "Start a new film")
  tab.click("Done")
  expect followed_in(tab) == "All facts"
  tab.click("Undo")
  expect followed_in(tab) == "The orchard is sold"
}

test "a fact is followed in one tab, whichever version that opens, until it's clicked again" {
  set_time_limit(120s)
  (first, second) = (open_tab("/"), open_tab("/"))
  first.click(role(:button, "Walter is dying"))
  make_version(first, "Director")
  open_version(first, "First cut")
  expect (followed_in(first), followed_in(second)) == ("Walter is dying", "All facts")
  first.click(role(:button, "Walter is dying"))
  expect followed_in(first) == "All facts"
}
