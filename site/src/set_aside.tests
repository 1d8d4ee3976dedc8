import json
import test_tabs { TabStorageArea, css, open_tab }
import ./helpers { open_saved, save_heard, saved_film }
import ./sample

with test_tabs

test "whatever the editor does next, a film that can't be read is offered just as it was" {
  set_time_limit(120s)
  whole = json.encode(sample.last_harvest())
  text = each(whole.first_bytes(500), whole.replace(`"length":240`, `"length":2`))
  tab = open_saved(each(TabStorageArea.unsent, TabStorageArea.local), text)
  match each("nothing", "edit", "replace", "another tab edits") {
    "nothing" => {}
    "edit" => tab.press("s")
    "replace" => {
      for step in ["More", "Start a new film", "Done"] { tab.click(step) }
    }
    else => open_tab("/").press("s")
  }

  tab.click("Download it")
  tab.reload()
  tab.click("Download it")
  expect tab.downloads().map(file => file.text()) == [text, text]
}

test "a film that an older release set aside is offered too" {
  text = json.encode(sample.last_harvest())
  tab = open_saved(:local, text, key: "film.unread")
  tab.click("Download it")
  expect tab.downloads()[0].text() == text
}

test "so is one that a newer release saves in another tab" {
  tab = open_tab("/")
  save_heard(tab, `{"stet_version": 4}`)
  expect tab.count(css(".set-aside")) == 1
}

test "it's discarded only when the editor agrees, and the open film stays" {
  tab = open_saved(each(TabStorageArea.unsent, TabStorageArea.local), "not a film")
  is_edited = each(true, false)
  if is_edited { tab.press("s") }
  for step in ["Discard it", "Cancel"] { tab.click(step) }
  expect tab.count(css(".set-aside")) == 1
  for step in ["Discard it", "Discard"] { tab.click(step) }
  expect tab.count(css(".set-aside")) == 0

  tab.press("d")
  tab.reload()
  expect tab.count(css(".set-aside")) == 0
  expect saved_film(tab).scenes.size == if is_edited { 14 } else { 13 }
}
