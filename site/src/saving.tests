// Where the browser keeps the film.
import json
import test_tabs { css, open_tab }
import ./helpers { open_saved }
import ./sample

with test_tabs

// No test can kill the browser, so this checks that the page asks for the storage that outlasts it.
test "all that's saved goes where it outlasts a crash" {
  tab = open_tab("/")
  tab.press("s")
  expect tab.stored_keys(:unsent) == ["film"] and tab.stored_keys(:local) == []
}

test "a film that an earlier release saved opens and is built on, and the old copy is left alone" {
  old_text = json.encode(sample.last_harvest()).replace("The Last Harvest", "Old")
  tab = open_saved(:local, old_text)
  for key in ["s", "ctrl+z", "ctrl+shift+z"] { tab.press(key) }
  tab.reload()
  expect tab.texts(css(".film-title")) == ["Old"] and tab.count(css(".story-track .clip")) == 14
  expect tab.stored(:local, "film") == old_text
}
