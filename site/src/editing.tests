// What a control does to the film is proved of the rules, but not that the page calls the right
// one. So these compare the whole film that's saved with the sample after just that edit.
import test_tabs { css, open_tab, role }
import ./helpers { move_scene, saved_film, scrub_to }
import ./rules/film { Film }
import ./rules/helpers as rules
import ./rules/scenes { Timing }
import ./rules/tags { Fact, Tag }
import ./sample

with test_tabs

fn titled(made: Film, title: Str) -> SceneId {
  made.scenes.keys().first_where(id => made.scenes[id].title == title) else panic("no such scene")
}

test "a flashback is dropped, restored and split, and nothing else changes" {
  tab = open_tab("/")
  var expected = sample.last_harvest()
  mailbox = titled(expected, "The mailbox")
  scrub_to(tab, 700)
  for (button, is_cut) in [("Drop", true), ("Restore", false)] {
    tab.click(button)
    expected.set_cut(mailbox, is_cut)
    expect saved_film(tab) == expected
  }

  scrub_to(tab, 700)
  tab.click("Split")
  _ = rules.split_scene(edit expected, Place { scene: mailbox, second: 10 }, "The mailbox, part 2")
  expect saved_film(tab) == expected
}

test "each mark is set on the open scene, and nothing else changes" {
  tab = open_tab("/")
  var expected = sample.last_harvest()
  for timing in Timing.all.reversed() {
    tab.click(role(:button, timing.label))
    expected.set_timing(titled(expected, "Sunday dinner"), timing)
    expect saved_film(tab) == expected
  }
}

test "a scene is renamed and trimmed, or deleted, and nothing else changes" {
  tab = open_tab("/")
  var expected = sample.last_harvest()
  mailbox = titled(expected, "The mailbox")
  scrub_to(tab, 700)
  tab.click("Edit scene")
  tab.type("Title", " The post ")
  tab.type("Length", "1:15")
  tab.click("Save")
  expected.edit_scene(mailbox, "The post", 75)
  expect saved_film(tab) == expected

  tab.click("Edit scene")
  tab.click("Delete scene")
  tab.click(role(:button, "Delete"))
  expected.delete_scene(mailbox)
  expect saved_film(tab) == expected
}

test "a note marks a scene that plays early as a flash-forward, and nothing else changes" {
  tab = open_tab("/")
  move_scene(tab, "Theo signs", "screen", -2)
  var expected = saved_film(tab)
  tab.click("Mark as flash-forward")
  expected.set_timing(titled(expected, "Theo signs"), :flash_forward)
  expect saved_film(tab) == expected
}

test "a note makes a moment a mystery, and nothing else changes" {
  tab = open_tab("/")
  move_scene(tab, "The clinic", "screen", 2)
  var expected = saved_film(tab)
  tab.click("It’s meant to be a mystery")
  wine = expected.moments_of(titled(expected, "Sunday dinner"))[1]
  expected.edit_tag(wine, Tag { ..expected.tags[wine], is_secret: true })
  expect saved_film(tab) == expected
}

test "someone is taken off those who always knew, and nothing else changes" {
  tab = open_tab("/")
  var expected = sample.last_harvest()
  tab.click("Cast & facts")
  tab.click(css(".chip:first-of-type .chip-remove"))
  (mother, walter) = (expected.facts.keys()[0], expected.characters.keys()[2])
  expected.edit_fact(mother, Fact { text: "June is Nora’s mother", known_to: [walter] })
  expect saved_film(tab) == expected
}

test "the browser asks before a reload would drop what's typed in a form, and not otherwise" {
  (opener, field) =
    each(("Tag a moment", "What happens"), ("Add scene", "Title"), ("Cast & facts", "Name of Nora"))
  tab = open_tab("/")
  tab.click("Help")
  tab.reload()
  expect tab.browser_messages() == []

  tab.click(opener)
  tab.type(field, "Quince")
  tab.reload()
  expect tab.browser_messages() == ["Leave site?"]
}

test "no kind of space passes for a name, a title or a fact" {
  spaces = "\u{a0}\u{3000}"
  tab = open_tab("/")
  tab.click("Cast & facts")
  for field in [
    "Film title",
    "Name of Nora",
    "New character",
    "Wording of Walter is dying",
    "New fact",
  ] {
    tab.type(field, spaces)
    tab.press("enter")
  }

  for step in ["Done", "Add scene"] { tab.click(step) }
  tab.type("Title", spaces)
  for step in ["Save", "Cancel", "Tag a moment"] { tab.click(step) }
  tab.type("Fact", "A new fact…")
  tab.type("New fact", spaces)
  tab.click("Save")
  expect tab.is_visible("Say what the new fact is.") and tab.is_disabled("Undo")
}
