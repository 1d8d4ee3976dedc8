import test_tabs { css, open_tab, role, wait }
import ../helpers { move_scene, scrub_to, who_knows }

with test_tabs

test "at Sunday dinner, the audience is ahead on two facts and behind on one" {
  tab = open_tab("/")
  expect tab.texts(css(".who-knows th")) == ["Fact", "Audience", "Nora", "June", "Walter", "Theo"]
  expect who_knows(tab) == [
    "June is Nora’s mother . . + + .",
    "Walter is dying + ! + + !",
    "The orchard is sold + ! ! ! +",
    "Walter hid the letters . . . + .",
  ]
}

test "in a flashback the characters know only what they did then, and the audience keeps it all" {
  tab = open_tab("/")
  scrub_to(tab, 1410)
  expect who_knows(tab) == [
    "June is Nora’s mother + ! + + !",
    "Walter is dying + ! ! ! !",
    "The orchard is sold + ! ! ! !",
    "Walter hid the letters + ! ! ! !",
  ]
}

test "a fact is learned on the very second of its moment" {
  tab = open_tab("/")
  scrub_to(tab, 249)
  expect who_knows(tab)[1] == "Walter is dying . . . . ."
  scrub_to(tab, 250)
  expect who_knows(tab)[1] == "Walter is dying + ! + + !"
}

test "a move on screen changes only the audience's column, and one in the story only the others" {
  tab = open_tab("/")
  move_scene(tab, "The clinic", "screen", 2)
  expect who_knows(tab)[1] == "Walter is dying . . + + ."
  tab.click("Undo")
  move_scene(tab, "The clinic", "story", 2)
  expect who_knows(tab)[1] == "Walter is dying + ! ! ! !"
}

test "the monitor shows who's in the moment, with a dot for each fact that they know" {
  tab = open_tab("/")
  scrub_to(tab, 1349)
  expect tab.texts(css(".figure-name")) == ["Nora", "June"]
  expect tab.texts(css(".subtitle")) == ["“He kept them all. I never got one.”"]
  expect (tab.count(css(".figure:first-child i")), tab.count(css(".seat i"))) == (2, 3)
  scrub_to(tab, 1350)
  expect tab.texts(css(".subtitle")) == ["“I was never your sister.”"]
  expect (tab.count(css(".figure:first-child i")), tab.count(css(".seat i"))) == (3, 4)
}

test "each cell says where its knowledge comes from" {
  tab = open_tab("/")
  tips = [(1, 3), (1, 4), (1, 6), (2, 2)].map(((row, column)) => {
    tab.attribute(css("tr:nth-child({row}) td:nth-child({column}) .verdict"), "data-tip") else ""
  })

  expect tips == [
    "Finds out in “The kitchen”",
    "Has known from the start",
    "Never finds out",
    "Found out in “The clinic”",
  ]
}

test "those who are waiting for a scene's first moment don't yet know its fact" {
  tab = open_tab("/")
  for (time, dots) in [(249, 1), (250, 2)] {
    scrub_to(tab, time)
    expect tab.texts(css(".figure-name")) == ["June", "Walter"]
    expect tab.count(css(".figure:first-child i")) == dots
  }
}

test "the keyboard can find out where each cell's knowledge comes from" {
  tab = open_tab("/")
  tab.press_in(role(:button, "June is Nora’s mother"), "enter")
  var tips = List<Text>()
  for _ in 0..5 {
    tab.press("tab")
    wait(1s)
    tips.extend(tab.texts(css("[role=tooltip]")))
  }

  (learns, knew) = ("Finds out in “The kitchen”", "Has known from the start")
  expect tips == [learns, learns, knew, knew, "Never finds out"]
}
