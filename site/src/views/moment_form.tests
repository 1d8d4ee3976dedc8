import test_tabs { css, open_tab, role }
import ../helpers { clock, notes, pick, who_knows }

with test_tabs

test "a telling teaches those who are there, and not those who are absent" {
  tab = open_tab("/")
  tab.click("Tag a moment")
  expect tab.value("Time into the scene") == "3:00"
  tab.type("Fact", "The orchard is sold")
  pick(tab, "Who’s there", "Nora")
  tab.click("Told")
  tab.type("By", "Theo")
  tab.click("Save")
  expect who_knows(tab)[2] == "The orchard is sold + + ! ! +"
  expect tab.texts(css(".subtitle")) == ["Theo tells Nora: The orchard is sold"]
  expect notes(tab).size == 1
}

test "a half-filled form says what it lacks, and leaves nothing behind" {
  tab = open_tab("/")
  tab.click("Tag a moment")
  tab.type("Fact", "A new fact…")
  tab.click("Relied on")
  tab.type("Time into the scene", "later")
  for (problem, field, entry) in [
    ("Say what the new fact is.", "New fact", "The well is dry"),
    ("Choose who it’s relied on by.", "By", "June"),
    ("Write the time as minutes and seconds, such as 0:45.", "Time into the scene", "4:00"),
    ("That time is outside the scene.", "Time into the scene", "3:59"),
  ] {
    tab.click("Save")
    expect tab.texts(css("dialog .alert")) == [problem] and who_knows(tab).size == 4
    tab.type(field, entry)
  }

  tab.click("Save")
  expect who_knows(tab)[4..] == ["The well is dry . . . . ."] and clock(tab) == "11:29 / 31:30"
  expect notes(tab)[..2] == [
    "June relies on “The well is dry”. June never finds out.",
    "June relies on “The well is dry”. The audience never finds out.",
  ]
  tab.click("Undo")
  expect who_knows(tab).size == 4 and tab.is_disabled("Undo")
}

test "a moment that's saved as it was is unchanged" {
  tab = open_tab("/")
  tab.click("22:30 June tells Nora: June is Nora’s mother")
  tab.click("Edit June tells Nora: June is Nora’s mother")
  expect tab.is_checked("It’s the reveal: the audience mustn’t know sooner")
  tab.click("Save")
  expect tab.count(css("dialog")) == 0 and tab.is_disabled("Undo")
}

test "taking someone out of a moment takes away what she learned there" {
  tab = open_tab("/")
  tab.click("4:10 Shown to June and Walter: Walter is dying")
  tab.click("Edit Shown to June and Walter: Walter is dying")
  tab.click(css(".chip:first-of-type .chip-remove"))
  tab.click("Save")
  expect who_knows(tab)[1] == "Walter is dying + ! ! + !"
  expect notes(tab)[0] == "June relies on “Walter is dying”. June never finds out."
}

test "a moment can be deleted, or tagged in a cut scene, where it teaches nothing" {
  tab = open_tab("/")
  tab.click("Edit June relies on: Walter is dying")
  tab.click("Delete moment")
  expect tab.count(css(".marker")) == 14

  tab.click(css(".clip", showing: "On the porch"))
  tab.click("Tag a moment")
  tab.click("Save")
  expect tab.texts(css(".moment"))[0] == "+0:00 Shown only to the audience June is Nora’s mother"
  expect tab.count(css(".marker")) == 14 and notes(tab).size == 2
}

test "a moment is saved without someone whom another tab has deleted since she was picked" {
  (first, second) = (open_tab("/"), open_tab("/"))
  first.click("Tag a moment")
  for name in ["Nora", "Theo"] { pick(first, "Who’s there", name) }
  second.click("Cast & facts")
  second.click("Delete Nora")
  second.click(role(:button, "Delete"))

  first.click("Save")
  expect first.texts(css(".subtitle")) == ["Shown to Theo: June is Nora’s mother"]
  first.reload()
  expect who_knows(first)[0] == "June is Nora’s mother + + + +"
}

test "a moment is retimed, and keeps the line that another tab gave it meanwhile" {
  (first, second) = (open_tab("/"), open_tab("/"))
  for tab in [first, second] { tab.click("Edit June relies on: Walter is dying") }
  second.type("What happens", "June hides the bottle.")
  second.click("Save")
  first.type("Time into the scene", "2:40")
  first.click("Save")
  expect clock(first) == "10:10 / 31:30"
  expect first.texts(css(".subtitle")) == ["June hides the bottle."]
}

test "a moment isn't saved without someone whose name has been typed but not picked" {
  tab = open_tab("/")
  tab.click("Tag a moment")
  tab.type("Who’s there", "Nora")
  tab.press_in("What happens", "enter")
  expect tab.texts(css("dialog .alert")) == ["Pick “Nora” from the list of people, or clear it."]
  expect tab.is_disabled("Undo")

  pick(tab, "Who’s there", "Nora")
  tab.click("Save")
  expect tab.texts(css(".subtitle")) == ["Shown to Nora: June is Nora’s mother"]
}

test "a moment's new fact can't have another's wording, and the form stays open to say so" {
  tab = open_tab("/")
  tab.click(each("Tag a moment", "Edit June relies on: Walter is dying"))
  tab.type("Fact", "A new fact…")
  tab.type("New fact", " walter is DYING ")
  tab.click("Save")
  expect tab.texts(css("dialog .alert")) == ["There’s already a fact with that wording."]
  expect tab.value("New fact") == " walter is DYING "
  expect who_knows(tab).size == 4 and tab.is_disabled("Undo")
}
