import json
import test_tabs { css, open_tab, role }
import ../helpers {
  in_each_format, notes, open_file, open_saved, pick, save_unheard, saved_film, saved_text,
  scrub_to, who_knows,
}
import ../sample

with test_tabs

test "a new character knows only what she's said to have always known" {
  tab = open_tab("/")
  tab.click("Cast & facts")
  tab.type("New character", " Ida ")
  tab.press("enter")
  pick(tab, "Who always knew Walter hid the letters", "Ida")
  tab.click("Done")
  expect tab.texts(css(".who-knows th")).last() == "Ida"
  expect who_knows(tab)[2..]
    == ["The orchard is sold + ! ! ! + !", "Walter hid the letters . . . + . +"]
}

test "a name can't be blank or someone else's" {
  tab = open_tab("/")
  tab.click("Cast & facts")
  for name in [" ", "june"] {
    tab.type("Name of Nora", name)
    tab.press("enter")
    expect tab.value("Name of Nora") == "Nora"
  }

  expect tab.is_visible("There’s already a character called june.")
  tab.type("Name of Nora", "Norah")
  tab.click("Done")
  expect notes(tab)[0].starts_with("Norah relies on")
}

test "deleting a fact asks first, and takes its moments and its notes with it" {
  tab = open_tab("/")
  tab.type("Fact to follow", "The orchard is sold")
  tab.click("Cast & facts")
  tab.click("Delete The orchard is sold")
  expect tab.is_visible("5 tagged moments will be deleted too.")
  tab.click("Cancel")
  expect who_knows(tab).size == 4

  tab.click("Delete The orchard is sold")
  tab.click(role(:button, "Delete"))
  tab.click("Done")
  expect who_knows(tab).size == 3 and notes(tab).size == 1 and tab.count(css(".marker")) == 11
  expect tab.value("Fact to follow") == "" and tab.count(css(".stripe.followed")) == 0
}

test "deleting a character can be undone" {
  tab = open_tab("/")
  before = who_knows(tab)
  tab.click("Cast & facts")
  tab.click("Delete Nora")
  expect tab.is_visible("3 tagged moments will be deleted too.")
  tab.click(role(:button, "Delete"))
  tab.click("Done")
  expect who_knows(tab)[1] == "Walter is dying + + + !" and tab.count(css(".lane")) == 3
  tab.click("Undo")
  expect who_knows(tab) == before
}

test "the title and the facts can be reworded but not left blank, and a fact can be added" {
  tab = open_tab("/")
  tab.click("Cast & facts")
  for (field, entry) in [
    ("Film title", " Windfall "),
    ("Film title", " "),
    ("Wording of June is Nora’s mother", " Nora is June’s child "),
    ("Wording of Nora is June’s child", " "),
    ("New fact", " The well is dry "),
  ] {
    tab.type(field, entry)
    tab.press("enter")
  }

  tab.click("Done")
  expect tab.texts(css(".film-title")) == ["Windfall"]
  expect who_knows(tab)[0] == "Nora is June’s child . . + + ."
  expect who_knows(tab)[4..] == ["The well is dry . . . . ."]
}

test "a new name is kept when Escape closes the sheet" {
  tab = open_tab("/")
  tab.click("Cast & facts")
  tab.type("Name of Nora", "Norah")
  tab.press("escape")
  expect tab.texts(css(".who-knows th"))[2] == "Norah"
}

test "a new fact is kept when Done closes the sheet" {
  tab = open_tab("/")
  tab.click("Cast & facts")
  tab.type("New fact", "The well is dry")
  tab.click("Done")
  expect who_knows(tab)[4..] == ["The well is dry . . . . ."]
}

test "however the sheet is closed, what's typed in any of its fields is saved once" {
  tab = open_tab("/")
  tab.click("Cast & facts")
  field =
    each("Film title", "Name of Nora", "New character", "Wording of Walter is dying", "New fact")
  tab.type(field, "Quince")
  match each("Done", "Escape", "outside") {
    "Done" => tab.click("Done")
    "Escape" => tab.press("escape")
    else => {
      tab.point_at(css("dialog"), -100.0, 100.0)
      tab.pointer_down()
      tab.pointer_up()
    }
  }

  expect tab.count(css("dialog")) == 0 and tab.is_enabled("Undo")
  expect json.encode(saved_film(tab)).split_text("Quince").list().size == 2
}

const twin_refusal = "There’s already a fact with that wording."

test "a fact with another's wording isn't added, by the button or by closing the sheet" {
  tab = open_tab("/")
  tab.click("Cast & facts")
  tab.type("New fact", " walter is DYING ")
  way = each("Add fact", "Done", "Escape")
  if way == "Escape" { tab.press("escape") } else { tab.click(way) }
  expect tab.is_visible(twin_refusal)
  if way == "Add fact" { tab.click("Done") }
  expect who_knows(tab).size == 4 and tab.is_disabled("Undo")
}

test "the message that refuses a twin fact leaves the New fact field clear" {
  tab = open_tab("/")
  tab.resize(1440, 900)
  tab.click("Cast & facts")
  tab.type("New fact", "Walter is dying")
  tab.press("enter")
  message = tab.bounding_box(css(".toast", showing: twin_refusal))
  for control in ["New fact", "Add fact"] { expect not message.overlaps(tab.bounding_box(control)) }
  expect message.x >= 0.0 and message.y + message.height <= 900.0
}

test "a fact isn't reworded to another's wording, by Enter or by closing the sheet" {
  tab = open_tab("/")
  before = who_knows(tab)
  tab.click("Cast & facts")
  tab.type("Wording of The orchard is sold", "Walter is dying")
  way = each("enter", "escape")
  tab.press(way)
  expect tab.is_visible(twin_refusal)
  if way == "escape" { tab.click("Cast & facts") }
  expect tab.value("Wording of The orchard is sold") == "The orchard is sold"
  tab.click("Done")
  expect who_knows(tab) == before and tab.is_disabled("Undo")
}

test "a fact may be reworded in its case alone" {
  tab = open_tab("/")
  tab.click("Cast & facts")
  tab.type("Wording of Walter is dying", "Walter is DYING")
  tab.click("Done")
  expect saved_film(tab).facts.values()[1].text == "Walter is DYING"
  expect not tab.is_visible(twin_refusal)
}

test "a wording is refused if another tab has just taken it, even unheard" {
  tab = open_tab("/")
  tab.click("Cast & facts")
  tab.type("New fact", "The well is dry")
  theirs = in_each_format(sample.last_harvest()).replace("The orchard is sold", "The well is dry")
  save_unheard(tab, theirs)
  tab.click("Add fact")
  expect tab.is_visible(twin_refusal) and saved_text(tab) == theirs
}

test "a file or a saved film with twins opens as it is, and either can be changed or deleted" {
  text = json.encode(sample.last_harvest()).replace("The orchard is sold", "Walter is dying")
  is_file = each(true, false)
  tab = if is_file { open_tab("/") } else { open_saved(:unsent, text) }
  if is_file { open_file(tab, text) }

  theos = "Theo relies on “Walter is dying”. Theo doesn’t find out until later in the scene."
  expect json.encode(saved_film(tab)) == text and who_knows(tab).size == 4
  expect notes(tab) == [theos.replace("Theo", "Nora"), theos]

  tab.click("Cast & facts")
  tab.type(css(".fact-entry:nth-child(3) [role=combobox]"), "Nora")
  tab.click(role(:option, "Nora"))
  tab.press("tab")
  expect notes(tab) == [theos] and not tab.is_visible(twin_refusal)

  tab.click(css(".fact-entry:nth-child(2) .entry button"))
  tab.click(role(:button, "Delete"))
  tab.click("Done")
  scrub_to(tab, 630)
  expect who_knows(tab)[1..] == ["Walter is dying + + ! ! +", "Walter hid the letters . . . + ."]
}
