import test_tabs { BrowserTab, css, open_tab }
import ../helpers {
  bands_in, clock, drop_scene, make_director, make_version, move_scene, notes, open_version, pick,
  screen_order, scrub_to, story_order,
}

with test_tabs

test "each missing setup is listed with the cut scene that supplies it" {
  tab = open_tab("/")
  expect notes(tab) == [
    "Nora relies on “The orchard is sold”. Nora doesn’t find out until later in the scene.",
    "Theo relies on “Walter is dying”. Theo doesn’t find out until later in the scene.",
  ]
  expect tab.texts(css(".note footer")) == ["Restore “On the porch”", "Restore “Night drive”"]
  expect tab.texts(css(".notes .badge")) == ["2"] and tab.count(css(".marker.flagged")) == 2
  tab.click("17:10 Survey stakes")
  expect clock(tab) == "17:10 / 31:30"
}

test "restoring both scenes clears the notes, and ends Nora's suspense sooner" {
  tab = open_tab("/")
  tab.click("Restore “On the porch”")
  expect notes(tab).size == 1 and screen_order(tab)[4] == "On the porch"
  expect bands_in(tab, "Nora", "suspense")[2]
    == "6:20–12:30 The audience is ahead of Nora: The orchard is sold"
  tab.click("Restore “Night drive”")
  expect notes(tab) == [] and tab.is_visible(css(".all-clear"))
  expect tab.count(css(".marker.flagged")) == 0
}

test "a flashback that plays too early gives the secret away" {
  tab = open_tab("/")
  move_scene(tab, "Winter, 1994", "screen", -1)
  expect notes(tab)[0]
    == "The audience learns “June is Nora’s mother” before the reveal in “The kitchen” at 25:00."
  expect tab.texts(css(".note .link"))[0] == "20:50 Winter, 1994"
  expect tab.count(css(".marker.flagged[aria-label^='20:50']")) == 1
}

test "a setup that plays too late fails the audience, unless that's meant as a mystery" {
  tab = open_tab("/")
  move_scene(tab, "The clinic", "screen", 2)
  expect notes(tab)[0]
    == "June relies on “Walter is dying”. The audience doesn’t find out until “The clinic”."
  tab.click("It’s meant to be a mystery")
  expect not notes(tab)[0].starts_with("June")
}

test "a cut scene is brought forward to supply the audience" {
  tab = open_tab("/")
  move_scene(tab, "The clinic", "screen", 2)
  tab.click("Restore “Night drive” ahead of it")
  expect screen_order(tab)[2..4] == ["Night drive", "Sunday dinner"]
}

test "a jump in time is mended by a mark, or by moving the scene in the story too" {
  tab = open_tab("/")
  move_scene(tab, "The clinic", "screen", 2)
  jump = "“The clinic” plays after “Sunday dinner”, but happens before it."
  expect notes(tab).last() == jump
  tab.click("Mark as flashback")
  expect not notes(tab).has(jump) and tab.count(css(".screen-track .flashback")) == 3

  tab.click("Undo")
  tab.click("Move it in the story too")
  expect not notes(tab).has(jump) and story_order(tab)[4..6] == ["Sunday dinner", "The clinic"]
  expect notes(tab)[0]
    == "June relies on “Walter is dying”. June doesn’t find out until “The clinic”."
  expect tab.is_visible("No cut scene could supply it.")
}

test "a setup has to come before the moment that needs it, and not with it" {
  tab = open_tab("/")
  tab.click("17:10 Survey stakes")
  tab.click("Edit Theo tells Nora, June and Walter: The orchard is sold")
  tab.type("Time into the scene", "0:40")
  tab.click("Save")
  expect notes(tab)[0]
    == "Nora relies on “The orchard is sold”. Nora only finds out in the same second."
}

test "a note offers each of its suppliers, and a flashback comes back as one" {
  tab = open_tab("/")

  // All three scenes that have the letters are dropped, and then Walter relies on them.
  scrub_to(tab, 700)
  tab.click("Drop")
  for scene in ["The attic", "The kitchen"] {
    tab.click(css(".story-track .clip", showing: scene))
    tab.click("Drop")
  }

  tab.click(css(".screen-track .clip", showing: "Survey stakes"))
  tab.click("Tag a moment")
  tab.type("Fact", "Walter hid the letters")
  tab.click("Relied on")
  tab.type("By", "Walter")
  tab.click("Save")
  expect notes(tab)[1..3] == [
    "Walter relies on “Walter hid the letters”. Walter never finds out.",
    "Walter relies on “Walter hid the letters”. The audience never finds out.",
  ]
  expect tab.texts(css(".note:nth-child(2) footer button")) == ["Restore “The mailbox”"]
  expect tab.texts(css(".note:nth-child(3) footer button")) == [
    "Restore “The mailbox”",
    "Restore “The attic”",
    "Restore “The kitchen” ahead of it",
    "It’s meant to be a mystery",
  ]

  // Each button restores its own scene.
  tab.click("Restore “The attic”")
  expect screen_order(tab)[3..7] == ["Sunday dinner", "The attic", "Survey stakes", "Winter, 1994"]
  tab.click("Restore “The mailbox”")
  expect tab.texts(css(".screen-track .flashback .clip-title")) == ["The mailbox", "Winter, 1994"]
  expect not notes(tab).any(note => note.starts_with("Walter"))
}

test "with two notes of each kind, all six are listed and counted" {
  tab = open_tab("/")
  scrub_to(tab, 700)
  tab.click("In order")
  move_scene(tab, "Winter, 1994", "screen", -8)
  move_scene(tab, "Last harvest", "screen", -1)
  expect notes(tab) == [
    "The audience learns “June is Nora’s mother” before the mystery in “Nora comes home” at 4:20.",
    "The audience learns “June is Nora’s mother” before the reveal in “The kitchen” at 25:00.",
    "Nora relies on “The orchard is sold”. Nora doesn’t find out until later in the scene.",
    "Theo relies on “Walter is dying”. Theo doesn’t find out until later in the scene.",
    "“The mailbox” plays after “Sunday dinner”, but happens before it.",
    "“The ward” plays after “Last harvest”, but happens before it.",
  ]
  expect tab.texts(css(".notes .badge")) == ["6"]
}

// Each jump's note, from its link to its first button.
fn jump_notes(tab: BrowserTab) -> List<Text> {
  tab.texts(css(".note")).filter_map(note => {
    rest = try note.strip_prefix("Unmarked jump in time ")
    "{rest.strip_suffix(" Move it in the story too") else panic("a button is missing")}"
  })
}

fn open_on_the_ending() -> BrowserTab {
  tab = open_tab("/")
  for scene in ["The ward", "Last harvest"] { move_scene(tab, scene, "screen", -9) }
  expect screen_order(tab)[..3] == ["The ward", "Last harvest", "Nora comes home"]
  tab
}

test "two late scenes that open the film are blamed as flash-forwards" {
  tab = open_on_the_ending()
  expect jump_notes(tab) == [
    "3:00 Last harvest “Nora comes home” plays after “Last harvest”, but happens before it. Mark as flash-forward",
  ]
  tab.click(css(".note:last-child .link"))
  expect tab.texts(css(".scene-panel h2")) == ["Last harvest"]
  tab.click("Mark as flash-forward")
  expect jump_notes(tab) == [
    "0:00 The ward “Nora comes home” plays after “The ward”, but happens before it. Mark as flash-forward",
  ]
  tab.click("Mark as flash-forward")
  expect jump_notes(tab) == []
  expect tab.texts(css(".screen-track .flash_forward .clip-title")) == ["The ward", "Last harvest"]
}

test "the focus stays on a jump's button, if mending it leaves another jump to the same scene" {
  tab = open_on_the_ending()
  tab.press_in("Mark as flash-forward", "enter")
  expect jump_notes(tab)[0].starts_with("0:00 The ward") and tab.is_focused("Mark as flash-forward")
}

test "two late scenes that open the film are the ones that move in the story" {
  tab = open_on_the_ending()
  for _ in 0..2 { tab.click("Move it in the story too") }
  expect jump_notes(tab) == []
  expect story_order(tab)[..5]
    == ["Winter, 1994", "The mailbox", "The ward", "Last harvest", "Nora comes home"]
}

test "two early scenes that close the film are blamed as flashbacks" {
  tab = open_tab("/")
  for scene in ["Nora comes home", "The clinic"] { move_scene(tab, scene, "screen", 10) }
  expect jump_notes(tab) == [
    "26:00 Nora comes home “Nora comes home” plays after “Last harvest”, but happens before it. Mark as flashback",
  ]
  tab.click("Mark as flashback")
  expect jump_notes(tab) == [
    "29:00 The clinic “The clinic” plays after “Last harvest”, but happens before it. Mark as flashback",
  ]
  tab.click("Mark as flashback")
  expect jump_notes(tab) == []
}

test "if the counts tie, the second scene is blamed as a flashback" {
  tab = open_tab("/")
  move_scene(tab, "Theo signs", "screen", -1)
  expect jump_notes(tab) == [
    "5:00 The clinic “The clinic” plays after “Theo signs”, but happens before it. Mark as flashback",
  ]
}

test "a cut scene is offered even if it spoils a reveal, which then gets its own note" {
  tab = open_tab("/")
  tab.click(css(".story-track .clip", showing: "Winter, 1994"))
  tab.click("Drop")
  scrub_to(tab, 0)
  tab.click("Edit June relies on: June is Nora’s mother")
  tab.click("It’s a mystery: the audience isn’t meant to know yet")
  tab.click("Save")
  expect not tab.is_visible("Secret given away")
  tab.click("Restore “Winter, 1994” ahead of it")
  expect tab.is_visible("Secret given away")
    and notes(tab)[0]
      == "The audience learns “June is Nora’s mother” before the reveal in “The kitchen” at 25:00."
}

// The header of each of the open version's notes, with any label.
fn headers(tab: BrowserTab) -> List<Text> { tab.texts(css(".notes > ul .note header")) }

// The whole of each note that only the other version has.
fn other_notes(tab: BrowserTab) -> List<Text> {
  expect tab.count(css(".other-notes button")) == 0
  tab.texts(css(".other-notes .note"))
}

fn note_count(tab: BrowserTab) -> Text { tab.texts(css(".notes [role=status]")).join("") }

test "a comparison labels the new notes, and lists the mended ones apart as they read there" {
  tab = open_tab("/")
  make_director(tab)
  expect tab.count(css(".note .badge")) == 0 and not tab.is_visible(css(".other-notes"))
  tab.type("Compare with", "First cut")
  expect note_count(tab) == "3"
    and headers(tab) == [
      "Secret given away New 1:20 Winter, 1994",
      "Secret given away New 1:20 Winter, 1994",
      "Missing setup 28:50 The ward",
    ]
  expect other_notes(tab) == [
    "Missing setup Mended 17:10 Survey stakes Nora relies on “The orchard is sold”. Nora doesn’t find out until later in the scene.",
  ]

  open_version(tab, "First cut")
  tab.type("Compare with", "Director")
  expect note_count(tab) == "2"
  expect headers(tab) == ["Missing setup New 17:10 Survey stakes", "Missing setup 26:50 The ward"]
  leak = "Secret given away Mended 1:20 Winter, 1994 The audience learns “June is Nora’s mother”"
  expect other_notes(tab) == [
    "{leak} before the mystery in “Nora comes home” at 4:20.",
    "{leak} before the reveal in “The kitchen” at 27:00.",
  ]

  tab.click("Undo")
  expect tab.count(css(".note .badge")) == 0 and not tab.is_visible(css(".other-notes"))
}

test "a note is gone with its scene, until a change to what's shared mends it in both" {
  tab = open_tab("/")
  make_version(tab, "Short")
  for scene in ["The clinic", "The ward"] { drop_scene(tab, scene) }
  tab.type("Compare with", "First cut")
  expect headers(tab) == [
    "Missing setup New 7:50 Sunday dinner",
    "Missing setup New 7:50 Sunday dinner",
    "Missing setup 14:40 Survey stakes",
  ]
  expect notes(tab)[..2] == [
    "June relies on “Walter is dying”. June never finds out.",
    "June relies on “Walter is dying”. The audience never finds out.",
  ]
  expect other_notes(tab) == [
    "Missing setup Gone with its scene 26:50 The ward Theo relies on “Walter is dying”. Theo doesn’t find out until later in the scene.",
  ]

  tab.click("Cast & facts")
  pick(tab, "Who always knew Walter is dying", "Theo")
  tab.click("Done")
  expect other_notes(tab) == [] and note_count(tab) == "3"
  open_version(tab, "First cut")
  expect headers(tab) == ["Missing setup 17:10 Survey stakes"]
}

test "a jump is new until it's moved in this version's story, and the other version keeps its own" {
  tab = open_tab("/")
  story = story_order(tab)
  make_version(tab, "Swap")
  tab.type("Compare with", "First cut")
  move_scene(tab, "Theo signs", "screen", -1)
  expect headers(tab)[2..] == ["Unmarked jump in time New 5:00 The clinic"]
  tab.click("Move it in the story too")
  expect tab.count(css(".note .badge")) == 0 and other_notes(tab) == []
  expect tab.is_visible("It has no note that this version doesn’t.")
  open_version(tab, "First cut")
  expect screen_order(tab)[1..3] == ["The clinic", "Theo signs"] and story_order(tab) == story
}

test "the other version's jump is mended or gone, and leaves the list with a deleted scene" {
  tab = open_tab("/")
  make_version(tab, "Swap")
  move_scene(tab, "Theo signs", "screen", -1)
  open_version(tab, "First cut")
  tab.type("Compare with", "Swap")
  jump = "5:00 The clinic “The clinic” plays after “Theo signs”, but happens before it."
  expect other_notes(tab) == ["Unmarked jump in time Mended {jump}"]
  drop_scene(tab, "Theo signs")
  expect other_notes(tab) == ["Unmarked jump in time Gone with its scene {jump}"]
  for step in ["Edit scene", "Delete scene", "Delete"] { tab.click(step) }
  expect other_notes(tab) == [] and tab.browser_messages() == []
}
