// Join, in one tab. What another tab can do to a join is in project.tests.
import test_tabs { BrowserTab, css, open_tab, role }
import ./helpers {
  add_scene, all_suspense, choose, clock, drop_scene, make_version, move_scene, notes, open_scene,
  open_version, sample_screen_order, saved_film, saved_whole, screen_order, scrub_to, story_order,
}
import ./sample

with test_tabs

// The open scene's title, when it plays, and how far into it each moment is.
fn panel(tab: BrowserTab) -> Text {
  moments = tab.texts(css(".moment")).map(row => "{row.cut(' ').0}")
  (tab.texts(css(".scene-panel hgroup > *")) + moments).join(" | ")
}

fn join(tab: BrowserTab, title: Str) {
  open_scene(tab, title)
  tab.click("Join")
}

test "a join leaves the markers, the clock, the bands and the notes, and is one step for Undo" {
  set_time_limit(120s)
  tab = open_tab("/")
  (bands, listed) = (all_suspense(tab), notes(tab))
  scrub_to(tab, 240)
  tab.click("Join")
  expect screen_order(tab) == sample_screen_order.filter(title => title != "Theo signs")
  expect not story_order(tab).has("Theo signs") and clock(tab) == "4:00 / 31:30"
  expect panel(tab) == "The clinic | Plays 3:00–7:30 | +1:10 | +3:20"
  expect tab.is_visible("4:10 Shown to June and Walter: Walter is dying")
  expect tab.is_visible("6:20 Shown to Theo: The orchard is sold")
  expect all_suspense(tab) == bands and notes(tab) == listed and tab.count(css(".marker")) == 15

  joined = saved_film(tab)
  tab.click("Undo")
  expect saved_film(tab) == sample.last_harvest() and tab.is_disabled("Undo")
  tab.click("Redo")
  expect saved_film(tab) == joined and clock(tab) == "4:00 / 31:30"
}

test "the halves of a split that was exactly on a moment join into the scene that it was" {
  tab = open_tab("/")
  scrub_to(tab, 1230)
  tab.click("Split")
  scrub_to(tab, 1200)
  tab.click("Join")
  expect screen_order(tab) == sample_screen_order
  expect panel(tab) == "The kitchen | Plays 19:30–23:30 | +1:00 | +3:00"
  expect tab.texts(css(".moment:last-child .badge")) == ["Reveal"]
  expect saved_film(tab).tags == sample.last_harvest().tags
}

test "Join is disabled for the last scene, for a cut one, and in a film with none" {
  tab = open_tab("/")
  join(tab, "The ward")
  expect panel(tab) == "The ward | Plays 26:00–31:30 | +0:50 | +2:00 | +4:30"
  expect tab.is_disabled("Join")
  tab.press("ctrl+z")
  expect not tab.is_disabled("Join")
  open_scene(tab, "On the porch")
  expect tab.is_disabled("Join")
  choose(tab, "Start a new film")
  tab.click("Done")
  expect tab.is_disabled("Join")
}

test "a join is refused unless the next scene on screen is next in the story too" {
  tab = open_tab("/")
  join(tab, each("Sunday dinner", "The attic"))
  expect tab.is_visible(
    "The scene that plays next doesn’t come straight after this one in the story."
  )
  expect screen_order(tab) == sample_screen_order and tab.is_disabled("Undo")
}

test "a cut scene that lay between the two on screen comes back after the joined one" {
  tab = open_tab("/")
  move_scene(tab, "Night drive", "story", -1)
  join(tab, "The attic")
  expect panel(tab) == "The attic | Plays 13:30–19:30 | +2:00 | +3:40 | +5:00"
  expect tab.texts(css(".note .link"))[0] == "17:10 The attic"
  open_scene(tab, "Night drive")
  tab.click("Restore")
  expect panel(tab) == "Night drive | Plays 19:30–21:30 | +0:40"
}

test "the joined scene has the first one's mark" {
  tab = open_tab("/")
  open_scene(tab, "Theo signs")
  tab.click(role(:button, "Flashback"))
  join(tab, "The clinic")
  expect tab.texts(css(".scene-panel [aria-pressed=true]")) == ["In order"]
  tab.click("Undo")
  join(tab, "Theo signs")
  expect tab.texts(css(".scene-panel [aria-pressed=true]")) == ["Flashback"]
  expect panel(tab) == "Theo signs | Plays 5:30–11:30 | +0:50 | +3:00 | +4:50"
}

fn set_length(tab: BrowserTab, length: Str) {
  tab.click("Edit scene")
  tab.type("Length", length)
  tab.click("Save")
}

test "a joined scene may last ten hours, and not a second more" {
  tab = open_tab("/")
  scrub_to(tab, 240)
  set_length(tab, "9:58:01")
  before = saved_film(tab)
  tab.click("Join")
  expect tab.is_visible("The joined scene would last more than ten hours.")
  expect saved_film(tab) == before
  set_length(tab, "9:58:00")
  tab.click("Join")
  expect panel(tab) == "The clinic | Plays 3:00–10:03:00 | +1:10 | +9:58:50"
}

test "the playhead keeps its time in a join, even where a trim has pushed it back" {
  tab = open_tab("/")
  scrub_to(tab, 320)
  set_length(tab, "1:30")
  expect clock(tab) == "4:29 / 30:30"
  tab.click("Join")
  expect clock(tab) == "4:29 / 30:30"
}

test "the help explains Join" {
  tab = open_tab("/")
  tab.click("Help")
  expect tab.has_text(css("dialog"), "Join makes one scene of the open scene")
}

test "a join is refused if other versions keep the two scenes apart, and names them" {
  set_time_limit(120s)
  tab = open_tab("/")
  make_version(tab, "Short")
  scrub_to(tab, 350)
  tab.click("Drop")
  open_version(tab, "First cut")
  make_version(tab, "Swap")
  move_scene(tab, "Theo signs", "story", -1)
  open_version(tab, "First cut")
  scrub_to(tab, 240)
  before = saved_whole(tab)
  tab.click("Join")
  expect tab.has_text(css(".toasts"), "can’t be joined in “Short” and “Swap”. In every version")
  expect saved_whole(tab) == before and clock(tab) == "4:00 / 31:30"
}

fn mark(tab: BrowserTab, title: Str, timing: Str) {
  open_scene(tab, title)
  tab.click(role(:button, timing))
}

// When "The clinic" plays in a version, and how it's marked there.
fn clinic_in(tab: BrowserTab, version: Str) -> List<Text> {
  open_version(tab, version)
  open_scene(tab, "The clinic")
  tab.texts(css(".scene-panel :is(hgroup p, [aria-pressed=true])"))
}

test "a join is refused until the two scenes are marked alike in another version, cut or not" {
  set_time_limit(120s)
  are_cut = each(false, true)
  tab = open_tab("/")
  make_version(tab, "Director")
  mark(tab, "Theo signs", "Flashback")
  for title in ["The clinic", "Theo signs"] {
    if are_cut { drop_scene(tab, title) }
  }

  before = saved_whole(tab)
  expect clinic_in(tab, "First cut") == ["Plays 3:00–5:30", "In order"]
  tab.click("Join")
  expect saved_whole(tab) == before
  expect tab.is_visible("These two scenes can’t be joined, since their marks differ in “Director”.")

  open_version(tab, "Director")
  for title in ["The clinic", "Theo signs"] {
    open_scene(tab, title)
    if are_cut { tab.click("Restore") }
  }

  mark(tab, "The clinic", "Flashback")
  _ = clinic_in(tab, "First cut")
  tab.click("Join")
  expect clinic_in(tab, "First cut") == ["Plays 3:00–7:30", "In order"]
  expect clinic_in(tab, "Director") == ["Plays 3:00–7:30", "Flashback"]
}

test "a refusal names each version whose marks differ, even if another keeps the scenes apart" {
  set_time_limit(120s)
  tab = open_tab("/")
  for name in ["Plain", "Director", "Producer"] {
    make_version(tab, name)
    if name == "Director" { mark(tab, "The clinic", "Flash-forward") }
  }

  open_version(tab, "First cut")
  mark(tab, "Theo signs", "Flashback")
  for step in [css(".story-track .clip-title", text: "The clinic"), "Join"] { tab.click(step) }
  expect tab.has_text(css(".toasts"), "since their marks differ in “Director” and “Producer”.")

  open_version(tab, "Plain")
  drop_scene(tab, "Theo signs")
  _ = clinic_in(tab, "First cut")
  tab.click("Join")
  expect tab.has_text(css(".toasts"), "can’t be joined in “Plain”. In every version")
  expect tab.has_text(css(".toasts"), "Their marks also differ in “Director” and “Producer”.")
}

test "a join is refused by a new scene that's cut in another version, and names that version" {
  tab = open_tab("/")
  make_version(tab, "Director")
  add_scene(tab, "Epilogue")
  open_scene(tab, "Last harvest")
  tab.click("Join")
  expect tab.has_text(css(".toasts"), "can’t be joined in “First cut”.")
  expect screen_order(tab).last() == "Epilogue"
}

test "in the open version the marks may differ, and the first scene's wins" {
  set_time_limit(120s)
  tab = open_tab("/")
  make_version(tab, "Director")
  mark(tab, "Theo signs", "Flashback")
  open_scene(tab, "The clinic")
  tab.click("Join")
  for version in ["First cut", "Director"] {
    expect clinic_in(tab, version) == ["Plays 3:00–7:30", "In order"]
  }
}

test "a refusal gives both of a version's reasons, unless the joined scene would be too long" {
  set_time_limit(120s)
  tab = open_tab("/")
  make_version(tab, "Director")
  mark(tab, "Theo signs", "Flashback")
  tab.click("Drop")
  open_version(tab, "First cut")
  scrub_to(tab, 240)
  tab.click("Join")
  both = "These two scenes can’t be joined in “Director”. In every version, they have to happen in a row, and play in a row or both be cut. Their marks also differ in “Director”."
  expect tab.is_visible(both)

  set_length(tab, "10:00:00")
  tab.click("Join")
  expect tab.is_visible("The joined scene would last more than ten hours.")
  expect tab.count(css(".toasts .toast")) == 2
}
