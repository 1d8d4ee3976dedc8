// The film that's open, and the version of it that this tab shows. The film is saved in the browser
// at every change, and each change can be undone.
import storage
import extra/undo
import widgets/toasts
import ./rules/film { Film }
import ./rules/notes { notes_of }
import ./rules/production { FilmId, Production, VersionId }
import ./rules/reel { Reel }
import ./rules/refusals { Refusal }
import ./sample

pub const film_key = "film"
const last_opened_key = "last_opened"

// The versions that were open at either end of the time that the film spent in one state: just
// after the step that led to it, and just before the step that left it.
data Stay { arrived_in: VersionId? = none, left_from: VersionId? = none }

var history = undo.History<(Production, Stay)>.new(max_steps: 200)
var stay = Stay {}

// What's saved is read only as the page loads, so that each tab goes on with its own version.
var chosen = Storage.get(:unsent, last_opened_key)?.to_int().map(number => VersionId(number))

// Earlier releases of the page saved in `:local`, where a crash can take the last minute's edits.
// Their film is only read, and stands in until this release has saved one.
live earlier = storage.slot(film_key, Production(sample.last_harvest()))

// Undo would erase what another tab has saved, so its change clears the history.
live store =
  storage.slot(film_key, @earlier.value, area: :unsent, on.outside_change: @history.clear())

pub live whole = @store.value
pub live film_id = @whole.id()
pub live open_id = if @chosen is some(id) and @whole.versions.has(id) { id } else { @whole.first() }
pub live open_name = @whole.versions[@open_id].name
pub live current = @whole.film_of(@open_id)
pub live is_sample = @whole.has_same_work(Production(sample.last_harvest()))
pub live screen_reel = Reel.of_screen(@current)
pub live story_reel = Reel.of_story(@current)
pub live cues = @screen_reel.cues(@current)
pub live notes = notes_of(@current)
pub live can_undo = @history.can_undo()
pub live can_redo = @history.can_redo()

// Once a deleted version has given way to the first, another tab's Undo doesn't open it again.
task keep_open_version {
  restart on @open_id

  @chosen = @open_id
}

pub fn switch_to(id: VersionId) {
  @chosen = id
  _ = Storage.set(:unsent, last_opened_key, "{Int(id)}")
}

// A change only reaches the film that this tab shows. But another tab may replace that while a form
// or a question is open, so those first check that it's still the one that they were `begun_in`.
pub fn check_film(begun_in: FilmId) {
  // An Undo that this tab hasn't heard of may have brought it back.
  if @film_id != begun_in { catch_up() }
  if @film_id != begun_in { fail Refusal.replaced }
}

// Makes any change to the film and its versions, as one step of the history. If it's refused,
// nothing changes.
pub fn change_whole<R: Owned, E>(
  make: pure fn(edit Production) -> R fails Refusal | E,
  then_open: VersionId? = none,
) -> R fails Refusal | E {
  shown = @film_id
  catch_up()
  (before, left_from) = (copy @whole, @open_id)
  outcome = @store.change(all => {
    if all.id() != shown { fail Refusal.replaced }
    make(edit all)
  })

  if then_open is not none or @open_id != left_from { switch_to(then_open else @open_id) }
  if @whole != before {
    @history.record((before, Stay { ..@stay, left_from }))
    @stay = Stay { arrived_in: @open_id }
  }

  outcome
}

// Changes what the versions share, which comes to the same in whichever of them it's done.
pub fn change_shared<R: Owned>(make: pure fn(edit Film) -> R fails Refusal) -> R fails Refusal {
  change_whole(all => {
    var made = all.film_of(all.first())
    outcome = make(edit made)
    all.revise(all.first(), made)
    outcome
  })
}

// The same, for a control that has nowhere of its own to explain a refusal.
pub fn change_shared_or_warn(make: pure fn(edit Film) fails Refusal) {
  change_shared(make) catch refusal { warn(refusal.reason) }
}

// Moves, drops, restores or marks scenes in the version that this tab shows, and in no other, even
// if another tab has just deleted it.
pub fn recut_or_warn(make: pure fn(edit Film) fails Refusal) {
  shown = @open_id
  change_whole(all => {
    all.check_version(shown)
    var made = all.film_of(shown)
    make(edit made)
    all.recut(shown, made)
  }) catch refusal {
    warn(refusal.reason)
  }
}

// Says why something wasn't done.
pub fn warn(reason: Text) { toasts.show(reason, kind: :warning) }

// Copies the open version, and opens the copy.
pub fn add_version(name: Text) {
  (id, from) = (VersionId(Random.below(Int.max_value())), @open_id)
  change_whole(all => all.add_version(id, name, from), then_open: id)
}

// The film gets a new id, unless it's the very one that's open, which isn't a step to undo.
pub fn replace_film(opened: Production) {
  catch_up()
  var next = opened.with_id(@whole.given_id)
  if next != @whole { next = opened.with_id(FilmId(Random.below(Int.max_value()))) }
  change_whole(all => all = copy next, then_open: next.first()) catch refusal {
    warn(refusal.reason)
  }
}

// Takes in a save of another tab's that this one hasn't heard of yet. Whatever swaps the whole
// film, or keeps it for Undo to swap back, has to do this first, or it would erase that.
pub fn catch_up() {
  before = copy @whole
  @store.read_again()
  if @whole != before { @history.clear() }
}

pub fn step_back() {
  catch_up()
  var previous = (copy @whole, copy @stay)
  if @history.undo(edit previous) { return_to(previous, previous.1.left_from) }
}

pub fn step_forward() {
  catch_up()
  var next = (copy @whole, copy @stay)
  if @history.redo(edit next) { return_to(next, next.1.arrived_in) }
}

fn return_to(state: (Production, Stay), version: VersionId?) {
  var next = copy @whole
  next.return_to(state.0)
  @store.set(next)
  @stay = state.1
  switch_to(version else panic("a step has a version at each end"))
}
