// The film that's open, and the version of it that this tab shows. The film is saved in the browser
// at every change, and each change can be undone.
import storage
import extra/undo
import widgets/toasts
import ./rules/film { Film, Refusal }
import ./rules/production { Production }
import ./rules/reel { Reel }
import ./rules/setups
import ./rules/slips
import ./sample

pub const film_key = "film"

var history = undo.History<Production>.new(max_steps: 200)

// Earlier versions of the page saved in `:local`, where a crash can take the last minute's edits.
// Their film is only read, and stands in until this version has saved one.
live earlier = storage.slot(film_key, Production(sample.last_harvest()))

// Undo would erase what another tab has saved, so its change clears the history.
live store =
  storage.slot(film_key, @earlier.value, area: :unsent, on.outside_change: @history.clear())

pub live whole = @store.value
pub live open_id = @whole.first()
pub live current = @whole.film_of(@open_id)
pub live is_sample = @whole == Production(sample.last_harvest())
pub live screen_reel = Reel.of_screen(@current)
pub live story_reel = Reel.of_story(@current)
pub live cues = @screen_reel.cues(@current)
pub live missing_setups = setups.missing_setups(@current)
pub live giveaways = slips.giveaways(@current)
pub live jumps = slips.jumps(@current)
pub live can_undo = @history.can_undo()
pub live can_redo = @history.can_redo()

// Makes a change as one step of the history. If it's refused, nothing changes.
pub fn change_whole<R: Owned>(make: pure fn(edit Production) -> R fails Refusal) -> R
    fails Refusal {
  catch_up()
  before = copy @whole
  outcome = @store.change(make)
  if @whole != before { @history.record(before) }
  outcome
}

// Changes what the versions share, which comes to the same in whichever of them it's done.
pub fn change<R: Owned>(make: pure fn(edit Film) -> R fails Refusal) -> R fails Refusal {
  change_whole(all => {
    var made = all.film_of(all.first())
    outcome = make(edit made)
    all.revise(all.first(), made)
    outcome
  })
}

// The same, for a control that has nowhere of its own to explain a refusal.
pub fn apply(make: pure fn(edit Film) fails Refusal) {
  change(make) catch refusal { toasts.show(refusal.reason, kind: :warning) }
}

// Moves, drops, restores or marks scenes in the version that this tab shows, and in no other, even
// if another tab has just deleted it.
pub fn recut(make: pure fn(edit Film) fails Refusal) {
  shown = @open_id
  change_whole(all => {
    all.check_version(shown)
    var made = all.film_of(shown)
    make(edit made)
    all.recut(shown, made)
  }) catch refusal {
    toasts.show(refusal.reason, kind: :warning)
  }
}

pub fn replace_film(next: Production) {
  change_whole(all => all = copy next) catch refusal { toasts.show(refusal.reason, kind: :warning) }
}

// Takes in a save of another tab's that this one hasn't heard of yet. Whatever swaps the whole
// film, or keeps it for Undo to swap back, has to do this first, or it would erase that.
pub fn catch_up() {
  before = copy @whole
  @store.read_again()
  if @whole != before { @history.clear() }
}

pub fn step_back() {
  catch_up()
  var previous = copy @whole
  if @history.undo(edit previous) { @store.set(previous) }
}

pub fn step_forward() {
  catch_up()
  var next = copy @whole
  if @history.redo(edit next) { @store.set(next) }
}
