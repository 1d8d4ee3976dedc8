// The film that's open. It's saved in the browser at every change, and each change can be undone.
import storage
import extra/undo
import widgets/toasts
import ./rules/film { Film, Refusal }
import ./rules/reel { Reel }
import ./rules/setups
import ./rules/slips
import ./sample

pub const film_key = "film"

var history = undo.History<Film>.new(max_steps: 200)

// Earlier versions of the page saved in `:local`, where a crash can take the last minute's edits.
// Their film is only read, and stands in until this version has saved one.
live earlier = storage.slot(film_key, sample.last_harvest())

// Undo would erase what another tab has saved, so its change clears the history.
live store =
  storage.slot(film_key, @earlier.value, area: :unsent, on.outside_change: @history.clear())

pub live current = @store.value
pub live is_sample = @current == sample.last_harvest()
pub live screen_reel = Reel.of_screen(@current)
pub live story_reel = Reel.of_story(@current)
pub live cues = @screen_reel.cues(@current)
pub live missing_setups = setups.missing_setups(@current)
pub live giveaways = slips.giveaways(@current)
pub live jumps = slips.jumps(@current)
pub live can_undo = @history.can_undo()
pub live can_redo = @history.can_redo()

// Makes a change as one step of the history. If it's refused, nothing changes.
pub fn change<R: Owned>(make: pure fn(edit Film) -> R fails Refusal) -> R fails Refusal {
  before = copy @current
  outcome = @store.change(make)
  if @current != before { @history.record(before) }
  outcome
}

// The same, for a control that has nowhere of its own to explain a refusal.
pub fn apply(make: pure fn(edit Film) fails Refusal) {
  change(make) catch refusal { toasts.show(refusal.reason, kind: :warning) }
}

// Takes in a save of another tab's that this one hasn't heard of yet. Whatever swaps the whole film
// has to do this first, or it would erase that.
pub fn catch_up() {
  before = copy @current
  @store.read_again()
  if @current != before { @history.clear() }
}

pub fn step_back() {
  catch_up()
  var previous = copy @current
  if @history.undo(edit previous) { @store.set(previous) }
}

pub fn step_forward() {
  catch_up()
  var next = copy @current
  if @history.redo(edit next) { @store.set(next) }
}
