// Two other things that a recut can get wrong: a secret that's given away, and a jump back in time
// that isn't marked.
import ./film { Film, Refusal }
import ./knowledge { knew_before, source_of }
import ./scenes { SceneId, Timing }
import ./tags { TagId }

must not panic

// The audience wasn't meant to know before `secret`, but it finds out at `leak`.
pub data Giveaway { secret: TagId, leak: TagId }

pub fn giveaway_of(film: Film, secret: TagId) -> Giveaway? {
  require film.tags.has(secret)

  spec moment = film.tags[secret]
  claim (result is not none)
    == (moment.is_secret
      and not film.scenes[moment.place.scene].is_cut
      and knew_before(film, :audience, moment.fact, moment.place))

  tag = film.tags[secret]
  if not tag.is_secret or film.scenes[tag.place.scene].is_cut { return none }
  source = source_of(film, :audience, tag.fact)
  if not source.is_before(film, :audience, tag.place) { return none }
  :moment(leak) = source else panic("the audience has no backstory")
  Giveaway { secret, leak }
}

// In screen order.
pub fn giveaways(film: Film) -> List<Giveaway> {
  found = film.tags.filter_map((id, _) => giveaway_of(film, id))
  found.sorted_by(giveaway => film.position(:screen, film.tags[giveaway.secret].place))
}

// Of the scenes that have no mark, `second` plays next after `first`, yet happens before it. The
// likelier reading is either that `first` is a flash-forward, or that `second` is a flashback.
pub data Jump { first: SceneId, second: SceneId, is_first_early: Bool }

pub fn jumps(film: Film) -> List<Jump> {
  unmarked = film.screened().filter(id => film.scenes[id].timing == :in_order)
  var found = List<Jump>()
  for i in 1..unmarked.size {
    if not runs_backward(film, unmarked, i - 1, i) { continue }

    // The first is to blame only if leaving it out would mend the order, and the second wouldn't.
    is_first_early =
      not runs_backward(film, unmarked, i - 2, i) and runs_backward(film, unmarked, i - 1, i + 1)
    found.push(Jump { first: unmarked[i - 1], second: unmarked[i], is_first_early })
  }

  found
}

// This is false if either index is off an end of the list.
fn runs_backward(film: Film, ids: [SceneId], from: Int, to: Int) -> Bool {
  require from < ids.size and to >= 0 and ids.all(id => film.scenes.has(id))

  from >= 0 and to < ids.size and film.comes_before(:story, ids[to], ids[from])
}

// The scene that's out of its time.
pub fn Jump.stray(self) -> SceneId {
  if @is_first_early { @first } else { @second }
}

pub fn Jump.timing(self) -> Timing {
  if @is_first_early { :flash_forward } else { :flashback }
}

// Changes the story, so that the stray scene happens where it plays.
pub fn retime(edit film: Film, jump: Jump) {
  // Another tab may have deleted either scene since the note was drawn.
  if not film.scenes.has(jump.first) or not film.scenes.has(jump.second) { fail Refusal.gone }
  if jump.is_first_early { return film.move_scene(:story, jump.first, jump.second) }

  story = scenes.in_order(film.scenes, :story)
  after_first = story.first_where(id => film.comes_before(:story, jump.first, id))
  film.move_scene(:story, jump.second, after_first)
}
