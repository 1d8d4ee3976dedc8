// What differs between two versions of a film: the scenes that play, and the continuity notes.
import ./film { Film }
import ./scenes { SceneId, are_in_order }
import ./setups { Need, is_missing, missing_setups }
import ./slips { Giveaway, Jump, giveaways, is_given_away, is_jump, jumps }
import ./tags { TagId }

must not panic

fn plays(film: Film, id: SceneId) -> Bool {
  claim result == (film.scenes.has(id) and not film.scenes[id].is_cut)

  film.scenes.get(id)?.is_cut == false
}

// The scenes that play in one version and not in the other.
pub fn playing_only_in(film: Film, other: Film) -> List<SceneId> {
  claim every id: SceneId { result.has(id) == (plays(film, id) and not plays(other, id)) }
  claim are_in_order(film.scenes, :screen, result)

  film.screened().filter(id => not plays(other, id))
}

pub type Note = giveaway(Giveaway) | setup(Need) | jump(Jump)

// Two notes are the same if they have one subject, whichever moment leaks or scene is blamed.
pub type Subject = secret(TagId) | setup(Need) | jump(first: SceneId, second: SceneId)

pub fn Note.subject(self) -> Subject {
  match self {
    :giveaway(giveaway) => :secret(giveaway.secret)
    :setup(need) => :setup(need)
    :jump(jump) => :jump(jump.first, jump.second)
  }
}

spec fn has_note(film: Film, subject: Subject) -> Bool {
  match subject {
    :secret(id) => is_given_away(film, id)
    :setup(need) => is_missing(film, need)
    :jump(first, second) => is_jump(film, first, second)
  }
}

spec fn lists(notes: [Note], subject: Subject) -> Bool {
  any note in notes { note.subject() == subject }
}

// They're in the order in which the page lists them.
fn notes_of(film: Film) -> List<Note> {
  claim every subject: Subject { lists(result, subject) == has_note(film, subject) }

  secrets = giveaways(film).map(giveaway => Note.giveaway(giveaway))
  needs = missing_setups(film).map(need => Note.setup(need))
  leaps = jumps(film).map(jump => Note.jump(jump))
  prove every id: TagId {
    if is_given_away(film, id) { lists(secrets, :secret(id)) }
  }

  prove every need: Need {
    if is_missing(film, need) { lists(needs, :setup(need)) }
  }

  prove every first: SceneId {
    every second: SceneId {
      if is_jump(film, first, second) { lists(leaps, :jump(first, second)) }
    }
  }

  secrets + needs + leaps
}

// Whether the scene of a note's moment, or either scene of its jump, is cut in this version.
pub fn has_lost_scene(film: Film, subject: Subject) -> Bool {
  match subject {
    :secret(id) | :setup(Need { tag: id, .. }) =>
      film.tags.get(id) is some(tag) and not plays(film, tag.place.scene)
    :jump(first, second) => not plays(film, first) or not plays(film, second)
  }
}

// The notes that only the open version has, and those that only the other has, as they are there.
pub data Changes { new: List<Note>, mended: List<Note>, gone: List<Note> }

pub fn changes(open: Film, other: Film) -> Changes {
  claim every subject: Subject {
    lists(result.new, subject) == (has_note(open, subject) and not has_note(other, subject))
  }

  claim every subject: Subject {
    is_only_there = has_note(other, subject) and not has_note(open, subject)
    lists(result.gone, subject) == (is_only_there and has_lost_scene(open, subject))
      and lists(result.mended, subject) == (is_only_there and not has_lost_scene(open, subject))
  }

  // Dropping the scene that has a problem never passes for mending it.
  claim every note in result.mended {
    match note {
      :giveaway(Giveaway { secret: id, .. }) | :setup(Need { tag: id, .. }) => if open.tags.get(id)
          is some(tag) {
        not open.scenes[tag.place.scene].is_cut
      }
      :jump(jump) => plays(open, jump.first) and plays(open, jump.second)
    }
  }

  (here, there) = (notes_of(open), notes_of(other))
  only_there = without(there, here)
  Changes {
    new: without(here, there),
    mended: only_there.filter(note => not has_lost_scene(open, note.subject())),
    gone: only_there.filter(note => has_lost_scene(open, note.subject())),
  }
}

fn without(notes: [Note], others: [Note]) -> List<Note> {
  claim every subject: Subject {
    lists(result, subject) == (lists(notes, subject) and not lists(others, subject))
  }

  subjects = Set.of(others.map(note => note.subject()))
  notes.filter(note => not subjects.has(note.subject()))
}

// The notes that are new in one version are just those that are mended or gone the other way, and
// none is both of those.
pub proof fn comparing_is_symmetric(a: Film, b: Film, subject: Subject) {
  claim if changes(a, b) returns forward and changes(b, a) returns back {
    lists(forward.new, subject) == (lists(back.mended, subject) or lists(back.gone, subject))
      and not (lists(back.mended, subject) and lists(back.gone, subject))
  }
}
