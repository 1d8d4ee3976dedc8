// What differs between two versions of a film: the scenes that play, and the continuity notes.
import ./film { Film }
import ./notes { Note, Subject, has_note, lists, notes_of }
import ./scenes { SceneId, are_in_order }
import ./setups { Need }
import ./slips { Giveaway }

must not panic

fn plays(film: Film, id: SceneId) -> Bool {
  claim result == (film.scenes.has(id) and not film.scenes[id].is_cut)

  film.scenes.get(id)?.is_cut == false
}

// The scenes that play in one version and not in the other.
pub fn playing_only_in(film: Film, other: Film) -> List<SceneId> {
  claim every id: SceneId { result.has(id) == (plays(film, id) and not plays(other, id)) }
  claim are_in_order(film.scenes, :screen, result)

  film.screened().filter(id => not plays(other, id))
}

// Whether the scene of a note's moment, or either scene of its jump, is cut in this version.
pub fn has_lost_scene(film: Film, subject: Subject) -> Bool {
  match subject {
    :secret(id) | :setup(Need { tag: id, .. }) =>
      film.tags.get(id) is some(tag) and not plays(film, tag.place.scene)
    :jump(first, second) => not plays(film, first) or not plays(film, second)
  }
}

// The notes that only the open version has, and those that only the other has, as they are there.
pub data Changes { new: List<Note>, mended: List<Note>, gone: List<Note> }

pub fn changes(open: Film, other: Film) -> Changes {
  claim every subject: Subject {
    lists(result.new, subject) == (has_note(open, subject) and not has_note(other, subject))
  }

  claim every subject: Subject {
    is_only_there = has_note(other, subject) and not has_note(open, subject)
    lists(result.gone, subject) == (is_only_there and has_lost_scene(open, subject))
      and lists(result.mended, subject) == (is_only_there and not has_lost_scene(open, subject))
  }

  // Dropping the scene that has a problem never passes for mending it.
  claim every note in result.mended {
    match note {
      :giveaway(Giveaway { secret: id, .. }) | :setup(Need { tag: id, .. }) => if open.tags.get(id)
          is some(tag) {
        not open.scenes[tag.place.scene].is_cut
      }
      :jump(jump) => plays(open, jump.first) and plays(open, jump.second)
    }
  }

  (here, there) = (notes_of(open), notes_of(other))
  only_there = without(there, here)
  Changes {
    new: without(here, there),
    mended: only_there.filter(note => not has_lost_scene(open, note.subject())),
    gone: only_there.filter(note => has_lost_scene(open, note.subject())),
  }
}

fn without(notes: [Note], others: [Note]) -> List<Note> {
  claim every subject: Subject {
    lists(result, subject) == (lists(notes, subject) and not lists(others, subject))
  }

  subjects = Set.of(others.map(note => note.subject()))
  notes.filter(note => not subjects.has(note.subject()))
}

// The notes that are new in one version are just those that are mended or gone the other way, and
// none is both of those.
pub proof fn comparing_is_symmetric(a: Film, b: Film, subject: Subject) {
  claim if changes(a, b) returns forward and changes(b, a) returns back {
    lists(forward.new, subject) == (lists(back.mended, subject) or lists(back.gone, subject))
      and not (lists(back.mended, subject) and lists(back.gone, subject))
  }
}
