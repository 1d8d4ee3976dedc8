// The continuity notes of a version, as one list.
import ./film { Film }
import ./scenes { SceneId }
import ./setups { Need, is_missing, missing_setups }
import ./slips { Giveaway, Jump, giveaways, is_given_away, is_jump, jumps }
import ./tags { TagId }

must not panic

pub type Note = giveaway(Giveaway) | setup(Need) | jump(Jump)

// Two notes are the same if they have one subject, whichever moment leaks or scene is blamed.
pub type Subject = secret(TagId) | setup(Need) | jump(first: SceneId, second: SceneId)

pub fn Note.subject(self) -> Subject {
  match self {
    :giveaway(giveaway) => :secret(giveaway.secret)
    :setup(need) => :setup(need)
    :jump(jump) => :jump(jump.first, jump.second)
  }
}

pub spec fn has_note(film: Film, subject: Subject) -> Bool {
  match subject {
    :secret(id) => is_given_away(film, id)
    :setup(need) => is_missing(film, need)
    :jump(first, second) => is_jump(film, first, second)
  }
}

pub spec fn lists(notes: [Note], subject: Subject) -> Bool {
  any note in notes { note.subject() == subject }
}

// The secrets that are given away, then the missing setups, and then the jumps.
pub fn notes_of(film: Film) -> List<Note> {
  claim every subject: Subject { lists(result, subject) == has_note(film, subject) }
  claim result
    == giveaways(film).map(giveaway => Note.giveaway(giveaway))
      + missing_setups(film).map(need => Note.setup(need))
      + jumps(film).map(jump => Note.jump(jump))

  secrets = giveaways(film).map(giveaway => Note.giveaway(giveaway))
  needs = missing_setups(film).map(need => Note.setup(need))
  leaps = jumps(film).map(jump => Note.jump(jump))
  prove every id: TagId {
    if is_given_away(film, id) { lists(secrets, :secret(id)) }
  }

  prove every need: Need {
    if is_missing(film, need) { lists(needs, :setup(need)) }
  }

  prove every first: SceneId {
    every second: SceneId {
      if is_jump(film, first, second) { lists(leaps, :jump(first, second)) }
    }
  }

  secrets + needs + leaps
}
