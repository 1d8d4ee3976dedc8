// Why an edit can be refused, and what the editor is then told.

pub table Refusal | reason: Str {
  // Editing the film.
  gone            | "That's no longer in the film."
  outside_scene   | "That time is outside the scene."
  empty_half      | "Put the playhead inside the scene, so that both halves have something in them."
  loses_moments   | "The scene has a tagged moment after that. Move or delete the moment first."
  same_wording    | "There’s already a fact with that wording."
  full            | "This film's file has an id or a rank that's too large to go on from."

  // Versions.
  version_gone    | "That version has been deleted."
  only_version    | "A film’s only version can’t be deleted."
  blank_name      | "Give the version a name."
  same_name       | "There’s already a version with that name."

  // What another tab has done.
  replaced        | "Another tab has replaced the film, so what you were editing has gone."
  clash           | "Another tab has changed the same thing. Cancel, and open this again to see how."

  // Joining, which other versions can stop too, as `joins.Objections`.
  out_of_date     | "Another tab has just changed one of those scenes, so they weren’t joined."
  apart_on_screen | "Those two scenes no longer play one after the other."
  apart_in_story  | "The scene that plays next doesn’t come straight after this one in the story."
  too_long        | "The joined scene would last more than ten hours."
}
