// The page's words for what's in a film.
import ./rules/film { Film }
import ./rules/joins { Objections }
import ./rules/knowledge { Knower, Source }
import ./rules/production { Production, VersionId }
import ./rules/tags { Place, Tag }

pub fn name_of(film: Film, knower: Knower) -> Text {
  match knower {
    :audience => "The audience"
    :character(id) => film.characters[id]
  }
}

// Such as "Ann", "Ann and Bo" or "Ann, Bo and Cy".
pub fn listed(names: [Text]) -> Text {
  if names.size < 2 { return names.join("") }
  "{names[..names.size - 1].join(", ")} and {names[names.size - 1]}"
}

pub fn names_of_versions(all: Production, ids: [VersionId]) -> Text {
  listed(ids.map(id => "“{all.versions[id].name}”"))
}

// Names every version that stops a join, for whichever reason.
pub fn objections(all: Production, found: Objections) -> Text {
  apart = names_of_versions(all, found.apart_in)
  marked = names_of_versions(all, found.marks_differ_in)
  if apart.is_empty() {
    return "These two scenes can’t be joined, since their marks differ in {marked}."
  }

  rule = "In every version, they have to happen in a row, and play in a row or both be cut."
  also = if marked.is_empty() { "" } else { " Their marks also differ in {marked}." }
  "These two scenes can’t be joined in {apart}. {rule}{also}"
}

// Such as "Theo tells Nora: The orchard is sold".
pub fn summary(film: Film, tag: Tag) -> Text { "{act_of(film, tag)}: {film.facts[tag.fact].text}" }

pub fn act_of(film: Film, tag: Tag) -> Text {
  others = film.characters.filter((id, _) => tag.present.has(id) and tag.act.actor() != id).values()
  witnesses = if others.is_empty() { "only the audience" } else { listed(others) }
  match tag.act {
    :shown => if others.is_empty() { "Shown only to the audience" } else { "Shown to {witnesses}" }
    :told(by) => "{film.characters[by]} tells {witnesses}"
    :relied_on(by) => "{film.characters[by]} relies on"
  }
}

// Such as "Theo passes on", for a moment in which someone uses what they know.
pub fn use_of(film: Film, tag: Tag) -> Text {
  if tag.act is :told(by) { "{film.characters[by]} passes on" } else { act_of(film, tag) }
}

// Says where someone gets a fact from, whether or not that has come yet.
pub fn origin(film: Film, source: Source, is_known: Bool) -> Text {
  match source {
    :backstory => "Has known from the start"
    :nowhere => "Never finds out"
    :moment(id) => {
      title = film.scenes[film.tags[id].place.scene].title
      if is_known { "Found out in “{title}”" } else { "Finds out in “{title}”" }
    }
  }
}

// Says when someone does get a fact that they needed at `needed`.
pub fn lateness(film: Film, source: Source, needed: Place) -> Text {
  :moment(id) = source else return "never finds out"
  learned = film.tags[id].place
  if learned == needed { return "only finds out in the same second" }
  if learned.scene == needed.scene { return "doesn’t find out until later in the scene" }
  "doesn’t find out until “{film.scenes[learned.scene].title}”"
}

// A title that no scene has yet, such as "The attic, part 2".
pub fn second_half_title(film: Film, title: Str) -> Text {
  (before, number) = title.cut_last(' ')
  stem = if number?.to_int() is none { title } else { before.strip_suffix(", part") else title }
  var part = 2
  while film.scenes.any((_, scene) => scene.title == "{stem}, part {part}") { part += 1 }
  "{stem}, part {part}"
}
