// A moment as it stands in its form, which may be half filled in.
import unicode
import ./rules/film { Film }
import ./rules/revisions
import ./rules/scenes { SceneId }
import ./rules/tags { Act, CharacterId, Fact, FactId, Place, Tag, TagId }
import ./rules/timecode

pub table Kind | label: Str {
  shown        | "Shown"
  told         | "Told"
  relied_on    | "Relied on"
}

pub data Draft {
  // The moment that's being edited, as it was when the form opened.
  opened: (TagId, Tag)? = none,
  scene: SceneId,
  time: Text,
  // If this is none, `new_fact` is added to the film along with the moment.
  fact: FactId?,
  new_fact: Text = "",
  kind: Kind = :shown,
  actor: CharacterId? = none,
  present: List<CharacterId> = [],
  // A name that has been typed, but not picked as present.
  unpicked: Text = "",
  line: Text = "",
  is_secret: Bool = false,
}

// Nobody is present at first, so that a character never learns a fact by the form's default.
pub fn blank(film: Film, place: Place) -> Draft {
  Draft { scene: place.scene, time: timecode.format(place.second), fact: film.facts.keys().first() }
}

pub fn of_tag(id: TagId, tag: Tag) -> Draft {
  Draft {
    opened: (id, tag),
    scene: tag.place.scene,
    time: timecode.format(tag.place.second),
    fact: tag.fact,
    kind: match tag.act {
      :shown => :shown
      :told(_) => :told
      :relied_on(_) => :relied_on
    },
    actor: tag.act.actor(),
    present: tag.present,
    line: tag.line,
    is_secret: tag.is_secret,
  }
}

// This is none while it needs an actor and has none.
pub fn Draft.act(self) -> Act? {
  match @kind {
    :shown => :shown
    :told => :told(try @actor)
    :relied_on => :relied_on(try @actor)
  }
}

// Says what's still to be filled in, if anything is.
pub fn Draft.problem(self) -> Text? {
  if @fact is none and unicode.trim(@new_fact).is_empty() { return "Say what the new fact is." }
  if @act() is none { return "Choose who it’s {@kind.label.lower_ascii()} by." }
  if not unicode.trim(@unpicked).is_empty() {
    return "Pick “{@unpicked}” from the list of people, or clear it."
  }

  if timecode.parse(@time) is none {
    return "Write the time as minutes and seconds, such as 0:45."
  }

  none
}

// Puts a draft that has no problem in the film, and returns where its moment is.
pub fn Draft.save(self, edit film: Film) -> Place {
  (some(act), some(second)) = (@act(), timecode.parse(@time)) else panic("the draft has a problem")
  place = Place { scene: @scene, second }
  fact = @fact else film.add_fact(Fact { text: unicode.trim(@new_fact) })
  line = unicode.trim(@line)
  tag = Tag { place, fact, act, present: @present, line, is_secret: @is_secret }
  entered = recast(tag, film)
  some((id, opened)) = @opened else {
    _ = film.add_tag(entered)
    return place
  }

  revisions.revise_tag(edit film, id, recast(opened, film), entered)
  film.tags[id].place
}

// Another tab may have deleted someone since she was picked, and the form no longer shows her.
fn recast(tag: Tag, film: Film) -> Tag {
  Tag { ..tag, present: tag.present.filter(her => film.characters.has(her)) }
}
