// Who knows what, and when. `knew_before` says it in the brief's terms, and the code is proved to
// agree with it.
import ./film { Film }
import ./scenes { Order, SceneId }
import ./tags { CharacterId, FactId, Place, Tag, TagId }

pub type Knower = audience | character(CharacterId)

// How someone first comes to know a fact.
pub type Source = backstory | moment(TagId) | nowhere

// Whether someone knows a fact as a second begins.
pub spec fn knew_before(film: Film, knower: Knower, fact: FactId, place: Place) -> Bool {
  (knower is :character(her) and film.facts[fact].known_to.has(her))
    or any _, tag in film.tags { tag.fact == fact and taught_before(film, tag, knower, place) }
}

// Whether a moment has already given its fact to someone. Only scenes that are in the film count.
pub spec fn taught_before(film: Film, tag: Tag, knower: Knower, place: Place) -> Bool {
  (here, there) = (film.scenes[place.scene], film.scenes[tag.place.scene])
  not there.is_cut and match knower {
    // The audience has seen it shown or heard it told, earlier on screen.
    :audience => tag.act is :shown | :told(_)
      and (there.screen_rank, tag.place.second) < (here.screen_rank, place.second)

    // A character was there, earlier in the story, as it was shown or as someone else told it.
    :character(her) => tag.present.has(her)
      and (tag.act is :shown or (tag.act is :told(teller) and teller != her))
      and (there.story_rank, tag.place.second) < (here.story_rank, place.second)
  }
}

// What's known during a second includes what that second discloses.
pub spec fn knows_at(film: Film, knower: Knower, fact: FactId, place: Place) -> Bool {
  knew_before(film, knower, fact, Place { ..place, second: place.second + 1 })
}

pub fn Knower.order(self) -> Order {
  match self {
    :audience => :screen
    :character(_) => :story
  }
}

// Whether this moment would give its fact to someone, if its scene were in the film.
pub fn teaches(tag: Tag, knower: Knower) -> Bool {
  match knower {
    :audience => tag.act.discloses()
    :character(her) => tag.act.discloses() and tag.present.has(her) and tag.act.actor() != her
  }
}

pub fn source_of(film: Film, knower: Knower, fact: FactId) -> Source {
  require film.facts.has(fact)

  claim if result is :moment(id) { film.tags.has(id) }
  claim (result == :backstory) == (knower is :character(her) and film.facts[fact].known_to.has(her))

  // The moment that's named is one that taught it, and nothing earlier had.
  claim if result is :moment(id) {
    tag = film.tags[id]
    tag.fact == fact
      and taught_before(film, tag, knower, Place { ..tag.place, second: tag.place.second + 1 })
      and not knew_before(film, knower, fact, tag.place)
  }

  claim every place: Place {
    if film.scenes.has(place.scene) {
      result.is_before(film, knower, place) == knew_before(film, knower, fact, place)
    }
  }

  if knower is :character(her) and film.facts[fact].known_to.has(her) { return :backstory }

  lessons = film.tags.keys().filter(id => is_lesson(film, film.tags[id], knower, fact))
  first = lessons.min_by(id => film.position(knower.order(), film.tags[id].place))
  :moment(first else return :nowhere)
}

fn is_lesson(film: Film, tag: Tag, knower: Knower, fact: FactId) -> Bool {
  proved require film.scenes.has(tag.place.scene)

  tag.fact == fact and teaches(tag, knower) and not film.scenes[tag.place.scene].is_cut
}

pub fn Source.is_before(self, film: Film, knower: Knower, place: Place) -> Bool {
  proved require film.scenes.has(place.scene)
  proved require if self is :moment(id) { film.tags.has(id) }

  match self {
    :backstory => true
    :moment(id) => film.is_earlier(knower.order(), film.tags[id].place, place)
    :nowhere => false
  }
}

// Whether someone knows a fact while this second plays.
pub fn knows(film: Film, knower: Knower, fact: FactId, place: Place) -> Bool {
  require film.facts.has(fact) and film.has_place(place)

  claim result == knows_at(film, knower, fact, place)

  source_of(film, knower, fact).is_before(film, knower, Place { ..place, second: place.second + 1 })
}
