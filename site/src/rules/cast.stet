// Keeps the lists of who's present, and of who always knew, to the people who are in the cast.
import ./tags { CharacterId, Fact, FactId, Tag, TagId }

pub type Cast = Map<CharacterId, Text>

pub fn are_in_cast(cast: Cast, people: [CharacterId]) -> Bool {
  claim result == every her in people { cast.has(her) }

  people.all(her => cast.has(her))
}

// Whether `now` has just those of `was` who are in the cast.
pub spec fn are_recast(now: [CharacterId], was: [CharacterId], cast: Cast) -> Bool {
  every her: CharacterId { now.has(her) == (was.has(her) and cast.has(her)) }
}

pub spec fn are_facts_recast(now: Map<FactId, Fact>, was: Map<FactId, Fact>, cast: Cast) -> Bool {
  (every id: FactId { now.has(id) == was.has(id) }) and every id, fact in was {
    now[id].text == fact.text and are_recast(now[id].known_to, fact.known_to, cast)
  }
}

pub spec fn is_moment_recast(now: Tag, was: Tag, cast: Cast) -> Bool {
  now == Tag { ..was, present: now.present } and are_recast(now.present, was.present, cast)
}

pub spec fn are_moments_recast(now: Map<TagId, Tag>, was: Map<TagId, Tag>, cast: Cast) -> Bool {
  (every id: TagId { now.has(id) == was.has(id) })
    and every id, tag in was { is_moment_recast(now[id], tag, cast) }
}

pub fn recast_facts(edit facts: Map<FactId, Fact>, cast: Cast) {
  claim are_facts_recast(facts, old facts, cast)
  claim every _, fact in facts { are_in_cast(cast, fact.known_to) }

  for _, edit fact in facts { recast(edit fact.known_to, cast) }
}

pub fn recast_moments(edit moments: Map<TagId, Tag>, cast: Cast) {
  claim are_moments_recast(moments, old moments, cast)
  claim every _, tag in moments { are_in_cast(cast, tag.present) }

  for _, edit tag in moments { recast(edit tag.present, cast) }
}

fn recast(edit people: List<CharacterId>, cast: Cast) {
  claim are_recast(people, old people, cast)

  people.retain(her => cast.has(her))
}
