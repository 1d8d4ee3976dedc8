// The fact that this tab follows, which the timeline, the table and the comparison all go by.
import ./project
import ./rules/production { FilmId }
import ./rules/tags { FactId }

var chosen: (FilmId, FactId)? = none

// The choice lapses while its fact is deleted, or its film replaced.
pub live fact: FactId? = if @chosen is some((film, id))
    and film == project.film_id
    and project.current.facts.has(id) {
  id
} else {
  none
}

pub fn follow(wanted: FactId?) { @chosen = wanted.map(id => (project.film_id, id)) }

pub fn follow_or_drop(id: FactId) {
  follow(if @fact == id { none } else { id })
}
