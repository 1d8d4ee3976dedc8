// Which moments the monitor shows.
import ./film { Film }
import ./tags { Place, TagId }

must not panic

// Those of the scene's latest second so far to have any, or else of its first.
pub fn staged_at(film: Film, place: Place) -> List<TagId> {
  claim every id, tag in film.tags {
    if tag.place == place { result.has(id) }
  }

  // None hides another of its second.
  claim every shown in result {
    film.tags.has(shown)
      and every id, tag in film.tags { result.has(id) == (tag.place == film.tags[shown].place) }
  }

  moments = film.moments_of(place.scene)
  prove every id, tag in film.tags { moments.has(id) == (tag.place.scene == place.scene) }
  prove every later in 0..moments.size {
    every earlier in 0..later {
      film.tags[moments[earlier]].place.second <= film.tags[moments[later]].place.second
    }
  }

  latest = moments.last_where(id => film.tags[id].place.second <= place.second)
  one = latest else (moments.first() else return [])
  moments.filter(id => film.tags[id].place == film.tags[one].place)
}
