// The brief's rules, as claims that compare a film before and after an edit. Nothing here runs.
import ./film { Film }
import ./knowledge { Knower, knew_before }
import ./scenes { SceneId }
import ./tags { CharacterId, FactId, Place, Tag, TagId }

// Characters learn in story order, so no move on screen changes what one of them knows.
pub proof fn characters_ignore_screen_order(
  film: Film,
  moved: SceneId,
  next: SceneId?,
  her: CharacterId,
  fact: FactId,
  place: Place,
) {
  require film.facts.has(fact) and film.has_place(place)

  claim knew_before(after_move(film, :screen, moved, next), :character(her), fact, place)
    == knew_before(film, :character(her), fact, place)
}

// The audience learns in screen order, so no move in the story changes what it knows.
pub proof fn audience_ignores_story_order(
  film: Film,
  moved: SceneId,
  next: SceneId?,
  fact: FactId,
  place: Place,
) {
  require film.facts.has(fact) and film.has_place(place)

  claim knew_before(after_move(film, :story, moved, next), :audience, fact, place)
    == knew_before(film, :audience, fact, place)
}

// Tagging a moment that a character is absent from changes nothing that she knows.
pub proof fn the_absent_learn_nothing(
  film: Film,
  tag: Tag,
  her: CharacterId,
  fact: FactId,
  place: Place,
) {
  require film.facts.has(fact) and film.has_place(place)
  require not tag.present.has(her)

  claim knew_before(after_tagging(film, tag), :character(her), fact, place)
    == knew_before(film, :character(her), fact, place)
}

// A moment in a scene that has been dropped teaches nobody anything.
pub proof fn cut_scenes_teach_nothing(
  film: Film,
  tag: Tag,
  knower: Knower,
  fact: FactId,
  place: Place,
) {
  require film.facts.has(fact) and film.has_place(place)
  require film.has_place(tag.place) and film.scenes[tag.place.scene].is_cut

  claim knew_before(after_tagging(film, tag), knower, fact, place)
    == knew_before(film, knower, fact, place)
}

fn after_move(take film: Film, order: scenes.Order, id: SceneId, next: SceneId?) -> Film {
  film.move_scene(order, id, next) catch _ {}
  film
}

fn after_tagging(take film: Film, tag: Tag) -> Film {
  _ = film.add_tag(tag) catch _ {}
  film
}
