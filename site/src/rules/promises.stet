// The rules that compare a film before and after an edit, or at two times. Nothing here runs.
import ./film { Film, is_reordered, is_scene_set, is_split }
import ./knowledge { Knower, knew_before, knows_at, taught_before }
import ./production { is_added }
import ./reel { Reel }
import ./scenes { Order, Scene, SceneId, Timing }
import ./setups { Need, can_supply, is_missing, is_restored }
import ./tags { CharacterId, FactId, Place, Tag }

// Characters learn in story order, so no move on screen changes what one of them knows.
pub proof fn characters_ignore_screen_order(was: Film, now: Film, her: CharacterId) {
  require is_reordered(now, was, :screen)

  claim knows_the_same(was, now, :character(her))

  same_lessons_give_same_knowledge(was, now, :character(her))
}

// The audience learns in screen order, so no move in the story changes what it knows.
pub proof fn audience_ignores_story_order(was: Film, now: Film) {
  require is_reordered(now, was, :story)

  claim knows_the_same(was, now, :audience)

  same_lessons_give_same_knowledge(was, now, :audience)
}

// Further along a reel means later in its order, and the other way around.
pub proof fn time_follows_the_order(film: Film, reel: Reel, order: Order, first: Int, second: Int) {
  require reel.follows(film, order)

  claim if reel.place_at(first) is some(a) and reel.place_at(second) is some(b) {
    film.has_place(a) and film.has_place(b) and film.is_earlier(order, a, b) == (first < second)
  }
}

// Whatever the audience knows at the playhead, it still knows when the playhead has moved on.
pub proof fn the_audience_never_forgets(
  film: Film,
  reel: Reel,
  fact: FactId,
  time: Int,
  later: Int,
) {
  require reel.follows(film, :screen) and film.facts.has(fact) and time <= later

  claim if reel.place_at(time) is some(a) and reel.place_at(later) is some(b) {
    if knows_at(film, :audience, fact, a) { knows_at(film, :audience, fact, b) }
  }

  time_follows_the_order(film, reel, :screen, later, time)
}

// Marking a scene as a flashback or a flash-forward, or taking the mark off, changes nothing that
// anyone knows.
pub proof fn a_mark_changes_no_knowledge(
  was: Film,
  now: Film,
  id: SceneId,
  timing: Timing,
  knower: Knower,
) {
  require was.scenes.has(id) and is_scene_set(now, was, id, Scene { ..was.scenes[id], timing })

  claim knows_the_same(was, now, knower)
}

// Moments that a character is absent from can be added, changed or deleted at will, and she knows
// just what she did.
pub proof fn the_absent_learn_nothing(was: Film, now: Film, her: CharacterId) {
  require now.scenes == was.scenes and now.facts == was.facts
  require every id, tag in was.tags {
    if tag.present.has(her) { now.tags.get(id) == tag }
  }

  require every id, tag in now.tags {
    if tag.present.has(her) { was.tags.get(id) == tag }
  }

  claim knows_the_same(was, now, :character(her))
}

// The same goes for everyone, and the moments in scenes that have been dropped.
pub proof fn cut_scenes_teach_nothing(was: Film, now: Film, knower: Knower) {
  require now.scenes == was.scenes and now.facts == was.facts
  require every id, tag in was.tags { is_cut(was, tag) or now.tags.get(id) == tag }
  require every id, tag in now.tags { is_cut(now, tag) or was.tags.get(id) == tag }

  claim knows_the_same(was, now, knower)
}

// A character who has just been added knows nothing, at any second.
pub proof fn a_newcomer_knows_nothing(was: Film, now: Film, her: CharacterId) {
  require not was.characters.has(her) and now.tags == was.tags and now.facts == was.facts

  claim every fact, _ in now.facts {
    every place: Place {
      if now.scenes.has(place.scene) { not knew_before(now, :character(her), fact, place) }
    }
  }
}

// If putting a cut scene back, anywhere on screen, would mend a missing setup, then it's offered.
pub proof fn no_useful_scene_goes_unoffered(was: Film, now: Film, scene: SceneId, need: Need) {
  require is_missing(was, need) and is_restored(now, was, scene) and not is_missing(now, need)
  require was.scenes.get(scene) is some(found) and found.is_cut

  claim can_supply(was, scene, need)

  // Only the scene's own moments teach anything that they didn't before.
  wanting = was.tags[need.tag]
  prove every _, tag in was.tags {
    if tag.place.scene != scene {
      taught_before(now, tag, need.knower, wanting.place)
        == taught_before(was, tag, need.knower, wanting.place)
    }
  }
}

// Restoring a scene leaves no setup missing that wasn't before, unless it's for one of its own
// moments.
pub proof fn restoring_breaks_no_other_setup(was: Film, now: Film, scene: SceneId, need: Need) {
  require was.scenes.get(scene) is some(found) and found.is_cut
  require is_restored(now, was, scene) and is_missing(now, need)

  claim is_missing(was, need) or now.tags[need.tag].place.scene == scene

  // Every moment that taught in time still does.
  wanting = now.tags[need.tag]
  prove every _, tag in was.tags {
    if wanting.place.scene != scene and taught_before(was, tag, need.knower, wanting.place) {
      taught_before(now, tag, need.knower, wanting.place)
    }
  }
}

// A split changes nothing that anyone knows, at any second of the film.
pub proof fn a_split_changes_no_knowledge(
  was: Film,
  now: Film,
  cut: Place,
  second_half: SceneId,
  knower: Knower,
  fact: FactId,
  place: Place,
) {
  require is_split(now, was, cut, second_half)
  require was.facts.has(fact) and was.has_place(place)

  claim knows_at(now, knower, fact, place.after_split(cut, second_half))
    == knows_at(was, knower, fact, place)

  // Each moment is on the same side of this second as it was.
  moved = place.after_split(cut, second_half)
  prove every id, tag in now.tags {
    was.tags.has(id)
      and tag.fact == was.tags[id].fact
      and taught_before(now, tag, knower, Place { ..moved, second: moved.second + 1 })
        == taught_before(was, was.tags[id], knower, Place { ..place, second: place.second + 1 })
  }
}

// Nor does a new scene, whether it plays or is cut.
pub proof fn a_new_scene_changes_no_knowledge(
  was: Film,
  now: Film,
  id: SceneId,
  is_left_out: Bool,
  knower: Knower,
) {
  require is_added(now, was, id, is_left_out)

  claim knows_the_same(was, now, knower)
}

// If each moment teaches someone just when it did, they know just what they did.
proof fn same_lessons_give_same_knowledge(was: Film, now: Film, knower: Knower) {
  require now.facts == was.facts and (every id, _ in was.scenes { now.scenes.has(id) })
  require every id, _ in now.tags { was.tags.has(id) }
  require every id, tag in was.tags { now.tags.has(id) and now.tags[id].fact == tag.fact }
  require every id, tag in was.tags {
    every place: Place {
      if was.scenes.has(place.scene) {
        taught_before(now, now.tags[id], knower, place) == taught_before(was, tag, knower, place)
      }
    }
  }

  claim knows_the_same(was, now, knower)
}

spec fn knows_the_same(was: Film, now: Film, knower: Knower) -> Bool {
  every fact, _ in was.facts {
    every place: Place {
      if was.scenes.has(place.scene) {
        knew_before(now, knower, fact, place) == knew_before(was, knower, fact, place)
      }
    }
  }
}

spec fn is_cut(film: Film, tag: Tag) -> Bool { film.scenes[tag.place.scene].is_cut }
