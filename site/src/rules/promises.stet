// The rules that compare a film before and after an edit, or at two times. Nothing here runs.
import ./film { Film, is_reordered, is_scene_set }
import ./joins { are_marked_alike, are_side_by_side, is_joined, plays_next }
import ./knowledge { Knower, knew_before, knows_at, taught_before }
import ./production { is_added, is_split }
import ./reel { Reel }
import ./scenes { Order, Scene, SceneId, Timing }
import ./setups { Need, can_supply, is_missing, is_restored }
import ./tags { CharacterId, FactId, Place, Tag, TagId }

// Characters learn in story order, so no move on screen changes what one of them knows.
pub proof fn characters_ignore_screen_order(was: Film, now: Film, her: CharacterId) {
  require is_reordered(now, was, :screen)

  claim knows_the_same(was, now, :character(her))

  same_lessons_give_same_knowledge(was, now, :character(her))
}

// The audience learns in screen order, so no move in the story changes what it knows.
pub proof fn audience_ignores_story_order(was: Film, now: Film) {
  require is_reordered(now, was, :story)

  claim knows_the_same(was, now, :audience)

  same_lessons_give_same_knowledge(was, now, :audience)
}

// Further along a reel means later in its order, and the other way around.
pub proof fn time_follows_the_order(film: Film, reel: Reel, order: Order, first: Int, second: Int) {
  require reel.follows(film, order)

  claim if reel.place_at(first) is some(a) and reel.place_at(second) is some(b) {
    film.has_place(a) and film.has_place(b) and film.is_earlier(order, a, b) == (first < second)
  }
}

// Whatever the audience knows at the playhead, it still knows when the playhead has moved on.
pub proof fn the_audience_never_forgets(
  film: Film,
  reel: Reel,
  fact: FactId,
  time: Int,
  later: Int,
) {
  require reel.follows(film, :screen) and film.facts.has(fact) and time <= later

  claim if reel.place_at(time) is some(a) and reel.place_at(later) is some(b) {
    if knows_at(film, :audience, fact, a) { knows_at(film, :audience, fact, b) }
  }

  time_follows_the_order(film, reel, :screen, later, time)
}

// Marking a scene as a flashback or a flash-forward, or taking the mark off, changes nothing that
// anyone knows.
pub proof fn a_mark_changes_no_knowledge(
  was: Film,
  now: Film,
  id: SceneId,
  timing: Timing,
  knower: Knower,
) {
  require was.scenes.has(id) and is_scene_set(now, was, id, Scene { ..was.scenes[id], timing })

  claim knows_the_same(was, now, knower)
}

// Moments that a character is absent from can be added, changed or deleted at will, and she knows
// just what she did.
pub proof fn the_absent_learn_nothing(was: Film, now: Film, her: CharacterId) {
  require now.scenes == was.scenes and now.facts == was.facts
  require every id, tag in was.tags {
    if tag.present.has(her) { now.tags.get(id) == tag }
  }

  require every id, tag in now.tags {
    if tag.present.has(her) { was.tags.get(id) == tag }
  }

  claim knows_the_same(was, now, :character(her))
}

// The same goes for everyone, and the moments in scenes that have been dropped.
pub proof fn cut_scenes_teach_nothing(was: Film, now: Film, knower: Knower) {
  require now.scenes == was.scenes and now.facts == was.facts
  require every id, tag in was.tags { is_cut(was, tag) or now.tags.get(id) == tag }
  require every id, tag in now.tags { is_cut(now, tag) or was.tags.get(id) == tag }

  claim knows_the_same(was, now, knower)
}

// A character who has just been added knows nothing, at any second.
pub proof fn a_newcomer_knows_nothing(was: Film, now: Film, her: CharacterId) {
  require not was.characters.has(her) and now.tags == was.tags and now.facts == was.facts

  claim every fact, _ in now.facts {
    every place: Place {
      if now.scenes.has(place.scene) { not knew_before(now, :character(her), fact, place) }
    }
  }
}

// If putting a cut scene back, anywhere on screen, would mend a missing setup, then it's offered.
pub proof fn no_useful_scene_goes_unoffered(was: Film, now: Film, scene: SceneId, need: Need) {
  require is_missing(was, need) and is_restored(now, was, scene) and not is_missing(now, need)
  require was.scenes.get(scene) is some(found) and found.is_cut

  claim can_supply(was, scene, need)

  // Only the scene's own moments teach anything that they didn't before.
  wanting = was.tags[need.tag]
  prove every _, tag in was.tags {
    if tag.place.scene != scene {
      taught_before(now, tag, need.knower, wanting.place)
        == taught_before(was, tag, need.knower, wanting.place)
    }
  }
}

// Restoring a scene leaves no setup missing that wasn't before, unless it's for one of its own
// moments.
pub proof fn restoring_breaks_no_other_setup(was: Film, now: Film, scene: SceneId, need: Need) {
  require was.scenes.get(scene) is some(found) and found.is_cut
  require is_restored(now, was, scene) and is_missing(now, need)

  claim is_missing(was, need) or now.tags[need.tag].place.scene == scene

  // Every moment that taught in time still does.
  wanting = now.tags[need.tag]
  prove every _, tag in was.tags {
    if wanting.place.scene != scene and taught_before(was, tag, need.knower, wanting.place) {
      taught_before(now, tag, need.knower, wanting.place)
    }
  }
}

// A split changes nothing that anyone knows, at any second of the film.
pub proof fn a_split_changes_no_knowledge(
  was: Film,
  now: Film,
  cut: Place,
  second_half: SceneId,
  knower: Knower,
  fact: FactId,
  place: Place,
) {
  require is_split(now, was, cut, second_half)
  require was.facts.has(fact) and was.has_place(place)

  claim knows_at(now, knower, fact, place.after_split(cut, second_half))
    == knows_at(was, knower, fact, place)

  // Each moment is on the same side of this second as it was.
  moved = place.after_split(cut, second_half)
  prove every id, tag in now.tags {
    was.tags.has(id)
      and tag.fact == was.tags[id].fact
      and taught_before(now, tag, knower, Place { ..moved, second: moved.second + 1 })
        == taught_before(was, was.tags[id], knower, Place { ..place, second: place.second + 1 })
  }
}

// Nor does a new scene, whether it plays or is cut.
pub proof fn a_new_scene_changes_no_knowledge(
  was: Film,
  now: Film,
  id: SceneId,
  is_left_out: Bool,
  knower: Knower,
) {
  require is_added(now, was, id, is_left_out)

  claim knows_the_same(was, now, knower)
}

// Nor does a join, at any second that plays.
pub proof fn a_join_changes_no_knowledge(
  was: Film,
  now: Film,
  seam: Place,
  second: SceneId,
  knower: Knower,
  fact: FactId,
  place: Place,
) {
  require is_join_at(now, was, seam, second)
  require was.facts.has(fact) and is_on_screen(was, place)

  claim knows_at(now, knower, fact, place.after_join(seam, second))
    == knows_at(was, knower, fact, place)

  // Each moment is on the same side of this second as it was.
  moved = place.after_join(seam, second)
  prove every id, tag in now.tags {
    was.tags.has(id)
      and tag.fact == was.tags[id].fact
      and taught_before(now, tag, knower, Place { ..moved, second: moved.second + 1 })
        == taught_before(was, was.tags[id], knower, Place { ..place, second: place.second + 1 })
  }
}

// After a join, each marker is where it was on the timeline, and none has come or gone.
pub proof fn a_join_moves_no_marker(was: Film, now: Film, seam: Place, second: SceneId, id: TagId) {
  require is_join_at(now, was, seam, second) and was.tags.has(id)

  claim Reel.of_screen(now).time_of(now.tags[id].place)
    == Reel.of_screen(was).time_of(was.tags[id].place)

  (before, after) = (Reel.of_screen(was), Reel.of_screen(now))
  (place, moved) = (was.tags[id].place, now.tags[id].place)
  prove moved == place.after_join(seam, second)
  prove is_on_screen(now, moved) == is_on_screen(was, place)
  if is_on_screen(was, place) {
    each_place_has_its_time(was, before, place)
    a_join_keeps_the_footage(was, now, before, after, seam, second, time_on(before, place))

    // Both times show the same place, so neither can be the earlier.
    time_follows_the_order(now, after, :screen, time_on(before, place), time_on(after, moved))
    time_follows_the_order(now, after, :screen, time_on(after, moved), time_on(before, place))
  }
}

// Every second of the screen shows what it did before a join.
proof fn a_join_keeps_the_footage(
  was: Film,
  now: Film,
  before: Reel,
  after: Reel,
  seam: Place,
  second: SceneId,
  time: Int,
) {
  require is_join_at(now, was, seam, second)
  require is_screen_of(before, was) and is_screen_of(after, now)
  require 0 <= time < before.length
  decreases time

  claim before.place_at(time) is some(place)
    and after.place_at(time) == place.after_join(seam, second)

  if before.place_at(time) is some(place) {
    moved = place.after_join(seam, second)
    prove is_on_screen(was, place) and is_on_screen(now, moved)
    each_place_has_its_time(now, after, moved)
    new_time = time_on(after, moved)

    // It can't come sooner, since every earlier second is taken.
    if new_time < time {
      a_join_keeps_the_footage(was, now, before, after, seam, second, new_time)
      time_follows_the_order(was, before, :screen, new_time, time)
    }

    // Nor later, since whatever took its place would have had to come from an earlier second.
    if new_time > time and after.place_at(time) is some(other) {
      time_follows_the_order(now, after, :screen, time, new_time)
      source = other.after_split(seam, second)
      prove is_on_screen(was, source) and source.after_join(seam, second) == other
      prove was.is_earlier(:screen, source, place)
      each_place_has_its_time(was, before, source)
      old_time = time_on(before, source)
      time_follows_the_order(was, before, :screen, old_time, time)
      a_join_keeps_the_footage(was, now, before, after, seam, second, old_time)
      time_follows_the_order(now, after, :screen, old_time, time)
    }

    prove new_time == time
  }
}

proof fn each_place_has_its_time(film: Film, reel: Reel, place: Place) {
  require is_screen_of(reel, film) and is_on_screen(film, place)

  claim 0 <= time_on(reel, place) < reel.length and reel.place_at(time_on(reel, place)) == place
}

spec fn time_on(reel: Reel, place: Place) -> Int {
  (reel.clip_of(place.scene)?.start else 0) + place.second
}

// The halves of a split can be joined at once, whatever the version. That gives back the scene and
// every moment as they were, and the other scenes too, in the same orders.
pub proof fn a_join_undoes_a_split(was: Film, halved: Film, now: Film, cut: Place, rest: SceneId) {
  require is_split(halved, was, cut, rest)

  claim are_side_by_side(halved, cut.scene, rest) and are_marked_alike(halved, cut.scene, rest)
  claim was.scenes[cut.scene].is_cut or plays_next(halved, cut.scene, rest)
  claim halved.scenes[cut.scene].length + halved.scenes[rest].length <= 10 * 60 * 60
  claim if is_joined(now, halved, cut.scene, rest) {
    now.scenes[cut.scene] == was.scenes[cut.scene]
      and (every id: TagId { now.tags.get(id) == was.tags.get(id) })
      and (every id: SceneId { now.scenes.has(id) == was.scenes.has(id) })
      and every a, scene in was.scenes {
        Scene { ..now.scenes[a], screen_rank: scene.screen_rank, story_rank: scene.story_rank }
            == scene
          and every b, _ in was.scenes {
            every order: Order {
              now.comes_before(order, a, b) == was.comes_before(order, a, b)
            }
          }
      }
  }
}

// What `joins.join` does to each version, where `seam` is the end of the first scene.
spec fn is_join_at(now: Film, was: Film, seam: Place, second: SceneId) -> Bool {
  are_side_by_side(was, seam.scene, second)
    and is_joined(now, was, seam.scene, second)
    and seam.second == was.scenes[seam.scene].length
}

spec fn is_on_screen(film: Film, place: Place) -> Bool {
  film.has_place(place) and not film.scenes[place.scene].is_cut
}

spec fn is_screen_of(reel: Reel, film: Film) -> Bool {
  reel.follows(film, :screen)
    and every id, scene in film.scenes { (reel.clip_of(id) is none) == scene.is_cut }
}

// If each moment teaches someone just when it did, they know just what they did.
proof fn same_lessons_give_same_knowledge(was: Film, now: Film, knower: Knower) {
  require now.facts == was.facts and (every id, _ in was.scenes { now.scenes.has(id) })
  require every id, _ in now.tags { was.tags.has(id) }
  require every id, tag in was.tags { now.tags.has(id) and now.tags[id].fact == tag.fact }
  require every id, tag in was.tags {
    every place: Place {
      if was.scenes.has(place.scene) {
        taught_before(now, now.tags[id], knower, place) == taught_before(was, tag, knower, place)
      }
    }
  }

  claim knows_the_same(was, now, knower)
}

spec fn knows_the_same(was: Film, now: Film, knower: Knower) -> Bool {
  every fact, _ in was.facts {
    every place: Place {
      if was.scenes.has(place.scene) {
        knew_before(now, knower, fact, place) == knew_before(was, knower, fact, place)
      }
    }
  }
}

spec fn is_cut(film: Film, tag: Tag) -> Bool { film.scenes[tag.place.scene].is_cut }
