// Moments that lean on a fact before it has been set up, and the cut scenes that could mend them.
import ./film { Film, changes_only }
import ./knowledge { Knower, knew_before, source_of, taught_before, teaches }
import ./ranks { has_spare_rank }
import ./refusals { Refusal }
import ./scenes { Scene, SceneId, are_in_order }
import ./tags { Tag, TagId }

must not panic

// Someone has to know this moment's fact by the time that it comes.
pub data Need { tag: TagId, knower: Knower }

// A character needs what she tells or relies on. The audience needs what's relied on, unless the
// editor means it to be a mystery.
pub fn needs(tag: Tag, knower: Knower) -> Bool {
  claim result == match (knower, tag.act) {
    (:character(her), :told(by) | :relied_on(by)) => her == by
    (:audience, :relied_on(_)) => not tag.is_secret
    else => false
  }

  match knower {
    :audience => not tag.act.discloses() and not tag.is_secret
    :character(her) => tag.act.actor() == her
  }
}

// Every need that isn't met, in screen order.
pub fn missing_setups(film: Film) -> List<Need> {
  claim every need: Need { result.has(need) == is_missing(film, need) }
  claim every need: Need { result.count(other => other == need) <= 1 }
  claim every i in 1..result.size {
    not film.is_earlier(:screen, film.tags[result[i].tag].place, film.tags[result[i - 1].tag].place)
  }

  var missing = List<Need>()
  for id, tag in film.tags {
    invariant every need: Need {
      missing.has(need) == (is_missing(film, need) and not _rest.has(need.tag))
    }

    if tag.act.actor() is some(actor) and lacks(film, tag, :character(actor)) {
      missing.push(Need { tag: id, knower: :character(actor) })
    }

    if lacks(film, tag, :audience) { missing.push(Need { tag: id, knower: :audience }) }
  }

  missing.sorted_by(need => film.position(:screen, film.tags[need.tag].place))
}

pub spec fn is_missing(film: Film, need: Need) -> Bool {
  film.tags.get(need.tag) is some(tag)
    and needs(tag, need.knower)
    and not film.scenes[tag.place.scene].is_cut
    and not knew_before(film, need.knower, tag.fact, tag.place)
}

fn lacks(film: Film, tag: Tag, knower: Knower) -> Bool {
  proved require film.scenes.has(tag.place.scene) and film.facts.has(tag.fact)

  needs(tag, knower)
    and not film.scenes[tag.place.scene].is_cut
    and not source_of(film, knower, tag.fact).is_before(film, knower, tag.place)
}

// Whether this is a cut scene that could meet the need. It can be screened anywhere, so for the
// audience any that has the fact will do. For a character, it also has to happen in time.
pub fn can_supply(film: Film, scene: SceneId, need: Need) -> Bool {
  wanting = film.tags.get(need.tag) else return false
  film.scenes.get(scene) is some(found)
    and found.is_cut
    and scene != wanting.place.scene
    and (need.knower is :audience or film.comes_before(:story, scene, wanting.place.scene))
    and film.tags.any((_, tag) => {
      tag.place.scene == scene and tag.fact == wanting.fact and teaches(tag, need.knower)
    })
}

// The cut scenes that could meet a need, in story order.
pub fn suppliers(film: Film, need: Need) -> List<SceneId> {
  claim every scene: SceneId { result.has(scene) == can_supply(film, scene, need) }
  claim every scene in result { film.scenes.get(scene) is some(found) and found.is_cut }
  claim are_in_order(film.scenes, :story, result)

  scenes.in_order(film.scenes, :story).filter(scene => can_supply(film, scene, need))
}

// Whether a supplier's old place on screen is too late, so that it has to be brought forward.
pub fn has_to_move(film: Film, scene: SceneId, need: Need) -> Bool {
  require film.scenes.has(scene) and film.tags.has(need.tag)

  spec wanting = film.scenes[film.tags[need.tag].place.scene]
  claim result
    == (need.knower == :audience and film.scenes[scene].screen_rank > wanting.screen_rank)

  need.knower is :audience and film.comes_before(:screen, film.tags[need.tag].place.scene, scene)
}

// Whether `now` is `was` with this scene put back, anywhere on screen, and nothing else changed.
pub spec fn is_restored(now: Film, was: Film, scene: SceneId) -> Bool {
  changes_only(now, was, [:scenes])
    and (every id: SceneId { now.scenes.has(id) == was.scenes.has(id) })
    and (every id, before in was.scenes {
      is_cut = before.is_cut and id != scene
      now.scenes[id] == Scene { ..before, is_cut, screen_rank: now.scenes[id].screen_rank }
    })
    and every a, _ in was.scenes {
      every b, _ in was.scenes {
        a == scene
          or b == scene
          or now.comes_before(:screen, a, b) == was.comes_before(:screen, a, b)
      }
    }
}

// Restores a supplier, where it will do its job.
pub fn supply(edit film: Film, scene: SceneId, need: Need) {
  claim if succeeds { can_supply(old film, scene, need) }
  claim if can_supply(old film, scene, need) {
    fails == (has_to_move(old film, scene, need) and not has_spare_rank(old film.scenes, :screen))
  }

  claim if fails { identical(film, old film) }

  // The editor is never offered a scene that leaves the setup missing.
  claim if succeeds {
    knew_before(film, need.knower, film.tags[need.tag].fact, film.tags[need.tag].place)
  }

  // The scene is back, and only its place on screen may have changed. It stays where it was if
  // that's soon enough, and otherwise plays just before the scene that needs it.
  claim if succeeds { is_restored(film, old film, scene) }
  claim if succeeds {
    wanting = film.tags[need.tag].place.scene
    is_late = need.knower == :audience and (old film).comes_before(:screen, wanting, scene)
    every other, _ in film.scenes {
      other == scene
        or film.comes_before(:screen, other, scene)
          == (old film).comes_before(:screen, other, if is_late { wanting } else { scene })
    }
  }

  if not can_supply(film, scene, need) { fail Refusal.gone }
  if has_to_move(film, scene, need) {
    film.move_scene(:screen, scene, film.tags[need.tag].place.scene)
  }

  film.set_cut(scene, false)

  // Whatever the scene teaches now comes in time.
  prove every _, tag in film.tags {
    if tag.place.scene == scene and teaches(tag, need.knower) {
      taught_before(film, tag, need.knower, film.tags[need.tag].place)
    }
  }
}
