// Moving a scene along the Screen track. That shows no cut scenes, so the gap that a scene is put
// down in may hold some, and it has to be given a place among them.
import ./film { Film, changes_only, is_reordered }
import ./ranks { has_spare_rank }
import ./refusals { Refusal }
import ./scenes { SceneId }

must not panic

// Whether, of the other scenes on screen, just those that `was` had ahead of `next` play before
// this one in `now`.
spec fn is_in_gap(now: Film, was: Film, id: SceneId, next: SceneId?) -> Bool {
  every other, scene in was.scenes {
    other == id
      or scene.is_cut
      or now.comes_before(:screen, other, id)
        == (if next is some(n) { was.comes_before(:screen, other, n) })
  }
}

// Whether this is a cut scene that no scene on screen parts from scene `id`.
spec fn shares_gap(film: Film, cut: SceneId, id: SceneId) -> Bool {
  cut != id and film.scenes[cut].is_cut and every other, scene in film.scenes {
    other == id
      or scene.is_cut
      or film.comes_before(:screen, other, cut) == film.comes_before(:screen, other, id)
  }
}

// Whether a scene is just ahead of the first cut scene in its gap that happens after it, or else is
// after them all. That's so if it's ahead of that one and those that follow it, and of no other.
spec fn is_settled(film: Film, id: SceneId) -> Bool {
  every cut, _ in film.scenes {
    if shares_gap(film, cut, id) {
      film.comes_before(:screen, id, cut) == any later, _ in film.scenes {
        shares_gap(film, later, id)
          and film.comes_before(:story, id, later)
          and not film.comes_before(:screen, cut, later)
      }
    }
  }
}

// Moves a scene on screen into the gap before `next`, or the one at the end if that's none.
pub fn move_on_screen(edit film: Film, id: SceneId, next: SceneId?) {
  spec are_there = (old film).scenes.has(id) and (if next is some(n) { (old film).scenes.has(n) })
  spec stays = are_there and is_in_gap(old film, old film, id, next)
  claim succeeds == (stays or (are_there and has_spare_rank(old film.scenes, :screen)))
  claim if fails or stays {
    identical(film, old film)
  } else {
    is_in_gap(film, old film, id, next) and is_settled(film, id)
  }

  // It's never left behind a cut scene of its gap that happens later, which would return as a jump.
  claim if succeeds and not stays {
    every cut, _ in film.scenes {
      if shares_gap(film, cut, id) and film.comes_before(:story, id, cut) {
        film.comes_before(:screen, id, cut)
      }
    }
  }

  // Nothing changes but where this one scene plays, so no cut scene travels with it.
  claim is_reordered(film, old film, :screen) and changes_only(film, old film, [:scenes])
  claim every a, _ in film.scenes {
    every b, _ in film.scenes {
      a == id
        or b == id
        or film.comes_before(:screen, a, b) == (old film).comes_before(:screen, a, b)
    }
  }

  if not film.scenes.has(id) { fail Refusal.gone }
  if next is some(other) and not film.scenes.has(other) { fail Refusal.gone }
  previous = shown_before(film, id, next)
  if previous == shown_before(film, id, id) { return }

  landing = first_to_follow(film, id, previous)
  spec was = film
  film.move_scene(:screen, id, landing)

  // The cut scenes of its gap all come after `previous`, so `landing` is the first of them that
  // happens later, if any does.
  prove is_in_gap(film, was, id, next)
  prove if landing is some(l) and was.scenes[l].is_cut { shares_gap(film, l, id) }
  prove every cut, _ in film.scenes {
    if shares_gap(film, cut, id) {
      if previous is some(p) { was.comes_before(:screen, p, cut) }
    }
  }

  prove every cut, _ in film.scenes {
    if shares_gap(film, cut, id) and film.comes_before(:story, id, cut) {
      film.comes_before(:screen, id, cut)
    }
  }

  prove every cut, _ in film.scenes {
    if shares_gap(film, cut, id) and film.comes_before(:screen, id, cut) {
      landing is some(l)
        and was.scenes[l].is_cut
        and film.comes_before(:story, id, l)
        and not film.comes_before(:screen, cut, l)
    }
  }
}

// The scene that the moved one goes just ahead of. If no cut scene in the gap after `previous`
// happens later than it, that's the scene that ends the gap.
fn first_to_follow(film: Film, moved: SceneId, previous: SceneId?) -> SceneId? {
  proved require film.scenes.has(moved) and (if previous is some(p) { film.scenes.has(p) })

  claim if result is some(first) {
    film.scenes.has(first) and may_follow(film, moved, previous, first)
  }

  claim every other, _ in film.scenes {
    if may_follow(film, moved, previous, other) {
      result is some(first) and not film.comes_before(:screen, other, first)
    }
  }

  followers = film.scenes.keys().filter(other => may_follow(film, moved, previous, other))
  prove every other, _ in film.scenes {
    if may_follow(film, moved, previous, other) { followers.has(other) }
  }

  followers.min_by(other => film.scenes[other].screen_rank)
}

// Whether `other` plays after `previous`, and is either on screen or happens after the moved scene.
fn may_follow(film: Film, moved: SceneId, previous: SceneId?, other: SceneId) -> Bool {
  proved require film.scenes.has(moved) and film.scenes.has(other)
  proved require if previous is some(p) { film.scenes.has(p) }

  other != moved
    and (if previous is some(p) { film.comes_before(:screen, p, other) } else { true })
    and (not film.scenes[other].is_cut or film.comes_before(:story, moved, other))
}

// The last scene on screen that's ahead of `next`, leaving out the one that's being moved.
fn shown_before(film: Film, moved: SceneId, next: SceneId?) -> SceneId? {
  proved require if next is some(n) { film.scenes.has(n) }

  claim if result is some(last) {
    film.scenes.has(last) and last != moved and not film.scenes[last].is_cut
  }

  claim every other, scene in film.scenes {
    other == moved
      or scene.is_cut
      or (if next is some(n) { film.comes_before(:screen, other, n) })
        == (result is some(last) and not film.comes_before(:screen, last, other))
  }

  film.screened().last_where(other => {
    other != moved and (if next is some(n) { film.comes_before(:screen, other, n) } else { true })
  })
}
