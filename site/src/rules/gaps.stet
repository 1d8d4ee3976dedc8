// Moving a scene along the Screen track. That shows no cut scenes, so the gap that a scene is put
// down in may hold some, and it has to be given a place among them.
import ./film { Film, Refusal, changes_only, is_reordered }
import ./scenes { SceneId, has_spare_rank }

must not panic

// Whether, of the other scenes on screen, just those that `was` had ahead of `next` play before
// this one in `now`.
spec fn is_in_gap(now: Film, was: Film, id: SceneId, next: SceneId?) -> Bool {
  every other, scene in was.scenes {
    other == id
      or scene.is_cut
      or now.comes_before(:screen, other, id)
        == (if next is some(n) { was.comes_before(:screen, other, n) })
  }
}

// Whether this is a cut scene that no scene on screen parts from scene `id`.
spec fn shares_gap(film: Film, cut: SceneId, id: SceneId) -> Bool {
  cut != id and film.scenes[cut].is_cut and every other, scene in film.scenes {
    other == id
      or scene.is_cut
      or film.comes_before(:screen, other, cut) == film.comes_before(:screen, other, id)
  }
}

// Whether a scene is just ahead of the first cut scene in its gap that happens after it, or else is
// after them all. That's so if it's ahead of that one and those that follow it, and of no other.
spec fn is_settled(film: Film, id: SceneId) -> Bool {
  every cut, _ in film.scenes {
    if shares_gap(film, cut, id) {
      film.comes_before(:screen, id, cut) == any later, _ in film.scenes {
        shares_gap(film, later, id)
          and film.comes_before(:story, id, later)
          and not film.comes_before(:screen, cut, later)
      }
    }
  }
}

// Moves a scene on screen into the gap before `next`, or the one at the end if that's none.
pub fn move_on_screen(edit film: Film, id: SceneId, next: SceneId?) {
  spec are_there = (old film).scenes.has(id) and (if next is some(n) { (old film).scenes.has(n) })
  spec stays = are_there and is_in_gap(old film, old film, id, next)
  claim succeeds == (stays or (are_there and has_spare_rank(old film.scenes, :screen)))
  claim if fails or stays {
    identical(film, old film)
  } else {
    is_in_gap(film, old film, id, next) and is_settled(film, id)
  }

  // Nothing changes but where this one scene plays, so no cut scene travels with it.
  claim is_reordered(film, old film, :screen) and changes_only(film, old film, [:scenes])
  claim every a, _ in film.scenes {
    every b, _ in film.scenes {
      a == id
        or b == id
        or film.comes_before(:screen, a, b) == (old film).comes_before(:screen, a, b)
    }
  }

  if not film.scenes.has(id) { fail Refusal.gone }
  if next is some(other) and not film.scenes.has(other) { fail Refusal.gone }
  previous = shown_before(film, id, next)
  if previous == shown_before(film, id, id) { return }

  // If no cut scene in the gap happens after it, this finds the scene that ends the gap.
  landing = scenes.in_order(film.scenes, :screen).first_where(other => {
    other != id
      and (if previous is some(p) { film.comes_before(:screen, p, other) } else { true })
      and (not film.scenes[other].is_cut or film.comes_before(:story, id, other))
  })

  film.move_scene(:screen, id, landing)
}

// The last scene on screen that's ahead of `next`, leaving out the one that's being moved.
fn shown_before(film: Film, moved: SceneId, next: SceneId?) -> SceneId? {
  proved require if next is some(n) { film.scenes.has(n) }

  film.screened().last_where(other => {
    other != moved and (if next is some(n) { film.comes_before(:screen, other, n) } else { true })
  })
}
