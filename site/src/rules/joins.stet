// Joining two scenes in every version. The result is shared, so the join is refused if any version
// keeps the two apart, since it would move, drop or restore some of that version's footage.
import ./film { Film, Refusal, happens_next, is_joined, plays_next }
import ./production { Production, VersionId, has_same_versions }
import ./scenes { SceneId }
import ./shared { Footage }

must not panic

// Whether the two already run on as one scene, on each track that has either of them.
pub spec fn are_side_by_side(made: Film, first: SceneId, second: SceneId) -> Bool {
  happens_next(made, first, second)
    and (plays_next(made, first, second)
      or (made.scenes[first].is_cut and made.scenes[second].is_cut))
}

// The versions that stand in the way of a join.
pub fn keeping_apart(all: Production, first: SceneId, second: SceneId) -> List<VersionId> {
  require all.shared.scenes.has(first) and all.shared.scenes.has(second)

  claim every id: VersionId {
    result.has(id)
      == (all.versions.has(id) and not are_side_by_side(all.film_of(id), first, second))
  }

  all.versions.keys().filter(id => {
    made = all.film_of(id)
    are_cut = made.scenes[first].is_cut and made.scenes[second].is_cut
    not (made.is_next(:story, first, second) and (are_cut or made.is_next(:screen, first, second)))
  })
}

// A scene as a tab showed it. Its id alone isn't enough, since another tab may have split it or
// joined it to another, or undone the step that made it and given the id to a new scene.
pub data Seen { id: SceneId, footage: Footage }

// Joins two scenes that play in a row in the version that's `open`.
pub fn join(edit all: Production, open: VersionId, first: Seen, second: Seen) {
  spec was = old all
  spec are_as_seen = was.shared.scenes.get(first.id) == first.footage
    and was.shared.scenes.get(second.id) == second.footage

  claim succeeds
    == (was.versions.has(open)
      and are_as_seen
      and plays_next(was.film_of(open), first.id, second.id)
      and first.footage.length + second.footage.length <= 10 * 60 * 60
      and every id, _ in was.versions { are_side_by_side(was.film_of(id), first.id, second.id) })
  claim if fails {
    identical(all, was)
  } else {
    has_same_versions(all, was) and every id, _ in all.versions {
      is_joined(all.film_of(id), was.film_of(id), first.id, second.id)
    }
  }

  all.check_version(open)
  if all.shared.scenes.get(first.id) != first.footage
      or all.shared.scenes.get(second.id) != second.footage {
    fail Refusal.out_of_date
  }

  var made = all.film_of(open)
  made.join_scenes(first.id, second.id)
  if not keeping_apart(all, first.id, second.id).is_empty() { fail Refusal.apart_elsewhere }

  // allow(slow-guard): it reads each scene once, as it does for any other shared change.
  all.revise(open, made)
}
