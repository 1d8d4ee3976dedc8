// Joining two scenes in every version. The result is shared, so the join is refused if any version
// keeps the two apart, since it would move, drop or restore some of that version's footage. So it
// is if any but the open one marks them differently, since it would lose one of those marks.
import ./film { Film, happens_next, is_joined, plays_next }
import ./placings { are_kept }
import ./production { Production, VersionId, has_same_versions }
import ./refusals { Refusal }
import ./scenes { SceneId }
import ./shared { Footage, placing_of }
import ./tags { Place }

must not panic

// Whether the two already run on as one scene, on each track that has either of them.
pub spec fn are_side_by_side(made: Film, first: SceneId, second: SceneId) -> Bool {
  happens_next(made, first, second)
    and (plays_next(made, first, second)
      or (made.scenes[first].is_cut and made.scenes[second].is_cut))
}

pub spec fn are_marked_alike(made: Film, first: SceneId, second: SceneId) -> Bool {
  made.scenes[first].timing == made.scenes[second].timing
}

// The versions in which the two don't run on as one.
pub fn keeping_apart(all: Production, first: SceneId, second: SceneId) -> List<VersionId> {
  require all.shared.scenes.has(first) and all.shared.scenes.has(second)

  claim every id: VersionId {
    result.has(id)
      == (all.versions.has(id) and not are_side_by_side(all.film_of(id), first, second))
  }

  all.versions.keys().filter(id => {
    made = all.film_of(id)
    are_cut = made.scenes[first].is_cut and made.scenes[second].is_cut
    not (made.is_next(:story, first, second) and (are_cut or made.is_next(:screen, first, second)))
  })
}

// The versions other than `open` in which the two have different marks, cut or not.
pub fn marking_apart(
  all: Production,
  open: VersionId,
  first: SceneId,
  second: SceneId,
) -> List<VersionId> {
  require all.shared.scenes.has(first) and all.shared.scenes.has(second)

  claim every id: VersionId {
    result.has(id)
      == (id != open
        and all.versions.has(id)
        and not are_marked_alike(all.film_of(id), first, second))
  }

  all.versions.keys().filter(id => {
    placed = all.versions[id].placings
    id != open and placed[first].timing != placed[second].timing
  })
}

// Whether each second has the mark that it had before the scene `absorbed` was joined on at `seam`.
spec fn keeps_marks(now: Film, was: Film, seam: Place, absorbed: SceneId) -> Bool {
  every place: Place {
    if was.has_place(place) {
      now.scenes.get(place.after_join(seam, absorbed).scene)?.timing
        == was.scenes[place.scene].timing
    }
  }
}

// A scene as a tab showed it. Its id alone isn't enough, since another tab may have split it or
// joined it to another.
pub data Seen { id: SceneId, footage: Footage }

// Joins two scenes that play in a row in the version that's `open`.
pub fn join(edit all: Production, open: VersionId, first: Seen, second: Seen) {
  spec was = old all
  spec are_as_seen = was.shared.scenes.get(first.id) == first.footage
    and was.shared.scenes.get(second.id) == second.footage

  claim succeeds
    == (was.versions.has(open)
      and are_as_seen
      and plays_next(was.film_of(open), first.id, second.id)
      and first.footage.length + second.footage.length <= 10 * 60 * 60
      and every id, _ in was.versions {
        are_side_by_side(was.film_of(id), first.id, second.id)
          and (id == open or are_marked_alike(was.film_of(id), first.id, second.id))
      })

  claim if fails {
    identical(all, was)
  } else {
    has_same_versions(all, was) and every id, _ in all.versions {
      is_joined(all.film_of(id), was.film_of(id), first.id, second.id)
    }
  }

  // Every second of every other version is marked as it was.
  claim if succeeds {
    seam = Place { scene: first.id, second: first.footage.length }
    every id, _ in was.versions {
      id == open or keeps_marks(all.film_of(id), was.film_of(id), seam, second.id)
    }
  }

  all.check_version(open)
  if all.shared.scenes.get(first.id) != first.footage
      or all.shared.scenes.get(second.id) != second.footage {
    fail Refusal.out_of_date
  }

  var made = all.film_of(open)
  spec parted = made
  made.join_scenes(first.id, second.id)
  if keeping_apart(all, first.id, second.id).first() is some(other) {
    prove all.versions.has(other) and not are_side_by_side(all.film_of(other), first.id, second.id)
    fail Refusal.apart_elsewhere
  }

  if marking_apart(all, open, first.id, second.id).first() is some(other) {
    prove other != open
      and all.versions.has(other)
      and not are_marked_alike(all.film_of(other), first.id, second.id)
    fail Refusal.marks_differ
  }

  prove every id, scene in made.scenes {
    parted.scenes.has(id)
      and placing_of(scene) == placing_of(parted.scenes[id])
      and all.versions[open].placings.get(id) == placing_of(scene)
  }

  // allow(slow-guard): it reads each scene once, as it does for any other shared change.
  all.revise(open, made)
  prove every id, _ in all.versions {
    is_joined(all.film_of(id), was.film_of(id), first.id, second.id)
  } by {
    join_carries_over(made, parted, first.id, second.id, all, was, id)
  }
}

// What a join does to one version's footage and moments makes a join of any other's too.
proof fn join_carries_over(
  joined: Film,
  parted: Film,
  first: SceneId,
  second: SceneId,
  now: Production,
  was: Production,
  id: VersionId,
) {
  require is_joined(joined, parted, first, second)
  require now.shared.is_of(joined) and was.shared.is_of(parted)
  require now.versions.has(id) and was.versions.has(id)
  require are_kept(now.versions[id].placings, was.versions[id].placings, joined.scenes)

  claim is_joined(now.film_of(id), was.film_of(id), first, second)
}
