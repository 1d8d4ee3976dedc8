// Joining two scenes in every version. The result is shared, so the join is refused if any version
// keeps the two apart, since it would move, drop or restore some of that version's footage. So it
// is if any but the open one marks them differently, since it would lose one of those marks.
import ./film { Film, changes_only }
import ./placings { are_kept }
import ./production { Production, VersionId, has_same_versions }
import ./refusals { Refusal }
import ./scenes { Length, Order, Scene, SceneId }
import ./shared { Footage, placing_of }
import ./tags { Place, Tag, TagId }

must not panic

// Whether both scenes play, and the second comes next on screen.
pub spec fn plays_next(film: Film, first: SceneId, second: SceneId) -> Bool {
  film.scenes.get(first) is some(a)
    and film.scenes.get(second) is some(b)
    and not a.is_cut
    and not b.is_cut
    and a.screen_rank < b.screen_rank
    and every _, other in film.scenes {
      other.is_cut or not (a.screen_rank < other.screen_rank < b.screen_rank)
    }
}

// Whether the second comes next in the story, where cut scenes count.
spec fn happens_next(film: Film, first: SceneId, second: SceneId) -> Bool {
  film.scenes.get(first) is some(a)
    and film.scenes.get(second) is some(b)
    and a.story_rank < b.story_rank
    and every _, other in film.scenes { not (a.story_rank < other.story_rank < b.story_rank) }
}

// Whether the second scene is the next on an order's track. Only the story's has the cut scenes.
fn is_next(film: Film, order: Order, first: SceneId, second: SceneId) -> Bool {
  proved require film.scenes.has(first) and film.scenes.has(second)

  claim result == match order {
    :screen => plays_next(film, first, second)
    :story => happens_next(film, first, second)
  }

  (from, to) = (film.scenes[first].rank(order), film.scenes[second].rank(order))
  from < to and film.scenes.all((id, scene) => {
    is_on_track = order == :story or not scene.is_cut
    if id == first or id == second {
      is_on_track
    } else {
      not (is_on_track and from < scene.rank(order) < to)
    }
  })
}

// Whether `now` is `was` with the second scene joined to the end of the first.
pub spec fn is_joined(now: Film, was: Film, first: SceneId, second: SceneId) -> Bool {
  was.scenes.get(first) is some(a)
    and was.scenes.get(second) is some(b)
    and changes_only(now, was, [:scenes, :tags])
    and now.scenes.get(first) is some(joined)
    and joined == Scene { ..a, length: joined.length }
    and joined.length == a.length + b.length
    and not now.scenes.has(second)
    and (every id: SceneId {
      id == first or id == second or now.scenes.get(id) == was.scenes.get(id)
    })
    // No moment is lost or doubled, and the second scene's come later by the first one's length.
    and (every id: TagId { now.tags.has(id) == was.tags.has(id) })
    and every id, tag in was.tags {
      moved = now.tags[id]
      if tag.place.scene == second {
        moved == Tag { ..tag, place: moved.place }
          and moved.place.scene == first
          and moved.place.second == tag.place.second + a.length
      } else {
        moved == tag
      }
    }
}

// Makes one scene of two that are side by side on both tracks. It keeps the first one's id.
fn join_scenes(edit film: Film, first: SceneId, second: SceneId) {
  claim succeeds
    == (plays_next(old film, first, second)
      and happens_next(old film, first, second)
      and (old film.scenes)[first].length + (old film.scenes)[second].length <= 10 * 60 * 60)
  claim if fails { identical(film, old film) } else { is_joined(film, old film, first, second) }

  if not film.scenes.has(first) or not film.scenes.has(second) { fail Refusal.gone }
  if not is_next(film, :screen, first, second) { fail Refusal.apart_on_screen }
  if not is_next(film, :story, first, second) { fail Refusal.apart_in_story }
  seam = Place { scene: first, second: film.scenes[first].length }
  length = Length.of(seam.second + film.scenes[second].length) else fail Refusal.too_long

  // The first scene grows to take in the second one's moments, and the second then goes empty.
  film.edit_scene(first, copy film.scenes[first].title, length)
  spec lengthened = film
  moving = film.tags.filter((_, tag) => tag.place.scene == second)
  for id, tag in moving {
    invariant changes_only(film, lengthened, [:tags])
    invariant every other: TagId { film.tags.has(other) == lengthened.tags.has(other) }
    invariant every other, was in lengthened.tags {
      is_moved = moving.has(other) and not _rest.has(other)
      film.tags[other]
        == if is_moved { Tag { ..was, place: was.place.after_join(seam, second) } } else { was }
    }

    film.edit_tag(id, Tag { ..copy tag, place: tag.place.after_join(seam, second) })
  }

  film.delete_scene(second)
}

// Whether the two already run on as one scene, on each track that has either of them.
pub spec fn are_side_by_side(made: Film, first: SceneId, second: SceneId) -> Bool {
  happens_next(made, first, second)
    and (plays_next(made, first, second)
      or (made.scenes[first].is_cut and made.scenes[second].is_cut))
}

pub spec fn are_marked_alike(made: Film, first: SceneId, second: SceneId) -> Bool {
  made.scenes[first].timing == made.scenes[second].timing
}

// The versions in which the two don't run on as one.
fn versions_keeping_apart(all: Production, first: SceneId, second: SceneId) -> List<VersionId> {
  require all.shared.scenes.has(first) and all.shared.scenes.has(second)

  claim every id: VersionId {
    result.has(id)
      == (all.versions.has(id) and not are_side_by_side(all.film_of(id), first, second))
  }

  all.versions.keys().filter(id => {
    made = all.film_of(id)
    are_cut = made.scenes[first].is_cut and made.scenes[second].is_cut
    not (is_next(made, :story, first, second)
      and (are_cut or is_next(made, :screen, first, second)))
  })
}

// The versions other than `open` in which the two have different marks, cut or not.
fn versions_with_differing_marks(
  all: Production,
  open: VersionId,
  first: SceneId,
  second: SceneId,
) -> List<VersionId> {
  require all.shared.scenes.has(first) and all.shared.scenes.has(second)

  claim every id: VersionId {
    result.has(id)
      == (id != open
        and all.versions.has(id)
        and not are_marked_alike(all.film_of(id), first, second))
  }

  all.versions.keys().filter(id => {
    placed = all.versions[id].placings
    id != open and placed[first].timing != placed[second].timing
  })
}

// Whether each second has the mark that it had before the scene `absorbed` was joined on at `seam`.
spec fn keeps_marks(now: Film, was: Film, seam: Place, absorbed: SceneId) -> Bool {
  every place: Place {
    if was.has_place(place) {
      now.scenes.get(place.after_join(seam, absorbed).scene)?.timing
        == was.scenes[place.scene].timing
    }
  }
}

// A scene as a tab showed it. Its id alone isn't enough, since another tab may have split it or
// joined it to another.
pub data Seen { id: SceneId, footage: Footage }

// A join fails with this if other versions are in its way, and otherwise with a Refusal.
pub data Objections { apart_in: List<VersionId>, marks_differ_in: List<VersionId> }

// Joins two scenes that play in a row in the version that's `open`.
pub fn join(edit all: Production, open: VersionId, first: Seen, second: Seen) {
  spec was = old all
  spec are_as_seen = was.shared.scenes.get(first.id) == first.footage
    and was.shared.scenes.get(second.id) == second.footage

  claim succeeds
    == (was.versions.has(open)
      and are_as_seen
      and plays_next(was.film_of(open), first.id, second.id)
      and first.footage.length + second.footage.length <= 10 * 60 * 60
      and every id, _ in was.versions {
        are_side_by_side(was.film_of(id), first.id, second.id)
          and (id == open or are_marked_alike(was.film_of(id), first.id, second.id))
      })

  claim if fails {
    identical(all, was)
  } else {
    has_same_versions(all, was) and every id, _ in all.versions {
      is_joined(all.film_of(id), was.film_of(id), first.id, second.id)
    }
  }

  // The message can name every version that's in the way, for either reason, and no other.
  claim if fails Objections { apart_in, marks_differ_in } {
    every id: VersionId {
      is_other = id != open and was.versions.has(id)
      apart_in.has(id) == (is_other and not are_side_by_side(was.film_of(id), first.id, second.id))
        and marks_differ_in.has(id)
          == (is_other and not are_marked_alike(was.film_of(id), first.id, second.id))
    }
  }

  // Every second of every other version is marked as it was.
  claim if succeeds {
    seam = Place { scene: first.id, second: first.footage.length }
    every id, _ in was.versions {
      id == open or keeps_marks(all.film_of(id), was.film_of(id), seam, second.id)
    }
  }

  all.check_version(open)
  if all.shared.scenes.get(first.id) != first.footage
      or all.shared.scenes.get(second.id) != second.footage {
    fail Refusal.out_of_date
  }

  var made = all.film_of(open)
  spec parted = made
  join_scenes(edit made, first.id, second.id)
  apart_in = versions_keeping_apart(all, first.id, second.id)
  marks_differ_in = versions_with_differing_marks(all, open, first.id, second.id)
  if (apart_in.first() else marks_differ_in.first()) is some(other) {
    prove all.versions.has(other)
      and (not are_side_by_side(all.film_of(other), first.id, second.id)
        or (other != open and not are_marked_alike(all.film_of(other), first.id, second.id)))
    fail Objections { apart_in, marks_differ_in }
  }

  prove every id, scene in made.scenes {
    parted.scenes.has(id)
      and placing_of(scene) == placing_of(parted.scenes[id])
      and all.versions[open].placings.get(id) == placing_of(scene)
  }

  // allow(slow-guard): it reads each scene once, as it does for any other shared change.
  all.revise(open, made)
  prove every id, _ in all.versions {
    is_joined(all.film_of(id), was.film_of(id), first.id, second.id)
  } by {
    join_carries_over(made, parted, first.id, second.id, all, was, id)
  }
}

// What a join does to one version's footage and moments makes a join of any other's too.
proof fn join_carries_over(
  joined: Film,
  parted: Film,
  first: SceneId,
  second: SceneId,
  now: Production,
  was: Production,
  id: VersionId,
) {
  require is_joined(joined, parted, first, second)
  require now.shared.is_of(joined) and was.shared.is_of(parted)
  require now.versions.has(id) and was.versions.has(id)
  require are_kept(now.versions[id].placings, was.versions[id].placings, joined.scenes)

  claim is_joined(now.film_of(id), was.film_of(id), first, second)
}
