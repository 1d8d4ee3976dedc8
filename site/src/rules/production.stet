// A film with all its versions, which is what's saved. The other rules work on a Film, which is one
// version's view of it. So an edit takes that out with `film_of`, and puts it back with `recut` or
// `revise`. Adding or splitting a scene is done here, since every version has to place the new one.
import json { Json }
import unicode
import ./film { Film }
import ./placings {
  are_kept, has_spare_ranks, is_put_after, is_put_last, keep_only, put_after, put_last,
}
import ./refusals { Refusal }
import ./scenes { Length, Order, SceneId }
import ./shared { Footage, Placings, Shared, placing_of, placings_of }
import ./tags { Place, Tag, TagId }

must not panic

pub type VersionId = distinct Int
pub data Version { name: Text, placings: Placings }

// Every film numbers its things alike, so an id only names one along with its film's id.
pub type FilmId = distinct Int

// The versions are listed oldest first.
pub type Production {
  pub readonly shared: Shared,
  pub readonly versions: Map<VersionId, Version>,
  // A film gets this as it takes another's place. A browser's first film has none, nor has a file.
  pub readonly given_id: FilmId? = none,
}
  claim @versions.size > 0
  // allow(slow-guard): even a long film has only a few hundred scenes.
  claim every _, version in @versions { @shared.is_placed_by(version.placings) }

pub FilmId is Json
pub VersionId is Json
pub Version is Json

pub Production is Json {
  is_saved = true
  version = 3
  fn upgrade(take old: Film) -> Production { Production(old) }
}

pub fn Production.new(film: Film) -> Production {
  claim result.versions.size == 1 and result.versions[result.first()].name == "First cut"
  claim are_alike(result.film_of(result.first()), film)

  var versions = Map<VersionId, Version>()
  versions[VersionId(0)] = Version { name: "First cut", placings: placings_of(film.scenes) }
  Production { shared: Shared(film), versions }
}

pub fn Production.id(self) -> FilmId { @given_id else FilmId(0) }

pub fn Production.with_id(self, given_id: FilmId?) -> Production { Production { ..self, given_id } }

// Goes to the state that Undo or Redo has kept. Within one film the counter for ids doesn't go
// back, so an id that was given out, and that another tab may still hold, never names anything
// else.
pub fn Production.return_to(edit self, kept: Production) {
  claim @id() == kept.id() and identical(@versions, kept.versions)
  claim @shared.is_copy_of(kept.shared) and @shared.next_id >= kept.shared.next_id
  claim if @id() == old @id() { @shared.next_id >= old @shared.next_id }

  var common = copy kept.shared
  if kept.id() == @id() { common.skip_ids(@shared.next_id) }
  self = Production { ..kept, shared: common }
}

// Whether the two are the same, apart from the films' ids and their counters.
pub fn Production.has_same_work(self, other: Production) -> Bool {
  if @versions != other.versions { return false }
  var mine = copy @shared, theirs = copy other.shared
  mine.skip_ids(theirs.next_id)
  theirs.skip_ids(mine.next_id)
  mine == theirs
}

pub fn Production.first(self) -> VersionId {
  claim @versions.has(result)

  @versions.keys()[0]
}

pub fn Production.film_of(self, id: VersionId) -> Film {
  require @versions.has(id)

  claim @shared.is_of(result)
  claim every scene_id, scene in result.scenes {
    placing_of(scene) == @versions[id].placings[scene_id]
  }

  Film.of(@shared, @versions[id].placings)
}

// The versions other than `open` in which a scene plays.
pub fn Production.also_playing(self, scene: SceneId, open: VersionId) -> List<VersionId> {
  claim every id: VersionId {
    result.has(id)
      == (id != open
        and @versions.has(id)
        and @film_of(id).scenes.get(scene) is some(found)
        and not found.is_cut)
  }

  @versions.keys().filter(id => id != open and @versions[id].placings.get(scene)?.is_cut == false)
}

// Whether two films are the same, apart from the order in which their scenes are listed.
pub spec fn are_alike(a: Film, b: Film) -> Bool {
  film.changes_only(a, b, [:scenes])
    and a.next_id == b.next_id
    and every id: SceneId { a.scenes.get(id) == b.scenes.get(id) }
}

// Whether it's the same film, with its versions in the same order and under the same names.
pub spec fn has_same_versions(now: Production, was: Production) -> Bool {
  now.id() == was.id()
    and now.versions.keys() == was.versions.keys()
    and every id, version in was.versions { now.versions[id].name == version.name }
}

// Whether what's shared, and every version but this one, is just as it was.
pub spec fn leaves_the_rest(now: Production, was: Production, id: VersionId) -> Bool {
  now.id() == was.id() and identical(now.shared, was.shared) and every other: VersionId {
    other == id or identical(now.versions.get(other), was.versions.get(other))
  }
}

// Puts back a version's film, in which scenes have been moved, dropped, restored or marked.
pub fn Production.recut(edit self, id: VersionId, film: Film) {
  require @versions.has(id) and Shared(film) == @shared

  claim every scene: SceneId { @film_of(id).scenes.get(scene) == film.scenes.get(scene) }
  claim leaves_the_rest(self, old self, id) and has_same_versions(self, old self)

  @versions[id].placings = placings_of(film.scenes)
}

// Puts back a version's film, in which what's shared has been changed. It may have lost scenes.
pub fn Production.revise(edit self, id: VersionId, film: Film) {
  require @versions.has(id)
  require every scene_id, scene in film.scenes {
    @versions[id].placings.get(scene_id) == placing_of(scene)
  }

  claim are_alike(@film_of(id), film) and has_same_versions(self, old self)
  claim @shared.is_of(film)
  claim every other, version in old @versions {
    are_kept(@versions[other].placings, version.placings, film.scenes)
  }

  var versions = copy @versions
  for _, edit version in versions { keep_only(edit version.placings, film.scenes) }
  self = Production { ..self, shared: Shared(film), versions }
}

spec fn has_room_everywhere(all: Production) -> Bool {
  all.shared.next_id < Int.max_value()
    and every _, version in all.versions { has_spare_ranks(version.placings) }
}

fn Production.check_spare_ranks(self) {
  if @versions.any((_, version) => not has_spare_ranks(version.placings)) { fail Refusal.full }
}

// Whether `now` is `was` with one more scene, which is unmarked and last in both orders.
pub spec fn is_added(now: Film, was: Film, id: SceneId, is_cut: Bool) -> Bool {
  now.scenes.get(id) is some(added)
    and not was.scenes.has(id)
    and film.is_scene_set(now, was, id, added)
    and added.is_cut == is_cut
    and added.timing == :in_order
    and every _, scene in was.scenes {
      every order: Order { scene.rank(order) < added.rank(order) }
    }
}

// Adds a scene to every version, which plays only in the one that's `open`.
pub fn Production.add_scene(edit self, open: VersionId, title: Str, length: Length) -> SceneId {
  claim succeeds == ((old @versions).has(open) and has_room_everywhere(old self))
  claim if fails {
    identical(self, old self)
  } else {
    has_same_versions(self, old self) and every id, _ in @versions {
      is_added(@film_of(id), (old self).film_of(id), result, id != open)
    }
  }

  claim if succeeds {
    @shared.scenes[result].title == title and @shared.scenes[result].length == length
  }

  @check_version(open)
  @check_spare_ranks()
  var common = copy @shared, versions = copy @versions
  added = common.add_scene(Footage { title, length })
  for id, edit version in versions { put_last(edit version.placings, added, id != open) }
  prove every id, version in @versions {
    is_put_last(versions[id].placings, version.placings, added, id != open)
  }

  self = Production { ..self, shared: common, versions }
  added
}

// Whether `now` is `was` with a scene split at `cut`.
pub spec fn is_split(now: Film, was: Film, cut: Place, second_half: SceneId) -> Bool {
  // No moment is lost or doubled. Each of the scene's is in one half, at the instant that it was.
  has_same_moments = (every id: TagId { now.tags.has(id) == was.tags.has(id) })
    and every id, tag in was.tags {
      is_after_cut = tag.place.scene == cut.scene and tag.place.second >= cut.second
      moved = Place { scene: second_half, second: tag.place.second - cut.second }
      now.tags[id] == if is_after_cut { Tag { ..tag, place: moved } } else { tag }
    }

  film.changes_only(now, was, [:scenes, :tags])
    and has_same_moments
    and scenes.are_split(now.scenes, was.scenes, cut.scene, cut.second, second_half)
}

// Splits a scene in two, side by side in both orders of every version. The first half keeps the
// scene's id, and the second's is returned. A moment that's exactly at the cut opens the second.
pub fn Production.split_scene(edit self, cut: Place, second_title: Str) -> SceneId {
  spec has_two_halves =
    (old @shared).scenes.get(cut.scene) is some(whole) and 0 < cut.second < whole.length
  claim succeeds == (has_two_halves and has_room_everywhere(old self))
  claim if fails {
    identical(self, old self)
  } else {
    has_same_versions(self, old self)
      and every id, _ in @versions { is_split(@film_of(id), (old self).film_of(id), cut, result) }
  }

  claim if succeeds { @shared.scenes[result].title == second_title }

  var common = copy @shared
  second_half = common.split_scene(cut, second_title)
  @check_spare_ranks()
  var versions = copy @versions
  for _, edit version in versions { put_after(edit version.placings, cut.scene, second_half) }
  prove every id, version in @versions {
    is_put_after(versions[id].placings, version.placings, cut.scene, second_half)
  }

  self = Production { ..self, shared: common, versions }
  second_half
}

// Names are compared as characters' are. No edit makes two alike, but a file isn't checked for
// that.
pub spec fn is_free_name(all: Production, name: Str, owner: VersionId) -> Bool {
  not unicode.trim(name).is_empty() and every id, version in all.versions {
    id == owner or unicode.name_key(version.name) != unicode.name_key(name)
  }
}

fn Production.check_name(self, name: Str, owner: VersionId) {
  if unicode.trim(name).is_empty() { fail Refusal.blank_name }
  wanted = unicode.name_key(name)
  if @versions.any((id, version) => id != owner and unicode.name_key(version.name) == wanted) {
    fail Refusal.same_name
  }
}

pub fn Production.check_version(self, id: VersionId) {
  claim succeeds == @versions.has(id)

  if not @versions.has(id) { fail Refusal.version_gone }
}

// Lists a copy of the version `from` last. The caller picks its id at random, so that no tab takes
// a new version for an undone one that it still shows.
pub fn Production.add_version(edit self, id: VersionId, name: Str, from: VersionId) {
  claim succeeds
    == ((old @versions).has(from)
      and not (old @versions).has(id)
      and is_free_name(old self, name, id))
  claim if fails {
    identical(self, old self)
  } else {
    @versions.keys() == (old @versions).keys() + [id]
      and @versions[id].name == name
      and identical(@versions[id].placings, @versions[from].placings)
      and leaves_the_rest(self, old self, id)
  }

  @check_version(from)
  if @versions.has(id) { fail Refusal.clash }
  @check_name(name, id)
  @versions[id] = Version { name, placings: @versions[from].placings }
}

pub fn Production.rename_version(edit self, id: VersionId, name: Str) {
  claim succeeds == ((old @versions).has(id) and is_free_name(old self, name, id))
  claim if fails {
    identical(self, old self)
  } else {
    @versions.keys() == (old @versions).keys()
      and @versions[id].name == name
      and identical(@versions[id].placings, (old @versions)[id].placings)
      and leaves_the_rest(self, old self, id)
  }

  @check_version(id)
  @check_name(name, id)
  @versions[id].name = name
}

pub fn Production.delete_version(edit self, id: VersionId) {
  claim succeeds == ((old @versions).has(id) and old @versions.size > 1)
  claim if fails {
    identical(self, old self)
  } else {
    @versions.keys() == (old @versions).keys().filter(other => other != id)
      and leaves_the_rest(self, old self, id)
  }

  @check_version(id)
  if @versions.size == 1 { fail Refusal.only_version }
  @versions.retain((other, _) => other != id)
}
