// A film with all its versions, which is what's saved. The other rules work on a Film, which is one
// version's view of it. So an edit takes that out with `film_of`, and puts it back with `recut` or
// `revise`.
import json { Json }
import unicode
import ./film { Film, Refusal }
import ./scenes { SceneId }
import ./shared { Placings, Shared, placing_of, placings_of }

must not panic

pub type VersionId = distinct Int
pub data Version { name: Text, placings: Placings }

// The versions are listed oldest first.
pub type Production { pub readonly shared: Shared, pub readonly versions: Map<VersionId, Version> }
  claim @versions.size > 0
  // allow(slow-guard): even a long film has only a few hundred scenes.
  claim every _, version in @versions { @shared.is_placed_by(version.placings) }

pub VersionId is Json
pub Version is Json

pub Production is Json {
  is_saved = true
  version = 3
  fn upgrade(take old: Film) -> Production { Production(old) }
}

pub fn Production.new(film: Film) -> Production {
  claim result.versions.size == 1 and result.versions[result.first()].name == "First cut"
  claim are_alike(result.film_of(result.first()), film)

  var versions = Map<VersionId, Version>()
  versions[VersionId(0)] = Version { name: "First cut", placings: placings_of(film.scenes) }
  Production { shared: Shared(film), versions }
}

pub fn Production.first(self) -> VersionId {
  claim @versions.has(result)

  @versions.key_at(0)
}

pub fn Production.film_of(self, id: VersionId) -> Film {
  require @versions.has(id)

  claim @shared.is_of(result)
  claim every scene_id, scene in result.scenes {
    placing_of(scene) == @versions[id].placings[scene_id]
  }

  Film.of(@shared, @versions[id].placings)
}

// Whether two films are the same, apart from the order in which their scenes are listed.
pub spec fn are_alike(a: Film, b: Film) -> Bool {
  film.changes_only(a, b, [:scenes])
    and a.next_id == b.next_id
    and every id: SceneId { a.scenes.get(id) == b.scenes.get(id) }
}

// Whether the same versions are listed, in the same order and under the same names.
spec fn has_same_versions(now: Production, was: Production) -> Bool {
  now.versions.keys() == was.versions.keys()
    and every id, version in was.versions { now.versions[id].name == version.name }
}

// Whether what's shared, and every version but this one, is just as it was.
spec fn leaves_the_rest(now: Production, was: Production, id: VersionId) -> Bool {
  identical(now.shared, was.shared) and every other: VersionId {
    other == id or identical(now.versions.get(other), was.versions.get(other))
  }
}

// Puts back a version's film, in which scenes have been moved, dropped, restored or marked.
pub fn Production.recut(edit self, id: VersionId, film: Film) {
  require @versions.has(id) and Shared(film) == @shared

  claim every scene: SceneId { @film_of(id).scenes.get(scene) == film.scenes.get(scene) }
  claim leaves_the_rest(self, old self, id) and has_same_versions(self, old self)

  @versions[id].placings = placings_of(film.scenes)
}

// Puts back a version's film, in which what's shared has been changed. It may have lost scenes.
pub fn Production.revise(edit self, id: VersionId, film: Film) {
  require @versions.has(id)
  require every scene_id, scene in film.scenes {
    @versions[id].placings.get(scene_id) == placing_of(scene)
  }

  claim are_alike(@film_of(id), film) and has_same_versions(self, old self)
  claim every other, version in @versions {
    @shared.is_of(film) and every scene, placing in version.placings {
      (old @versions)[other].placings.get(scene) == placing
    }
  }

  @shared = Shared(film)
  for _, edit version in @versions {
    version.placings.retain((scene, _) => film.scenes.has(scene))
  }
}

// Names are compared as characters' are. No edit makes two alike, but a file isn't checked for
// that.
spec fn is_free_name(all: Production, name: Str, owner: VersionId) -> Bool {
  not unicode.trim(name).is_empty() and every id, version in all.versions {
    id == owner or unicode.name_key(version.name) != unicode.name_key(name)
  }
}

fn Production.check_name(self, name: Str, owner: VersionId) {
  if unicode.trim(name).is_empty() { fail Refusal.blank_name }
  wanted = unicode.name_key(name)
  if @versions.any((id, version) => id != owner and unicode.name_key(version.name) == wanted) {
    fail Refusal.same_name
  }
}

pub fn Production.check_version(self, id: VersionId) {
  claim succeeds == @versions.has(id)

  if not @versions.has(id) { fail Refusal.version_gone }
}

// Lists a copy of the version `from` last. The caller picks its id, since a counter would go back
// with Undo, and another tab could then take a new version for one that it still shows.
pub fn Production.add_version(edit self, id: VersionId, name: Str, from: VersionId) {
  claim succeeds
    == ((old @versions).has(from)
      and not (old @versions).has(id)
      and is_free_name(old self, name, id))
  claim if fails {
    identical(self, old self)
  } else {
    @versions.keys() == (old @versions).keys() + [id]
      and @versions[id].name == name
      and identical(@versions[id].placings, @versions[from].placings)
      and leaves_the_rest(self, old self, id)
  }

  @check_version(from)
  if @versions.has(id) { fail Refusal.clash }
  @check_name(name, id)
  @versions[id] = Version { name, placings: @versions[from].placings }
}

pub fn Production.rename_version(edit self, id: VersionId, name: Str) {
  claim succeeds == ((old @versions).has(id) and is_free_name(old self, name, id))
  claim if fails {
    identical(self, old self)
  } else {
    @versions.keys() == (old @versions).keys()
      and @versions[id].name == name
      and identical(@versions[id].placings, (old @versions)[id].placings)
      and leaves_the_rest(self, old self, id)
  }

  @check_version(id)
  @check_name(name, id)
  @versions[id].name = name
}

pub fn Production.delete_version(edit self, id: VersionId) {
  claim succeeds == ((old @versions).has(id) and old @versions.size > 1)
  claim if fails {
    identical(self, old self)
  } else {
    @versions.keys() == (old @versions).keys().filter(other => other != id)
      and leaves_the_rest(self, old self, id)
  }

  @check_version(id)
  if @versions.size == 1 { fail Refusal.only_version }
  @versions.retain((other, _) => other != id)
}
