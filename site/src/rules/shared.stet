// What all the versions of a film have in common, and how one of them places its scenes.
import json { Json }
import ./cast { Cast, are_in_cast }
import ./film { Film, take_id }
import ./ranks { Ranked }
import ./refusals { Refusal }
import ./scenes { Length, Order, Scene, SceneId, Scenes, Timing }
import ./tags { Fact, FactId, Place, Tag, TagId }

must not panic

// The two sides of a Scene: what's the same in every version, and what each has for itself.
pub data Footage { title: Text, length: Length }
pub data Placing { timing: Timing, is_cut: Bool, screen_rank: Int, story_rank: Int }

pub Placing is Ranked {
  fn rank(self, order: Order) -> Int {
    match order {
      :screen => @screen_rank
      :story => @story_rank
    }
  }

  spec fn is_only_moved(self, was: Placing, order: Order) -> Bool {
    match order {
      :screen => self == Placing { ..was, screen_rank: @screen_rank }
      :story => self == Placing { ..was, story_rank: @story_rank }
    }
  }

  fn set_rank(edit self, order: Order, rank: Int) {
    match order {
      :screen => @screen_rank = rank
      :story => @story_rank = rank
    }
  }
}

pub type Placings = Map<SceneId, Placing>

// It keeps those of a film's claims that hold however the scenes are placed.
pub type Shared {
  pub readonly title: Text,
  pub readonly characters: Cast,
  pub readonly facts: Map<FactId, Fact>,
  pub readonly scenes: Map<SceneId, Footage>,
  pub readonly tags: Map<TagId, Tag>,
  pub readonly next_id: Int,
}
  claim every _, tag in @tags {
    @scenes.get(tag.place.scene) is some(scene) and 0 <= tag.place.second < scene.length
  }
  claim every _, tag in @tags {
    @facts.has(tag.fact) and (if tag.act.actor() is some(actor) { @characters.has(actor) })
  }
  // allow(slow-guard): each list is read once, so the time only grows with the file's size.
  claim every _, tag in @tags { are_in_cast(@characters, tag.present) }
  // allow(slow-guard): the same goes for these lists.
  claim every _, fact in @facts { are_in_cast(@characters, fact.known_to) }
  claim every id, _ in @characters { Int(id) < @next_id }
  claim every id, _ in @facts { Int(id) < @next_id }
  claim every id, _ in @scenes { Int(id) < @next_id }
  claim every id, _ in @tags { Int(id) < @next_id }

pub Footage is Json
pub Placing is Json
pub Shared is Json

pub fn Shared.new(film: Film) -> Shared {
  claim result.is_of(film)

  var footage = Map<SceneId, Footage>()
  for id, scene in film.scenes { footage[id] = footage_of(scene) }
  Shared {
    title: film.title,
    characters: film.characters,
    facts: film.facts,
    scenes: footage,
    tags: film.tags,
    next_id: film.next_id,
  }
}

// Whether nothing differs but the counter for ids.
pub spec fn Shared.is_copy_of(self, other: Shared) -> Bool {
  identical(self, Shared { ..other, next_id: @next_id })
}

// Sees to it that no id below this one is given out from now on.
pub fn Shared.skip_ids(edit self, next_id: Int) {
  claim @is_copy_of(old self) and @next_id == max(old @next_id, next_id)

  @next_id = max(@next_id, next_id)
}

// Each version then has to place the new scene.
pub fn Shared.add_scene(edit self, footage: Footage) -> SceneId {
  id = SceneId(take_id(edit @next_id))
  @scenes[id] = footage
  id
}

pub fn Shared.can_split(self, cut: Place) -> Bool {
  claim result == (@scenes.get(cut.scene) is some(whole) and 0 < cut.second < whole.length)

  scene = @scenes.get(cut.scene) else return false
  cut.second > 0 and cut.second < scene.length
}

// Shares out a scene's length and its moments. Each version then has to place the second half.
pub fn Shared.split_scene(edit self, cut: Place, second_title: Str) -> SceneId {
  if not @can_split(cut) { fail Refusal.empty_half }
  second_half = SceneId(take_id(edit @next_id))
  @scenes[second_half] = Footage {
    title: second_title,
    length: @scenes[cut.scene].length - cut.second,
  }

  @scenes[cut.scene].length = cut.second
  for _, edit tag in @tags { tag.place = tag.place.after_split(cut, second_half) }
  second_half
}

// Whether a film has just these things, however it places its scenes.
pub spec fn Shared.is_of(self, film: Film) -> Bool {
  @title == film.title
    and identical(@characters, film.characters)
    and identical(@facts, film.facts)
    and identical(@tags, film.tags)
    and @next_id == film.next_id
    and (every id: SceneId { @scenes.has(id) == film.scenes.has(id) })
    and every id, scene in film.scenes { @scenes[id] == footage_of(scene) }
}

// Whether each of the scenes is placed, no other is, and no two tie in either order.
pub spec fn Shared.is_placed_by(self, placings: Placings) -> Bool {
  (every id, _ in @scenes { placings.has(id) })
    and (every id, _ in placings { @scenes.has(id) })
    and every a, first in placings {
      every b, second in placings {
        a == b
          or (first.screen_rank != second.screen_rank and first.story_rank != second.story_rank)
      }
    }
}

pub fn Shared.placed(self, placings: Placings) -> Scenes {
  proved require @is_placed_by(placings)

  claim every id: SceneId { result.has(id) == @scenes.has(id) }
  claim every id, scene in result {
    footage_of(scene) == @scenes[id] and placing_of(scene) == placings[id]
  }

  var all = Map<SceneId, Scene>()
  for id, footage in @scenes {
    Placing { timing, is_cut, screen_rank, story_rank } = placings[id]
    all[id] = Scene {
      title: footage.title,
      length: footage.length,
      timing,
      is_cut,
      screen_rank,
      story_rank,
    }
  }

  all
}

pub fn placings_of(all: Scenes) -> Placings {
  claim every id: SceneId { result.has(id) == all.has(id) }
  claim every id, scene in all { result[id] == placing_of(scene) }

  var placings = Map<SceneId, Placing>()
  for id, scene in all { placings[id] = placing_of(scene) }
  placings
}

fn footage_of(scene: Scene) -> Footage { Footage { title: scene.title, length: scene.length } }

pub fn placing_of(scene: Scene) -> Placing {
  Placing {
    timing: scene.timing,
    is_cut: scene.is_cut,
    screen_rank: scene.screen_rank,
    story_rank: scene.story_rank,
  }
}
