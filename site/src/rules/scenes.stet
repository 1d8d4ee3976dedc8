// A film's scenes, and the two orders that they stand in. Each scene carries its own rank in both,
// so neither order can lose a scene or hold it twice.
import json { Json }
import ./ranks { Ranked, has_spare_rank, make_room, rank_at_end }

// No scene is longer than this many seconds, which is ten hours.
pub const max_length = 36_000

pub type SceneId = distinct Int
pub type Length = Int where 1 <= it <= max_length

// The audience meets scenes in screen order, and the characters live them in story order.
pub type Order = screen | story

// The editor's mark on a scene that's meant to play out of its time.
pub table Timing | label: Str {
  in_order       | "In order"
  flashback      | "Flashback"
  flash_forward  | "Flash-forward"
}

// Only the order of the ranks matters, so they may have gaps. A scene that's cut keeps both of
// them, which is how it finds its way back.
pub data Scene {
  title: Text,
  length: Length,
  timing: Timing = :in_order,
  is_cut: Bool = false,
  screen_rank: Int = 0,
  story_rank: Int = 0,
}

pub type Scenes = Map<SceneId, Scene>

pub SceneId is Json
pub Timing is Json
pub Scene is Json

pub Scene is Ranked {
  fn rank(self, order: Order) -> Int {
    claim result == if order == :screen { @screen_rank } else { @story_rank }

    match order {
      :screen => @screen_rank
      :story => @story_rank
    }
  }

  spec fn is_only_moved(self, was: Scene, order: Order) -> Bool {
    match order {
      :screen => self == Scene { ..was, screen_rank: @screen_rank }
      :story => self == Scene { ..was, story_rank: @story_rank }
    }
  }

  fn set_rank(edit self, order: Order, rank: Int) {
    match order {
      :screen => @screen_rank = rank
      :story => @story_rank = rank
    }
  }
}

pub spec fn have_no_ties(scenes: Scenes) -> Bool {
  every a, first in scenes {
    every b, second in scenes {
      a == b or (first.screen_rank != second.screen_rank and first.story_rank != second.story_rank)
    }
  }
}

// Whether each of these scenes comes before all that follow it in the list.
pub spec fn are_in_order(scenes: Scenes, order: Order, ids: [SceneId]) -> Bool {
  (every id in ids { scenes.has(id) }) and every later in 0..ids.size {
    every earlier in 0..later {
      scenes[ids[earlier]].rank(order) < scenes[ids[later]].rank(order)
    }
  }
}

// Every scene, cut or not, from first to last.
pub fn in_order(scenes: Scenes, order: Order) -> List<SceneId> {
  claim is_permutation(result, scenes.keys())
  claim every i in 1..result.size {
    scenes[result[i - 1]].rank(order) <= scenes[result[i]].rank(order)
  }

  claim if have_no_ties(scenes) { are_in_order(scenes, order, result) }

  scenes.keys().sorted_by(id => scenes[id].rank(order))
}

// Puts a scene just before `next`, or last if that's none.
pub fn put_before(edit scenes: Scenes, order: Order, id: SceneId, next: SceneId?) {
  require scenes.has(id)
  require if next is some(other) { scenes.has(other) }
  proved require has_spare_rank(scenes, order)

  rank = if next is some(other) { scenes[other].rank(order) } else { rank_at_end(scenes, order) }
  make_room(edit scenes, order, rank)
  scenes[id].set_rank(order, rank)
}

// Whether `rest` is new, has the part of scene `id` from this second on, and follows it at once in
// both orders. Both halves keep the scene's marks, and every other scene is as it was.
pub spec fn are_split(now: Scenes, was: Scenes, id: SceneId, second: Int, rest: SceneId) -> Bool {
  was.has(id)
    and not was.has(rest)
    and (every other: SceneId { now.has(other) == (was.has(other) or other == rest) })
    and now[rest].length == was[id].length - second
    and now[rest].is_cut == was[id].is_cut
    and now[rest].timing == was[id].timing
    and (every order: Order { now[rest].rank(order) == was[id].rank(order) + 1 })
    and every other, scene in was {
      now[other].length == (if other == id { second } else { scene.length })
        and now[other].title == scene.title
        and now[other].is_cut == scene.is_cut
        and now[other].timing == scene.timing
        and every order: Order {
          shift = if scene.rank(order) > was[id].rank(order) { 1 } else { 0 }
          now[other].rank(order) == scene.rank(order) + shift
        }
    }
}
