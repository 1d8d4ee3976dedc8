// A film, and every change that the editor can make to it. Other files can read its fields but not
// write them, so the claims below hold whatever the page does, and a file that breaks one isn't
// opened.
import json { Json }
import ./scenes { Length, Order, Scene, SceneId, Scenes, Timing, have_no_ties, is_only_moved }

// A change is refused as `gone` if it names something that has been deleted, as by another tab.
pub type Refusal = gone

pub type Film { pub title: Text, pub readonly scenes: Scenes = Map(), next_id: Int = 1 }
  // allow(slow-guard): even a long film has only a few hundred scenes.
  claim have_no_ties(@scenes)
  claim every id, _ in @scenes { Int(id) < @next_id }

pub Film is Json

pub fn Film.new(title: Str) -> Film { Film { title } }

pub fn Film.comes_before(self, order: Order, a: SceneId, b: SceneId) -> Bool {
  @scenes[a].rank(order) < @scenes[b].rank(order)
}

// The scenes that the audience sees, as they play.
pub fn Film.screened(self) -> List<SceneId> {
  scenes.in_order(@scenes, :screen).filter(id => not @scenes[id].is_cut)
}

// Adds a scene at the end of both orders.
pub fn Film.add_scene(edit self, title: Str, length: Length) -> SceneId {
  claim not (old @scenes).has(result) and @scenes.has(result)
  claim every id, was in old @scenes { @scenes.get(id) == was }

  id = SceneId(@next_id)
  screen_rank = scenes.rank_at_end(@scenes, :screen)
  story_rank = scenes.rank_at_end(@scenes, :story)
  @scenes[id] = Scene { title, length, screen_rank, story_rank }
  @next_id += 1
  id
}

// Moves a scene, in one order only, to just before `next`, or to the end if that's none.
pub fn Film.move_scene(edit self, order: Order, id: SceneId, next: SceneId?) {
  claim succeeds == ((old @scenes).has(id) and (if next is some(n) { (old @scenes).has(n) }))
  claim if fails { identical(self, old self) }
  claim identical(self, Film { ..old self, scenes: @scenes })
  claim every other: SceneId { @scenes.has(other) == (old @scenes).has(other) }
  claim every other, was in old @scenes { is_only_moved(@scenes[other], was, order) }

  // The rest keep their order, and those that were ahead of `next` are now ahead of this one.
  claim every a, _ in @scenes {
    every b, _ in @scenes {
      a == id or b == id or @comes_before(order, a, b) == (old self).comes_before(order, a, b)
    }
  }

  claim if succeeds {
    every other, _ in @scenes {
      other == id
        or @comes_before(order, other, id)
          == (if next is some(n) { (old self).comes_before(order, other, n) })
    }
  }

  if not @scenes.has(id) { fail Refusal.gone }
  if next is some(other) and not @scenes.has(other) { fail Refusal.gone }
  scenes.put_before(edit @scenes, order, id, next)
}

// Drops a scene from the film, or restores it to where it was.
pub fn Film.set_cut(edit self, id: SceneId, is_cut: Bool) {
  if not @scenes.has(id) { fail Refusal.gone }
  @scenes[id].is_cut = is_cut
}

pub fn Film.set_timing(edit self, id: SceneId, timing: Timing) {
  if not @scenes.has(id) { fail Refusal.gone }
  @scenes[id].timing = timing
}
