// The sums on ranks that moving, adding and splitting a scene all use. A Scene and a Placing each
// have a rank in both orders.
import ./scenes { Order, SceneId }

must not panic

pub trait Ranked {
  pure rank(self, order: Order) -> Int

  // Whether the two are the same in all but their rank in this order.
  spec is_only_moved(self, was: Self, order: Order) -> Bool

  pure set_rank(edit self, order: Order, rank: Int)
    claim @rank(order) == rank and @is_only_moved(old self, order)
}

// Whether every rank in this order can go up by one. Only a file that was edited by hand gets near.
internal fn has_spare_rank<T: Ranked>(all: Map<SceneId, T>, order: Order) -> Bool {
  claim result == every _, scene in all { scene.rank(order) < Int.max_value() }

  all.all((_, scene) => scene.rank(order) < Int.max_value())
}

// A rank that comes after every scene's.
internal fn rank_at_end<T: Ranked>(all: Map<SceneId, T>, order: Order) -> Int {
  proved require has_spare_rank(all, order)

  claim every _, scene in all { scene.rank(order) < result }

  var rank = 0
  for _, scene in all { rank = max(rank, scene.rank(order) + 1) }
  rank
}

// Frees a rank, by pushing back the scene that has it and all that come later.
internal fn make_room<T: Ranked>(edit all: Map<SceneId, T>, order: Order, rank: Int) {
  proved require has_spare_rank(all, order)

  claim every id: SceneId { all.has(id) == (old all).has(id) }
  claim every id, was in old all {
    if was.rank(order) < rank {
      identical(all[id], was)
    } else {
      all[id].is_only_moved(was, order) and all[id].rank(order) == was.rank(order) + 1
    }
  }

  for _, edit scene in all {
    if scene.rank(order) >= rank { scene.set_rank(order, scene.rank(order) + 1) }
  }
}
