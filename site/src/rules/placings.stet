// How each version places a scene that has been added or split off, and lets go of a deleted one.
import ./ranks { has_spare_rank, make_room, rank_at_end }
import ./scenes { SceneId, Scenes }
import ./shared { Placing, Placings }

must not panic

// A new scene needs a rank in both orders.
pub fn has_spare_ranks(all: Placings) -> Bool {
  claim result == every _, placing in all {
    placing.screen_rank < Int.max_value() and placing.story_rank < Int.max_value()
  }

  has_spare_rank(all, :screen) and has_spare_rank(all, :story)
}

pub spec fn is_put_last(now: Placings, was: Placings, id: SceneId, is_cut: Bool) -> Bool {
  (every other: SceneId { other == id or now.get(other) == was.get(other) })
    and now.get(id) is some(added)
    and added.is_cut == is_cut
    and added.timing == :in_order
    and every _, placing in was {
      placing.screen_rank < added.screen_rank and placing.story_rank < added.story_rank
    }
}

pub fn put_last(edit all: Placings, id: SceneId, is_cut: Bool) {
  proved require has_spare_ranks(all)

  claim is_put_last(all, old all, id, is_cut)

  (screen_rank, story_rank) = (rank_at_end(all, :screen), rank_at_end(all, :story))
  all[id] = Placing { timing: :in_order, is_cut, screen_rank, story_rank }
}

pub spec fn is_put_after(now: Placings, was: Placings, id: SceneId, rest: SceneId) -> Bool {
  was.get(id) is some(whole)
    and (every other: SceneId { now.has(other) == (was.has(other) or other == rest) })
    and now[rest].timing == whole.timing
    and now[rest].is_cut == whole.is_cut
    and now[rest].screen_rank == whole.screen_rank + 1
    and now[rest].story_rank == whole.story_rank + 1
    and every other, placing in was {
      now[other].timing == placing.timing
        and now[other].is_cut == placing.is_cut
        and now[other].screen_rank
          == placing.screen_rank + Int(placing.screen_rank > whole.screen_rank)
        and now[other].story_rank == placing.story_rank + Int(placing.story_rank > whole.story_rank)
    }
}

// Places `rest` straight after scene `id` in both orders, marked and cut as that is.
pub fn put_after(edit all: Placings, id: SceneId, rest: SceneId) {
  proved require has_spare_ranks(all) and all.has(id) and not all.has(rest)

  claim is_put_after(all, old all, id, rest)

  whole = copy all[id]
  (screen_rank, story_rank) = (whole.screen_rank + 1, whole.story_rank + 1)
  make_room(edit all, :screen, screen_rank)
  make_room(edit all, :story, story_rank)
  all[rest] = Placing { ..whole, screen_rank, story_rank }
}

pub spec fn are_kept(now: Placings, was: Placings, kept: Scenes) -> Bool {
  every id: SceneId {
    now.get(id) == if kept.has(id) { was.get(id) } else { none }
  }
}

pub fn keep_only(edit all: Placings, kept: Scenes) {
  claim are_kept(all, old all, kept)

  all.retain((id, _) => kept.has(id))
}
