// Two other things that a recut can get wrong: a secret that's given away, and a jump back in time
// that isn't marked.
import ./film { Film, changes_only, is_reordered }
import ./knowledge { knew_before, source_of, taught_before }
import ./ranks { has_spare_rank }
import ./refusals { Refusal }
import ./scenes { SceneId, Timing, are_in_order }
import ./tags { TagId }

must not panic

// The audience wasn't meant to know before `secret`, but it finds out at `leak`.
pub data Giveaway { secret: TagId, leak: TagId }

pub spec fn is_given_away(film: Film, secret: TagId) -> Bool {
  film.tags.get(secret) is some(moment)
    and moment.is_secret
    and not film.scenes[moment.place.scene].is_cut
    and knew_before(film, :audience, moment.fact, moment.place)
}

// Whether the moment that's blamed gave the audience the fact too soon, and was the first to.
spec fn is_first_leak(film: Film, giveaway: Giveaway) -> Bool {
  film.tags.get(giveaway.secret) is some(secret)
    and film.tags.get(giveaway.leak) is some(leak)
    and leak.fact == secret.fact
    and taught_before(film, leak, :audience, secret.place)
    and not knew_before(film, :audience, leak.fact, leak.place)
}

pub fn giveaway_of(film: Film, secret: TagId) -> Giveaway? {
  require film.tags.has(secret)

  claim (result is not none) == is_given_away(film, secret)
  claim if result is some(giveaway) { giveaway.secret == secret and is_first_leak(film, giveaway) }

  tag = film.tags[secret]
  if not tag.is_secret or film.scenes[tag.place.scene].is_cut { return none }
  source = source_of(film, :audience, tag.fact)
  if not source.is_before(film, :audience, tag.place) { return none }
  :moment(leak) = source else panic("the audience has no backstory")
  Giveaway { secret, leak }
}

// In screen order.
pub fn giveaways(film: Film) -> List<Giveaway> {
  claim every id: TagId {
    result.any(giveaway => giveaway.secret == id) == is_given_away(film, id)
  }

  claim every giveaway in result { is_first_leak(film, giveaway) }
  claim every i in 1..result.size {
    not film.is_earlier(
      :screen,
      film.tags[result[i].secret].place,
      film.tags[result[i - 1].secret].place,
    )
  }

  claim every giveaway: Giveaway { result.count(other => other == giveaway) <= 1 }

  found = film.tags.filter_map((id, _) => giveaway_of(film, id))
  found.sorted_by(giveaway => film.position(:screen, film.tags[giveaway.secret].place))
}

// Of the scenes that have no mark, `second` plays next after `first`, yet happens before it. The
// likelier reading is either that `first` is a flash-forward, or that `second` is a flashback.
pub data Jump { first: SceneId, second: SceneId, is_first_early: Bool }

spec fn plays_unmarked(film: Film, id: SceneId) -> Bool {
  film.scenes.get(id) is some(scene) and not scene.is_cut and scene.timing == :in_order
}

pub spec fn is_jump(film: Film, first: SceneId, second: SceneId) -> Bool {
  plays_unmarked(film, first)
    and plays_unmarked(film, second)
    and film.comes_before(:screen, first, second)
    and film.comes_before(:story, second, first)
    and not any between, _ in film.scenes {
      plays_unmarked(film, between)
        and film.comes_before(:screen, first, between)
        and film.comes_before(:screen, between, second)
    }
}

// How many of the unmarked scenes on screen this one is out of order with.
spec fn disorder(film: Film, id: SceneId) -> Int {
  film.scenes.keys().count(other => {
    (here, there) = (film.scenes[id], film.scenes[other])
    is_shown_too_soon = there.screen_rank < here.screen_rank and there.story_rank > here.story_rank
    is_shown_too_late = there.screen_rank > here.screen_rank and there.story_rank < here.story_rank
    plays_unmarked(film, other) and (is_shown_too_soon or is_shown_too_late)
  })
}

fn count_out_of_order(film: Film, id: SceneId) -> Int {
  proved require film.scenes.has(id)

  claim result == disorder(film, id)

  scene = film.scenes[id]
  film.scenes.count((_, other) => {
    not other.is_cut
      and other.timing == :in_order
      and (other.screen_rank < scene.screen_rank) != (other.story_rank < scene.story_rank)
  })
}

pub fn jumps(film: Film) -> List<Jump> {
  claim every jump in result { is_jump(film, jump.first, jump.second) }

  // The scene that's out of order with more of the others is blamed, and in a tie, the second.
  claim every jump in result {
    is_first_worse = disorder(film, jump.first) > disorder(film, jump.second)
    jump.stray() == if is_first_worse { jump.first } else { jump.second }
  }

  // They're in screen order, and none comes twice.
  claim every later in 0..result.size {
    every earlier in 0..later {
      film.comes_before(:screen, result[earlier].second, result[later].second)
    }
  }

  claim every first, _ in film.scenes {
    every second, _ in film.scenes {
      if is_jump(film, first, second) {
        result.any(jump => jump.first == first and jump.second == second)
      }
    }
  }

  unmarked = film.screened().filter(id => film.scenes[id].timing == :in_order)
  proof jumps_are_side_by_side(film, unmarked)
  var found = List<Jump>()
  for i in 1..unmarked.size {
    invariant every done in 1..min(i, unmarked.size) {
      if film.comes_before(:story, unmarked[done], unmarked[done - 1]) {
        found.any(jump => jump.first == unmarked[done - 1] and jump.second == unmarked[done])
      }
    }

    invariant every jump in found {
      any done in 1..min(i, unmarked.size) { jump.second == unmarked[done] }
    }

    (first, second) = (unmarked[i - 1], unmarked[i])
    if not film.comes_before(:story, second, first) { continue }
    is_first_early = count_out_of_order(film, first) > count_out_of_order(film, second)
    found.push(Jump { first, second, is_first_early })
  }

  found
}

proof fn jumps_are_side_by_side(film: Film, unmarked: [SceneId]) {
  require are_in_order(film.scenes, :screen, unmarked)
  require every id: SceneId { unmarked.has(id) == plays_unmarked(film, id) }

  claim every first, _ in film.scenes {
    every second, _ in film.scenes {
      if is_jump(film, first, second) {
        any i in 1..unmarked.size { unmarked[i - 1] == first and unmarked[i] == second }
      }
    }
  }

  prove every a in 0..unmarked.size {
    every b in 0..unmarked.size {
      if is_jump(film, unmarked[a], unmarked[b]) {
        a < b and plays_unmarked(film, unmarked[b - 1]) and a == b - 1
      }
    }
  }
}

// The scene that's out of its time.
pub fn Jump.stray(self) -> SceneId {
  if @is_first_early { @first } else { @second }
}

pub fn Jump.timing(self) -> Timing {
  // A scene that plays before its time is a flash-forward, and one that plays after, a flashback.
  claim (result == :flash_forward and @stray() == @first)
    or (result == :flashback and @stray() == @second)

  if @is_first_early { :flash_forward } else { :flashback }
}

// Changes the story, so that the stray scene happens where it plays.
pub fn retime(edit film: Film, jump: Jump) {
  spec are_there = (old film).scenes.has(jump.first) and (old film).scenes.has(jump.second)
  claim succeeds == (are_there and has_spare_rank(old film.scenes, :story))
  claim is_reordered(film, old film, :story) and changes_only(film, old film, [:scenes])

  // The two then happen in the order that they play, and only the stray one has moved.
  claim if succeeds and jump.first != jump.second {
    film.comes_before(:story, jump.first, jump.second)
  }

  // It goes right beside the other, so it passes no more of the story than it has to.
  claim if succeeds {
    every other, _ in film.scenes {
      not (film.comes_before(:story, jump.first, other)
        and film.comes_before(:story, other, jump.second))
    }
  }

  claim every a, _ in film.scenes {
    every b, _ in film.scenes {
      a == jump.stray()
        or b == jump.stray()
        or film.comes_before(:story, a, b) == (old film).comes_before(:story, a, b)
    }
  }

  // Another tab may have deleted either scene since the note was drawn.
  if not film.scenes.has(jump.first) or not film.scenes.has(jump.second) { fail Refusal.gone }
  if jump.is_first_early { return film.move_scene(:story, jump.first, jump.second) }

  story = scenes.in_order(film.scenes, :story)
  after_first = story.first_where(id => film.comes_before(:story, jump.first, id))
  film.move_scene(:story, jump.second, after_first)
}
