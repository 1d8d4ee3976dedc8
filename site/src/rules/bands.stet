// The stretches of the film in which someone knows a fact and someone else doesn't. It's suspense
// when the audience is ahead of a character, and a mystery when she's ahead of the audience.
import ./film { Film }
import ./knowledge { Knower, Source, knows_at, source_of }
import ./reel { Clip, Reel }
import ./tags { CharacterId, FactId, Place }

// The seconds of the timeline from `from` up to, but not including, `to`.
pub data Band { from: Int, to: Int }

pub fn Band.length(self) -> Int { @to - @from }

pub spec fn covers(bands: [Band], time: Int) -> Bool {
  any band in bands { band.from <= time < band.to }
}

// Whether each band is a whole stretch of the reel: none is empty, and none touches the next.
spec fn are_stretches(bands: [Band], length: Int) -> Bool {
  (every band in bands { 0 <= band.from < band.to <= length })
    and every i in 1..bands.size { bands[i - 1].to < bands[i].from }
}

// Where `leader` knows the fact and `trailer` doesn't.
pub fn ahead(film: Film, reel: Reel, fact: FactId, leader: Knower, trailer: Knower) -> List<Band> {
  require film.facts.has(fact) and reel.is_of(film)

  claim every clip in reel.clips {
    every second in 0..clip.length {
      place = Place { scene: clip.scene, second }
      covers(result, clip.start + second)
        == (knows_at(film, leader, fact, place) and not knows_at(film, trailer, fact, place))
    }
  }

  claim are_stretches(result, reel.length)

  (led, trailed) = (source_of(film, leader, fact), source_of(film, trailer, fact))
  joined(reel.clips.map(clip => Band {
    from: clip.start + seconds_unknown(film, leader, led, clip),
    to: clip.start + seconds_unknown(film, trailer, trailed, clip),
  }))
}

// How many seconds of the reel a character is behind the audience on any of these facts.
pub fn seconds_behind(film: Film, reel: Reel, facts: [FactId], her: CharacterId) -> Int {
  require (every fact in facts { film.facts.has(fact) }) and reel.is_of(film)

  claim result == range_list(0, reel.length).count(time => is_behind(film, reel, facts, her, time))

  var all = List<Band>()
  for done, fact in facts {
    invariant every band in all { 0 <= band.from < band.to <= reel.length }
    invariant every time in 0..reel.length {
      covers(all, time) == is_behind(film, reel, facts[..done], her, time)
    }

    found = ahead(film, reel, fact, :audience, :character(her))
    prove every time in 0..reel.length {
      covers(found, time) == is_behind(film, reel, [fact], her, time)
    }

    all.append(found)
  }

  proof count_same(
    range_list(0, reel.length),
    time => covers(all, time),
    time => is_behind(film, reel, facts, her, time),
  )
  seconds_covered(all, reel.length)
}

spec fn is_behind(film: Film, reel: Reel, facts: [FactId], her: CharacterId, time: Int) -> Bool {
  require (every fact in facts { film.facts.has(fact) }) and reel.is_of(film)

  reel.place_at(time) is some(place) and any fact in facts {
    knows_at(film, :audience, fact, place) and not knows_at(film, :character(her), fact, place)
  }
}

spec fn covered_before(bands: [Band], end: Int) -> Int {
  range_list(0, end).count(time => covers(bands, time))
}

// A second that several bands cover counts once.
fn seconds_covered(bands: [Band], length: Int) -> Int {
  proved require length >= 0 and every band in bands { 0 <= band.from < band.to <= length }

  claim result == covered_before(bands, length)

  sorted = bands.sorted_by(band => band.from)

  // No band that's still to come starts sooner, so whatever lies between `reached` and one is
  // clear.
  var total = 0, reached = 0
  for done, band in sorted {
    invariant 0 <= total <= reached <= length and total == covered_before(bands, reached)
    invariant every i in 0..done { sorted[i].to <= reached }

    if band.to <= reached { continue }
    start = max(band.from, reached)
    proof a_stretch_counts_whole(bands, reached, start, false)
    proof a_stretch_counts_whole(bands, start, band.to, true)
    total += band.to - start
    reached = band.to
  }

  proof a_stretch_counts_whole(bands, reached, length, false)
  total
}

// A stretch that's all covered adds its length to the count, and one that's all clear adds nothing.
proof fn a_stretch_counts_whole(bands: [Band], from: Int, to: Int, is_covered: Bool) {
  require 0 <= from <= to and every time in from..to { covers(bands, time) == is_covered }
  decreases to - from

  claim covered_before(bands, to)
    == covered_before(bands, from) + if is_covered { to - from } else { 0 }

  if from < to { a_stretch_counts_whole(bands, from, to - 1, is_covered) }
}

// Where someone knows the fact.
pub fn known(film: Film, reel: Reel, fact: FactId, knower: Knower) -> List<Band> {
  require film.facts.has(fact) and reel.is_of(film)

  claim every clip in reel.clips {
    every second in 0..clip.length {
      place = Place { scene: clip.scene, second }
      covers(result, clip.start + second) == knows_at(film, knower, fact, place)
    }
  }

  claim are_stretches(result, reel.length)

  source = source_of(film, knower, fact)
  joined(reel.clips.map(clip => Band {
    from: clip.start + seconds_unknown(film, knower, source, clip),
    to: clip.end(),
  }))
}

// How much of a clip plays before someone knows. Nobody forgets within a scene.
fn seconds_unknown(film: Film, knower: Knower, source: Source, clip: Clip) -> Int {
  proved require film.scenes.get(clip.scene) is some(scene) and scene.length == clip.length
  proved require if source is :moment(id) { film.tags.has(id) }

  claim 0 <= result <= clip.length
  claim every second in 0..clip.length {
    (second >= result)
      == source.is_before(film, knower, Place { scene: clip.scene, second: second + 1 })
  }

  if source.is_before(film, knower, Place { scene: clip.scene, second: 0 }) { return 0 }
  if source is :moment(id) and film.tags[id].place.scene == clip.scene {
    return film.tags[id].place.second
  }

  clip.length
}

// Leaves out the bands that are empty, and joins those that touch.
fn joined(pieces: [Band]) -> List<Band> {
  proved require every later in 0..pieces.size {
    every earlier in 0..later { pieces[earlier].to <= pieces[later].from }
  }

  claim every time: Int { covers(result, time) == covers(pieces, time) }
  claim every band in result {
    band.from < band.to
      and (any piece in pieces { piece.from == band.from })
      and (any piece in pieces { piece.to == band.to })
  }

  claim every i in 1..result.size { result[i - 1].to < result[i].from }

  var bands = List<Band>()
  for piece in pieces {
    if piece.from >= piece.to { continue }
    if edit bands.last() is some(last) and last.to == piece.from {
      last.to = piece.to
    } else {
      bands.push(piece)
    }
  }

  bands
}
