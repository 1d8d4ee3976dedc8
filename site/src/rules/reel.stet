// Scenes laid end to end, which turns a place in a scene into a time on the timeline and back.
import ./film { Film }
import ./scenes { Length, Order, SceneId }
import ./tags { Place, TagId }

pub data Clip { key scene: SceneId, start: Int, length: Length }

pub fn Clip.end(self) -> Int { @start + @length }

pub type Reel { pub readonly clips: List<Clip> = [], pub readonly length: Int = 0 }
  // No two clips share a second.
  claim every later in 0..@clips.size {
    every earlier in 0..later { @clips[earlier].end() <= @clips[later].start }
  }
  claim @length >= 0 and every clip in @clips { 0 <= clip.start and clip.end() <= @length }
  // Nor is there a gap: every second has a clip.
  claim every time in 0..@length {
    any clip in @clips { clip.start <= time < clip.end() }
  }

pub fn Reel.new(film: Film, ids: [SceneId]) -> Reel {
  require every id in ids { film.scenes.has(id) }

  claim result.clips.size == ids.size and result.is_of(film)
  claim every i, clip in result.clips { clip.scene == ids[i] }
  claim every i, clip in result.clips {
    clip.start == if i == 0 { 0 } else { result.clips[i - 1].end() }
  }

  var clips = List<Clip>(), start = 0
  for scene in ids {
    clips.push(Clip { scene, start, length: film.scenes[scene].length })
    start += film.scenes[scene].length
  }

  Reel { clips, length: start }
}

// The film as it plays, which is what the playhead and the bands are measured along.
pub fn Reel.of_screen(film: Film) -> Reel {
  claim result.follows(film, :screen)
  claim every id, scene in film.scenes { (result.clip_of(id) is none) == scene.is_cut }

  Reel(film, film.screened())
}

// Every scene, cut or not, as it happens.
pub fn Reel.of_story(film: Film) -> Reel {
  claim result.follows(film, :story)
  claim every id, _ in film.scenes { result.clip_of(id) is not none }

  Reel(film, scenes.in_order(film.scenes, :story))
}

// Whether the clips are whole scenes of this film, and stand in this order.
pub spec fn Reel.follows(self, film: Film, order: Order) -> Bool {
  @is_of(film) and every later in 0..@clips.size {
    every earlier in 0..later {
      film.comes_before(order, @clips[earlier].scene, @clips[later].scene)
    }
  }
}

// Whether each clip is a whole scene of this film.
pub fn Reel.is_of(self, film: Film) -> Bool {
  @clips.all(clip => film.scenes.get(clip.scene) is some(scene) and scene.length == clip.length)
}

pub fn Reel.clip_of(self, scene: SceneId) -> Clip? {
  claim (result is none) == @clips.all(clip => clip.scene != scene)
  claim if result is some(clip) { @clips.has(clip) and clip.scene == scene }

  @clips.first_where(clip => clip.scene == scene)
}

pub fn Reel.time_of(self, place: Place) -> Int? {
  claim (result is none) == (@clip_of(place.scene) is none)

  // Going to a place's time finds that place.
  claim if result is some(time)
      and @clip_of(place.scene) is some(clip)
      and 0 <= place.second < clip.length {
    @place_at(time) == place
  }

  (try @clip_of(place.scene)).start + place.second
}

pub fn Reel.place_at(self, time: Int) -> Place? {
  claim (result is not none) == (0 <= time < @length)
  claim every clip in @clips {
    if clip.start <= time < clip.end() {
      result == Place { scene: clip.scene, second: time - clip.start }
    }
  }

  clip = try @clips.first_where(clip => clip.start <= time < clip.end())
  Place { scene: clip.scene, second: time - clip.start }
}

// A tagged moment, and when it comes on a reel.
pub data Cue { key id: TagId, time: Int }

// The moments of the reel's scenes, from first to last.
pub fn Reel.cues(self, film: Film) -> List<Cue> {
  claim every cue in result {
    film.tags.get(cue.id) is some(tag) and @time_of(tag.place) == cue.time
  }

  claim every id, tag in film.tags {
    if @time_of(tag.place) is some(time) { result.has(Cue { id, time }) }
  }

  claim every i in 1..result.size { result[i - 1].time <= result[i].time }

  found = film.tags.filter_map((id, tag) => Cue { id, time: try @time_of(tag.place) })
  found.sorted_by(cue => cue.time)
}

// The moments that come at each time. They share a marker, so that none can cover another.
pub fn by_time(cues: [Cue]) -> Map<Int, List<TagId>> {
  claim every cue in cues { result.get(cue.time) is some(ids) and ids.has(cue.id) }
  claim every time, ids in result { ids.size == cues.count(cue => cue.time == time) }

  var found = Map<Int, List<TagId>>()
  for cue in cues { found.get_or_insert(cue.time, []).push(cue.id) }
  found
}

// How far along the reel this many seconds are, out of 100.
pub fn Reel.percent(self, seconds: Int) -> F64 { 100.0 * F64(seconds) / F64(max(@length, 1)) }
