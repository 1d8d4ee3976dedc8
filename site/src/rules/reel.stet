// Scenes laid end to end, which turns a place in a scene into a time on the timeline and back.
import ./film { Film }
import ./scenes { Length, SceneId }
import ./tags { Place, TagId }

pub data Clip { key scene: SceneId, start: Int, length: Length }

pub fn Clip.end(self) -> Int { @start + @length }

pub type Reel { pub readonly clips: List<Clip> = [], pub readonly length: Int = 0 }
  // No two clips share a second.
  claim every later in 0..@clips.size {
    every earlier in 0..later { @clips[earlier].end() <= @clips[later].start }
  }
  claim @length >= 0 and every clip in @clips { 0 <= clip.start and clip.end() <= @length }

pub fn Reel.new(film: Film, ids: [SceneId]) -> Reel {
  require every id in ids { film.scenes.has(id) }

  claim result.clips.size == ids.size and result.is_of(film)
  claim every i, clip in result.clips { clip.scene == ids[i] }
  claim every i, clip in result.clips {
    clip.start == if i == 0 { 0 } else { result.clips[i - 1].end() }
  }

  var clips = List<Clip>(), start = 0
  for scene in ids {
    clips.push(Clip { scene, start, length: film.scenes[scene].length })
    start += film.scenes[scene].length
  }

  Reel { clips, length: start }
}

// Whether each clip is a whole scene of this film.
pub fn Reel.is_of(self, film: Film) -> Bool {
  @clips.all(clip => film.scenes.get(clip.scene) is some(scene) and scene.length == clip.length)
}

pub fn Reel.clip_of(self, scene: SceneId) -> Clip? {
  @clips.first_where(clip => clip.scene == scene)
}

pub fn Reel.time_of(self, place: Place) -> Int? { (try @clip_of(place.scene)).start + place.second }

pub fn Reel.place_at(self, time: Int) -> Place? {
  claim every clip in @clips {
    if clip.start <= time < clip.end() {
      result == Place { scene: clip.scene, second: time - clip.start }
    }
  }

  clip = try @clips.first_where(clip => clip.start <= time < clip.end())
  Place { scene: clip.scene, second: time - clip.start }
}

// A tagged moment, and when it comes on a reel.
pub data Cue { key id: TagId, time: Int }

// The moments of the reel's scenes, from first to last.
pub fn Reel.cues(self, film: Film) -> List<Cue> {
  found = film.tags.filter_map((id, tag) => Cue { id, time: try @time_of(tag.place) })
  found.sorted_by(cue => cue.time)
}

// How far along the reel this many seconds are, out of 100.
pub fn Reel.percent(self, seconds: Int) -> F64 { 100.0 * F64(seconds) / F64(max(@length, 1)) }
