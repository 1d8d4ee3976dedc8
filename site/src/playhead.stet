// Where the editor is in the film, and playing it from there.
import ./project
import ./rules/scenes { SceneId }
import ./rules/tags { Place }

// The film plays at forty times its real speed, and rests at each moment for its line to be read.
const frame_time = 25ms
const reading_time = 1.6s

// The playhead holds on to a place, so it travels with its scene when that's moved. If the scene
// leaves the screen, it falls back on the time.
var anchor: Place? = none
var last_time = 0

// A cut scene has no place on screen, so one can be opened without moving the playhead.
var opened_cut: SceneId? = none

// Where the playhead last stood, which is gone from the live values once another version has
// opened.
var last_seen = (project.open_id, @anchor, @last_time)

pub var is_playing = false

pub live time = (anchored_time() else @last_time).clamp(0, max(project.screen_reel.length - 1, 0))

// This is none only if there's no scene on screen.
pub live place = project.screen_reel.place_at(@time)

pub live open_scene: SceneId? = if @opened_cut is some(id) and is_cut(id) {
  id
} else {
  @place?.scene
}

pub live next_cue = project.cues.first_where(cue => cue.time > @time)
pub live previous_cue = project.cues.last_where(cue => cue.time < @time)

fn is_cut(id: SceneId) -> Bool { project.current.scenes.get(id)?.is_cut == true }

fn anchored_time() -> Int? {
  held = try @anchor
  clip = try project.screen_reel.clip_of(held.scene)
  clip.start + min(held.second, clip.length - 1)
}

fn move_to(target: Int) {
  @last_time = target.clamp(0, max(project.screen_reel.length - 1, 0))
  @anchor = project.screen_reel.place_at(@last_time)
  @opened_cut = none
  @last_seen = (project.open_id, @anchor, @last_time)
}

// In another version, it keeps its place if that scene plays there, and otherwise its time. This is
// a task, since another tab can change the version too, by deleting it.
task cross_versions {
  restart on project.open_id, @place, @time

  if @last_seen.0 == project.open_id {
    @last_seen = (project.open_id, @place, @time)
  } else {
    (@anchor, @last_time) = (@last_seen.1, @last_seen.2)
    move_to(@time)
  }
}

pub fn seek(target: Int) {
  pause()
  move_to(target)
}

// Goes to a place, or just opens its scene if that's cut.
pub fn go_to(target: Place) {
  seek(project.screen_reel.time_of(target) else @time)
  if is_cut(target.scene) { @opened_cut = target.scene }
}

pub fn open(scene: SceneId) { go_to(Place { scene, second: 0 }) }

pub fn go_to_next_moment() {
  if @next_cue is some(cue) { seek(cue.time) }
}

pub fn go_to_previous_moment() {
  if @previous_cue is some(cue) { seek(cue.time) }
}

pub fn pause() { @is_playing = false }

pub fn play_or_pause() {
  if @is_playing or @place is none { return pause() }
  move_to(if is_at_end() { 0 } else { @time })
  @is_playing = true
}

fn is_at_end() -> Bool { @time >= project.screen_reel.length - 1 }

task play {
  run while @is_playing

  while not is_at_end() {
    await sleep(frame_time)
    move_to(@time + 1)
    if project.cues.any(cue => cue.time == @time) { await sleep(reading_time) }
  }

  pause()
}

// The page opens a third of the way in, where there's more to see than at the start.
task find_opening { move_to(project.screen_reel.length / 3) }
