// Which form is open, and the edits that act on the scene at the playhead.
import router
import ./playhead
import ./project
import ./rules/joins { Objections, Seen }
import ./rules/production { VersionId }
import ./rules/refusals { Refusal }
import ./rules/scenes { SceneId }
import ./rules/tags { Place, TagId }
import ./wording

pub type Form =
  | new_scene
  | scene(SceneId)
  | new_moment(Place)
  | moment(Place, TagId)
  | new_version
  | version(VersionId)
  | cast
  | help

pub var form: Form? = none

// A cut scene that's open isn't the one at the playhead, so it can't be split.
pub live can_split = playhead.place is some(place)
  and playhead.open_scene == place.scene
  and project.whole.shared.can_split(place)

// The scene that plays after the open one, unless that's cut or plays last.
live next_scene: SceneId? = if playhead.open_scene is some(id) { scene_after(id) } else { none }

pub live can_join = @next_scene is not none

fn scene_after(id: SceneId) -> SceneId? {
  clip = try project.screen_reel.clip_of(id)
  project.screen_reel.place_at(clip.end())?.scene
}

pub fn open_form(wanted: Form) {
  playhead.pause()
  @form = wanted
}

pub fn close_form() { @form = none }

task guard_open_form {
  run while @form is some(open) and open != :help

  await router.ask_before_leaving("Leave without finishing this form?")
}

// The moment goes at the playhead, or at the start of a cut scene that's open.
pub fn tag_a_moment() {
  scene = playhead.open_scene else return
  second = if playhead.place is some(place) and place.scene == scene { place.second } else { 0 }
  open_form(:new_moment(Place { scene, second }))
}

pub fn split_at_playhead() {
  if not @can_split { return }
  cut = playhead.place else return
  title = wording.second_half_title(project.current, project.current.scenes[cut.scene].title)
  second_half = project.change_whole(all => all.split_scene(cut, title)) catch refusal {
    return project.warn(refusal.reason)
  }

  playhead.open(second_half)
}

// All that it goes by is read first, since making the change takes in other tabs' saves.
pub fn join_to_next() {
  (place, next) = (playhead.place else return, @next_scene else return)
  (shown, first, second) = (project.open_id, seen(place.scene), seen(next))
  project.change_whole(all => joins.join(edit all, shown, first, second)) catch failure {
    return project.warn(match failure {
      Refusal(refusal) => refusal.reason
      Objections(found) => wording.objections(project.whole, found)
    })
  }

  // If the scene was trimmed, the playhead may be holding on to a later second than it shows.
  playhead.go_to(place)
}

fn seen(id: SceneId) -> Seen { Seen { id, footage: project.whole.shared.scenes[id] } }

// The scene stays open either way, so that it's plain what happened to it.
pub fn drop_or_restore() {
  id = playhead.open_scene else return
  is_cut = not project.current.scenes[id].is_cut
  playhead.open(id)
  project.recut_or_warn(film => film.set_cut(id, is_cut))
  playhead.open(id)
}
