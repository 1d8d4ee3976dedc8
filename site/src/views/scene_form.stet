// The form for a scene's title and length.
import unicode
import widgets/dialog
import widgets/toasts
import ../deleting
import ../editing
import ../playhead
import ../project
import ../rules/revisions
import ../rules/scenes { Length, Scene, SceneId }
import ../rules/timecode
import ../wording
import ./form_parts { FormEnd, form_state }

const usual_length = 120

// With no `id`, it adds a scene to whichever version is open when it's saved, in whichever film.
pub view SceneForm(id: SceneId? = none) {
  live form = form_state(suits_any_film: id is none)
  var opened = id.map(old_id => (old_id, project.current.scenes[old_id]))
  var title = if @opened is some((_, scene)) { scene.title } else { "" }
  var length =
    timecode.format(if @opened is some((_, scene)) { scene.length } else { usual_length })
  live heading = if id is none { "New scene" } else { "Edit scene" }

  fn save() {
    trimmed = unicode.trim(@title)
    if trimmed.is_empty() { return @form.refuse("Give the scene a title.") }
    seconds = timecode.parse(@length)
      else return @form.refuse("Write the length as minutes and seconds, such as 2:30.")
    lasts =
      Length.of(seconds) else return @form.refuse("A scene lasts from one second to ten hours.")
    @form.submit(() => save_scene(@opened, trimmed, lasts))
  }

  action delete(scene: SceneId) {
    skip if running

    // Another tab may have tagged a moment in it, restored it, or deleted it already. There's
    // nothing to ask about a scene that has gone, since deleting it is refused.
    project.catch_up()
    if not @form.is_film_replaced and project.current.scenes.has(scene) {
      name = "“{project.current.scenes[scene].title}”"
      if not await deleting.is_agreed(name, losses_of(scene)) { return }
    }

    @form.submit(() => {
      project.change_shared(film => film.delete_scene(scene))
      toasts.show("Deleted the scene and its moments. Undo brings them back.")
    })
  }

  <dialog.AlertDialog aria-label={@heading} on.close={editing.close_form()}>
    <form on.submit={save()}>
      <h2>{@heading}</h2>
      <label>"Title" <input autofocus value={edit @title}/></label>
      <label>"Length" <input value={edit @length}/></label>
      if project.whole.versions.size > 1 {
        <p class="muted">
          "A scene’s title, length and moments are shared by all versions."
          if id is none {
            " This one will play in “{project.open_name}”, and be cut in the rest."
          }
        </p>
      }
      <FormEnd form={@form}>
        if id is some(old_id) {
          <button type="button" class="ghost danger apart" on.click={delete(old_id)}>
            "Delete scene"
          </button>
        }
      </FormEnd>
    </form>
  </dialog.AlertDialog>
}

fn save_scene(opened: (SceneId, Scene)?, title: Str, length: Length) {
  if opened is some((id, scene)) {
    project.change_shared(film => revisions.revise_scene(edit film, id, scene, title, length))
  } else {
    shown = project.open_id
    playhead.open(project.change_whole(all => all.add_scene(shown, title, length)))
  }
}

fn losses_of(scene: SceneId) -> List<Text> {
  moments = deleting.loss_of_moments(project.current.moments_of(scene).size)
  others = project.whole.also_playing(scene, project.open_id)
  if others.is_empty() { return moments }
  names = wording.names_of_versions(project.whole, others)
  moments + ["It plays in {names}, and will leave every version."]
}
