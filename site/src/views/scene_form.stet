// The form for a scene's title and length.
import unicode
import widgets/dialog
import widgets/toasts
import ../editing
import ../playhead
import ../project
import ../rules/production { FilmId }
import ../rules/revisions
import ../rules/scenes { Length, Scene, SceneId }
import ../rules/timecode

const usual_length = 120

// With no `id`, it adds a scene.
pub view SceneForm(id: SceneId? = none) {
  var begun_in = project.film_id
  var opened = id.map(old_id => (old_id, project.current.scenes[old_id]))
  var title = if @opened is some((_, scene)) { scene.title } else { "" }
  var length =
    timecode.format(if @opened is some((_, scene)) { scene.length } else { usual_length })
  var problem = ""
  live heading = if id is none { "New scene" } else { "Edit scene" }

  fn save() {
    @problem =
      store(@begun_in, @opened, unicode.trim(@title), @length) else return editing.close_form()
  }

  action delete(scene: SceneId) {
    skip if running

    if not await may_delete(@begun_in, scene) { return }
    project.change_shared(film => film.delete_scene(scene), begun_in: @begun_in) catch refusal {
      @problem = refusal.reason
      return
    }

    editing.close_form()
    toasts.show("Deleted the scene and its moments. Undo brings them back.")
  }

  <dialog.AlertDialog aria-label={@heading} on.close={editing.close_form()}>
    <form on.submit={save()}>
      <h2>{@heading}</h2>
      <label>"Title" <input autofocus value={edit @title}/></label>
      <label>"Length" <input value={edit @length}/></label>
      if project.whole.versions.size > 1 {
        <p class="muted">
          "A scene’s title, length and moments are shared by all versions."
          if id is none {
            " This one will play in “{project.open_name}”, and be cut in the rest."
          }
        </p>
      }
      if not @problem.is_empty() { <p class="alert danger" role="alert">{@problem}</p> }
      <footer>
        if id is some(old_id) {
          <button type="button" class="ghost danger apart" on.click={delete(old_id)}>
            "Delete scene"
          </button>
        }
        <button type="button" on.click={editing.close_form()}>"Cancel"</button>
        <button class="primary">"Save"</button>
      </footer>
    </form>
  </dialog.AlertDialog>
}

// Returns what's wrong, if the scene couldn't be stored.
fn store(begun_in: FilmId, opened: (SceneId, Scene)?, title: Str, typed_length: Str) -> Text? {
  if title.is_empty() { return "Give the scene a title." }
  seconds = timecode.parse(typed_length)
    else return "Write the length as minutes and seconds, such as 2:30."
  length = Length.of(seconds) else return "A scene lasts from one second to ten hours."
  {
    if opened is some((id, scene)) {
      project.change_shared(
        film => revisions.revise_scene(edit film, id, scene, title, length),
        begun_in: begun_in,
      )
    } else {
      shown = project.open_id
      playhead.open(project.change_whole(all => all.add_scene(shown, title, length)))
    }
  } catch refusal {
    return refusal.reason
  }

  none
}

// There's nothing to ask about a scene that has gone, since deleting it is refused.
fn may_delete(begun_in: FilmId, id: SceneId) -> Bool {
  // Another tab may have tagged a moment in it, restored it, or deleted it already.
  project.catch_up()
  if project.film_id != begun_in { return true }
  scene = project.current.scenes.get(id) else return true
  (name, moments) = ("“{scene.title}”", project.current.moments_of(id).size)
  others = project.whole.also_playing(id, project.open_id)
  plays_in = others.map(other => project.whole.versions[other].name)
  await editing.may_delete(name, moments, plays_in: plays_in)
}
