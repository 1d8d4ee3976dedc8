// The film's versions: which one is open, and making, renaming and deleting them.
import icons { Icon }
import unicode
import widgets/dialog
import widgets/menus
import ../deleting
import ../editing
import ../project
import ../rules/production { VersionId }
import ../rules/revisions
import ./comparison { ComparePicker }
import ./form_parts { FormEnd, form_state }

pub view VersionBar() {
  <div class="version-bar">
    <menus.Popover
      class="small version-picker"
      aria-label="Versions: {project.open_name}"
      popup_label="Versions"
    >
      view label() {
        <Icon name={icons.layers}/>
        <span>{project.open_name}</span>
        <Icon name={icons.chevron_down}/>
      }
      // As in a menu, a letter that's typed here isn't a command, such as D for Drop.
      <ul
        class="version-list"
        tabindex="-1"
        on.keydown={if event.key.size == 1 { event.stop_propagation() }}
      >
        for id, version in project.whole.versions key id {
          <VersionRow id={id} name={version.name}/>
        }
      </ul>
    </menus.Popover>
    <button class="ghost small" on.click={editing.open_form(:new_version)}>
      <Icon name={icons.copy_plus}/><span class="roomy">"New version"</span>
    </button>
    if project.whole.versions.size > 1 { <ComparePicker/> }
  </div>
}

view VersionRow(id: VersionId, name: Str) {
  <li>
    <button
      class="ghost version-name"
      aria-label="Open {name}"
      aria-current={project.open_id == id}
      autofocus={project.open_id == id}
      on.click={
        menus.close_popover()
        project.switch_to(id)
      }
    >
      <Icon name={icons.check}/><span>{name}</span>
    </button>
    <button
      class="ghost icon"
      aria-label="Rename {name}"
      on.click={
        menus.close_popover()
        editing.open_form(:version(id))
      }
    >
      <Icon name={icons.pencil}/>
    </button>
    <button
      class="ghost icon"
      aria-label="Delete {name}"
      disabled={project.whole.versions.size == 1}
      on.click={
        menus.close_popover()
        delete(id, name)
      }
    >
      <Icon name={icons.trash_2}/>
    </button>
  </li>
}

action delete(id: VersionId, name: Text) {
  skip if running

  await deleting.delete_or_warn(
    "“{name}”",
    ["This version’s orders, cuts and marks will go. The scenes and their moments stay."],
    () => project.change_whole(all => all.delete_version(id)),
  )
}

// With no `id`, it makes a copy of whichever version is open when it's saved, in whichever film.
pub view VersionForm(id: VersionId? = none) {
  live form = form_state(suits_any_film: id is none)
  var opened = id.map(old_id => (old_id, project.whole.versions[old_id].name))
  var name = if @opened is some((_, old_name)) { old_name } else { "" }
  live heading = if id is none { "New version" } else { "Rename version" }

  fn save() {
    @form.submit(() => save_version(@opened, unicode.trim(@name)))
  }

  <dialog.AlertDialog aria-label={@heading} on.close={editing.close_form()}>
    <form on.submit={save()}>
      <h2>{@heading}</h2>
      <label>"Name" <input autofocus value={edit @name}/></label>
      if id is none {
        <p class="muted">"It starts as a copy of “{project.open_name}”."</p>
      }
      <FormEnd form={@form}/>
    </form>
  </dialog.AlertDialog>
}

fn save_version(opened: (VersionId, Text)?, name: Text) {
  some((id, old_name)) = opened else return project.add_version(name)
  project.change_whole(all => revisions.revise_version(edit all, id, old_name, name))
}
