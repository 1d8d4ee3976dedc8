// The form that tags a moment, or changes one.
import widgets/dialog
import ../drafts { Draft, Kind }
import ../editing
import ../playhead
import ../project
import ../rules/tags { Place, TagId }
import ../rules/timecode
import ./form_parts { FormEnd, form_state }
import ./people_picker { PeoplePicker }

// With no `id`, it tags a new moment at `place`.
pub view MomentForm(place: Place, id: TagId? = none) {
  live form = form_state()
  var draft = if id is some(old_id) {
    drafts.of_tag(old_id, project.current.tags[old_id])
  } else {
    drafts.blank(project.current, place)
  }

  live heading = if id is none { "Tag a moment" } else { "Edit moment" }

  fn save() {
    if @draft.problem() is some(problem) { return @form.refuse(problem) }
    entered = copy @draft
    @form.submit(() => playhead.go_to(project.change_shared(film => entered.save(edit film))))
  }

  fn delete(moment: TagId) {
    @form.submit(() => project.change_shared(film => film.delete_tag(moment)))
  }

  <dialog.AlertDialog aria-label={@heading} on.close={editing.close_form()}>
    <form on.submit={save()}>
      <h2>
        {@heading}
        if not @form.is_film_replaced and project.current.scenes.get(place.scene) is some(scene) {
          <small class="muted">" in “{scene.title}” ({timecode.format(scene.length)})"</small>
        }
      </h2>
      <FactFields draft={edit @draft}/>
      <ActFields draft={edit @draft}/>
      <div class="field-row">
        <label class="wide">
          "What happens"
          <input placeholder="A line or an action, if you like" value={edit @draft.line}/>
        </label>
        <label>"Time into the scene" <input value={edit @draft.time}/></label>
      </div>
      <label>
        <input type="checkbox" checked={edit @draft.is_secret}/>
        if @draft.kind == :relied_on {
          "It’s a mystery: the audience isn’t meant to know yet"
        } else {
          "It’s the reveal: the audience mustn’t know sooner"
        }
      </label>
      <FormEnd form={@form}>
        if id is some(old_id) {
          <button type="button" class="ghost danger apart" on.click={delete(old_id)}>
            "Delete moment"
          </button>
        }
      </FormEnd>
    </form>
  </dialog.AlertDialog>
}

view FactFields(edit draft: Draft) {
  <div class="field-row">
    <label>
      "Fact"
      <select autofocus value={edit @draft.fact}>
        for id, fact in project.current.facts key id {
          <option value="{Int(id)}">{fact.text}</option>
        }
        <option value="">"A new fact…"</option>
      </select>
    </label>
    if @draft.fact is none {
      <label class="wide">
        "New fact" <input placeholder="The will is forged" value={edit @draft.new_fact}/>
      </label>
    }
  </div>
}

view ActFields(edit draft: Draft) {
  <div class="field-row">
    <div class="field">
      "Here it’s"
      <div class="segmented" role="group" aria-label="Kind of moment">
        for kind in Kind.all {
          <button type="button" aria-pressed={@draft.kind == kind} on.click={@draft.kind = kind}>
            {kind.label}
          </button>
        }
      </div>
    </div>
    if @draft.kind != :shown {
      <label>
        "By"
        <select value={edit @draft.actor}>
          <option value="">"Choose…"</option>
          for id, name in project.current.characters key id {
            <option value="{Int(id)}">{name}</option>
          }
        </select>
      </label>
    }
  </div>
  <div class="field">
    if @draft.kind == :shown { "Who’s there" } else { "Who else is there" }
    <PeoplePicker
      label="Who’s there"
      chosen={@draft.present}
      except={@draft.act()?.actor()}
      on.change={@draft.present = value}
      on.search={@draft.unpicked = value}
    />
    <small class="muted">
      if project.current.characters.is_empty() {
        "The film has no characters yet. Add them under Cast & facts."
      } else if @draft.kind == :relied_on {
        "Nobody learns a fact from seeing someone rely on it."
      } else {
        "They learn it, and so does the audience. Anyone who’s absent learns nothing."
      }
    </small>
  </div>
}
