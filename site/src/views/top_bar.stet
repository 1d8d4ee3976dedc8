// The bar along the top, with what applies to the whole film.
import icons { Icon }
import ../editing
import ../project

pub view TopBar() {
  <header class="top-bar">
    <h1><Icon name={icons.clapperboard}/><span>"What the Audience Knows"</span></h1>
    <p class="film-title">{project.current.title}</p>
    <button
      class="ghost icon end"
      aria-label="Undo"
      data-tip="Undo"
      disabled={not project.can_undo}
      on.click={project.step_back()}
    >
      <Icon name={icons.undo_2}/>
    </button>
    <button
      class="ghost icon"
      aria-label="Redo"
      data-tip="Redo"
      disabled={not project.can_redo}
      on.click={project.step_forward()}
    >
      <Icon name={icons.redo_2}/>
    </button>
    <button class="ghost" on.click={editing.open_form(:cast)}>
      <Icon name={icons.users}/><span class="roomy">"Cast & facts"</span>
    </button>
  </header>
}
