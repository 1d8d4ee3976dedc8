// The bar along the top, with what applies to the whole film.
import icons { Icon }
import ../project

pub view TopBar() {
  <header class="top-bar">
    <h1><Icon name={icons.clapperboard}/><span>"What the Audience Knows"</span></h1>
    <button
      class="ghost icon end"
      aria-label="Undo"
      data-tip="Undo"
      disabled={not project.can_undo}
      on.click={project.step_back()}
    >
      <Icon name={icons.undo_2}/>
    </button>
    <button
      class="ghost icon"
      aria-label="Redo"
      data-tip="Redo"
      disabled={not project.can_redo}
      on.click={project.step_forward()}
    >
      <Icon name={icons.redo_2}/>
    </button>
  </header>
}
