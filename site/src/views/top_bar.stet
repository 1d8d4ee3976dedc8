// The bar along the top, with what applies to the whole film.
import icons { Icon }
import uploads
import widgets/menus
import ../editing
import ../files
import ../project
import ../set_aside
import ./versions { VersionBar }

pub view TopBar() {
  <header class="top-bar">
    <h1><Icon name={icons.clapperboard}/><span>"What the Audience Knows"</span></h1>
    <p class="film-title">{project.current.title}</p>
    <VersionBar/>
    if project.is_sample {
      <p class="hint">"Try dragging “Winter, 1994” to the start of the Screen track."</p>
    }
    <button
      class="ghost icon end"
      aria-label="Undo"
      data-tip="Undo"
      disabled={not project.can_undo}
      on.click={project.step_back()}
    >
      <Icon name={icons.undo_2}/>
    </button>
    <button
      class="ghost icon"
      aria-label="Redo"
      data-tip="Redo"
      disabled={not project.can_redo}
      on.click={project.step_forward()}
    >
      <Icon name={icons.redo_2}/>
    </button>
    <button class="ghost" on.click={editing.open_form(:cast)}>
      <Icon name={icons.users}/><span class="roomy">"Cast & facts"</span>
    </button>
    <uploads.FileButton
      class="ghost"
      accept=".json,application/json"
      multiple={false}
      on.files={for file in value { files.open(file) }}
    >
      <Icon name={icons.folder_open}/><span class="roomy">"Open"</span>
    </uploads.FileButton>
    <button
      class="ghost icon"
      aria-label="Help"
      data-tip="How it works"
      data-tip-keys="?"
      on.click={editing.open_form(:help)}
    >
      <Icon name={icons.circle_question_mark}/>
    </button>
    <menus.Menu class="ghost icon" aria-label="More">
      view label() { <Icon name={icons.ellipsis}/> }
      <menus.MenuItem on.click={files.download()}>"Download this film"</menus.MenuItem>
      <menus.MenuItem on.click={files.start_new_film()}>"Start a new film"</menus.MenuItem>
      <menus.MenuItem on.click={files.open_sample()}>"Open the sample"</menus.MenuItem>
    </menus.Menu>
  </header>
  for text in set_aside.texts {
    <div class="alert warning set-aside" role="alert">
      <p>"A film that was saved in this browser couldn’t be read, so it has been set aside."</p>
      <button class="small" on.click={set_aside.download(text)}>"Download it"</button>
      <button class="small" on.click={set_aside.discard(text)}>"Discard it"</button>
    </div>
  }
}
