// How the page works, and its keys.
import icons { Icon }
import widgets/dialog
import widgets/shortcuts
import ../commands
import ../editing

pub view Help() {
  <dialog.Dialog class="help" aria-label="How it works" on.close={editing.close_form()}>
    <header>
      <h2>"How it works"</h2>
      <button on.click={editing.close_form()}>"Done"</button>
    </header>
    <div class="help-columns">
      <div>
        <p>
          "Characters learn things in "
          <b>"story order"</b>
          ", and the audience in "
          <b>"screen order"</b>
          ". Drag a scene along either track, and the other stays as it was. With the keyboard, press Space on a scene’s handle and use the arrows."
        </p>
        <ul>
          <li>
            <Icon name={icons.eye}/>
            <span><b>"Shown. "</b>"The audience learns it, and so does whoever is there."</span>
          </li>
          <li>
            <Icon name={icons.message_circle}/>
            <span><b>"Told. "</b>"The same, but the teller has to know it already."</span>
          </li>
          <li>
            <Icon name={icons.anchor}/>
            <span>
              <b>"Relied on. "</b>
              "Someone acts on it, so both they and the audience need it set up."
            </span>
          </li>
        </ul>
        <p>
          "A band in a character’s lane is " <b>"suspense"</b>
          ": the audience knows something that the character doesn’t yet. Follow one fact to see its "
          <b>"mystery"</b>
          " too, where the character is ahead. Tab then goes along its row of the table, and says where each of them finds out."
        </p>
        <p>
          <b>"Join"</b>
          " makes one scene of the open scene and the one that plays next. They have to be side by side in the story too, and in every version. In the other versions they also need the same mark."
        </p>
        <p>
          "Each " <b>"version"</b>
          " has its own orders, cut scenes and marks, and shares the rest. Compare two to see what a recut broke or mended."
        </p>
      </div>
      <shortcuts.Sheet commands={commands.all}/>
    </div>
  </dialog.Dialog>
}
