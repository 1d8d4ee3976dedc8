// The timeline: the story above, and the screen below it.
import ../project
import ./tracks { Ribbons, Track }

pub view Timeline() {
  <section class="panel timeline" aria-label="Timeline">
    <div class="scroller">
      <div class="rows">
        <div class="row-name">"Story"<small>"as it happens"</small></div>
        <Track order={:story} whole={project.story_reel} label="Story order"/>
        <div class="row-name"></div>
        <Ribbons/>
        <div class="row-name">"Screen"<small>"as it plays"</small></div>
        <Track order={:screen} whole={project.screen_reel} label="Screen order"/>
      </div>
    </div>
  </section>
}
