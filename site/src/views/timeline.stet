// The timeline: the story above, and below it the screen and all that's measured against that.
import icons { Icon }
import ../editing
import ../playhead
import ../project
import ./lanes { FactPicker, Lanes }
import ./ruler { Moments, Ruler }
import ./tracks { Ribbons, Track }
import ./transport { Transport }
import ./zoom { ZoomButtons }

pub view Timeline() {
  <section class="panel timeline" aria-label="Timeline">
    <div class="toolbar">
      <Transport/>
      <FactPicker/>
      <div class="toolbar-end">
        <ZoomButtons/>
        <button class="small" on.click={editing.open_form(:new_scene)}>
          <Icon name={icons.plus}/><span class="roomy">"Add scene"</span>
        </button>
      </div>
    </div>
    if project.current.scenes.is_empty() {
      <p class="empty">
        "Add your scenes in the order that they happen. Then drag them into the order that they play."
      </p>
    }
    <div id="scroller" hidden={project.current.scenes.is_empty()}>
      <div style.width="{zoom.level * 100}%" style.min-width="{zoom.level * 50}rem">
        <StoryRows/>
        <ScreenRows/>
      </div>
    </div>
  </section>
}

view StoryRows() {
  <div class="rows">
    <div class="row-name">"Story"<small>"as it happens"</small></div>
    <div class="with-needle">
      <Track order={:story} whole={project.story_reel} label="Story order"/>
      if playhead.place is some(place) and project.story_reel.time_of(place) is some(time) {
        <div class="needle in-story" style.left="{project.story_reel.percent(time)}%"></div>
      }
    </div>
    <div class="row-name"></div>
    <Ribbons/>
  </div>
}

view ScreenRows() {
  <div class="rows">
    <div class="row-name">"Screen"<small>"as it plays"</small></div>
    <Track order={:screen} whole={project.screen_reel} label="Screen order"/>
    <div class="row-name"></div>
    <Ruler/>
    <div class="row-name">"Moments"</div>
    <Moments/>
    <Lanes/>
    <div class="over-rows">
      <div
        id="needle"
        class="needle"
        style.left="{project.screen_reel.percent(playhead.time)}%"
      ></div>
    </div>
  </div>
}
