// The scene that's open: when it plays, how it's marked, and its moments.
import icons { Icon }
import ../editing
import ../playhead
import ../project
import ../rules/scenes { SceneId, Timing }
import ../rules/tags { TagId }
import ../rules/timecode
import ../wording
import ./marks { ActIcon, color_of }

pub view ScenePanel() {
  <section class="panel scene-panel" aria-label="Scene" tabindex="-1">
    if playhead.open_scene is some(id) {
      <SceneDetails id={id}/>
    } else {
      <h2>"No scene is on screen"</h2>
      <p class="muted">"Add a scene, and then tag the moments where its facts come out."</p>
      <div class="scene-actions"><SplitAndJoin/></div>
    }
  </section>
}

view SceneDetails(id: SceneId) {
  live scene = project.current.scenes[id]
  live moments = project.current.moments_of(id)

  <header>
    <hgroup>
      <h2>{@scene.title}</h2>
      <p class="muted">
        if project.screen_reel.clip_of(id) is some(clip) {
          "Plays {timecode.format(clip.start)}–{timecode.format(clip.end())}"
        } else {
          "Cut from the film, so nobody learns from it"
        }
      </p>
    </hgroup>
    <button
      class="ghost icon small"
      aria-label="Edit scene"
      data-tip="Edit scene"
      on.click={editing.open_form(:scene(id))}
    >
      <Icon name={icons.pencil}/>
    </button>
  </header>
  <div class="segmented" role="group" aria-label="Timing">
    for timing in Timing.all {
      <button class="small" aria-pressed={@scene.timing == timing} on.click={mark(id, timing)}>
        {timing.label}
      </button>
    }
  </div>
  <div class="scene-actions">
    <button class="small whole-row" on.click={editing.tag_a_moment()}>
      <Icon name={icons.tag}/>"Tag a moment"
    </button>
    <SplitAndJoin/>
    <button class="small" on.click={editing.drop_or_restore()}>
      <Icon name={if @scene.is_cut { icons.archive_restore } else { icons.scissors }}/>
      if @scene.is_cut { "Restore" } else { "Drop" }
    </button>
  </div>
  if @moments.is_empty() { <p class="muted">"No moments are tagged in this scene."</p> }
  <ul>
    for moment in @moments { <MomentRow id={moment}/> }
  </ul>
}

view SplitAndJoin() {
  <button
    class="small"
    disabled={not editing.can_split}
    data-tip="Split the scene at the playhead"
    data-tip-keys="S"
    on.click={editing.split_at_playhead()}
  >
    <Icon name={icons.square_split_horizontal}/>
    "Split"
  </button>
  <button
    class="small"
    disabled={not editing.can_join}
    data-tip="Join the scene to the one that plays next"
    on.click={editing.join_to_next()}
  >
    <Icon name={icons.merge}/>
    "Join"
  </button>
}

fn mark(id: SceneId, timing: Timing) { project.recut_or_warn(film => film.set_timing(id, timing)) }

view MomentRow(id: TagId) {
  live tag = project.current.tags[id]

  <li class="moment fact-{color_of(@tag.fact)}">
    <ActIcon act={@tag.act}/>
    <button class="plain" on.click={playhead.go_to(@tag.place)}>
      <small>
        "+{timecode.format(@tag.place.second)} {wording.act_of(project.current, @tag)} "
      </small>
      <b>{project.current.facts[@tag.fact].text}</b>
      if @tag.is_secret {
        " "
        <span class="badge">
          if @tag.act.discloses() { "Reveal" } else { "Mystery" }
        </span>
      }
    </button>
    <button
      class="ghost icon small"
      aria-label="Edit {wording.summary(project.current, @tag)}"
      data-tip="Edit moment"
      on.click={editing.open_form(:moment(@tag.place, id))}
    >
      <Icon name={icons.pencil}/>
    </button>
  </li>
}
