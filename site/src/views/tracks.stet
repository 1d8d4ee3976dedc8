// The two orders, as rows of clips to drag, with a ribbon from each scene's place in one to its
// place in the other.
import icons { Icon }
import extra/sortable { Sortable }
import ../project
import ../rules/reel { Clip, Reel }
import ../rules/scenes { Order, Scene, SceneId }
import ../rules/timecode

data Entry { id: SceneId, scene: Scene }

// How far along a reel this many seconds are, out of 100.
pub fn percent(seconds: Int, whole: Reel) -> F64 {
  100.0 * F64(seconds) / F64(max(whole.length, 1))
}

pub view Track(order: Order, whole: Reel, label: Str) {
  live entries =
    whole.clips.map(clip => Entry { id: clip.scene, scene: project.current.scenes[clip.scene] })

  fn move(id: SceneId, next: SceneId?) {
    moved_in = order
    project.apply(film => film.move_scene(moved_in, id, next))
  }

  <div class="track {order.name}-track">
    <Sortable
      items={@entries}
      id={entry => entry.id}
      name={entry => "{entry.scene.title} in {order.name} order"}
      label={label}
      flow={:across}
      on.move={move(value.id, value.before)}
    >
      view row(entry) {
        <SceneClip scene={entry.scene} whole={whole}/>
      }
    </Sortable>
  </div>
}

view SceneClip(scene: Scene, whole: Reel) {
  <div
    class="clip {scene.timing.name}"
    class.cut={scene.is_cut}
    style.width="{percent(scene.length, whole)}cqw"
    data-tip={scene.title}
  >
    <span class="clip-title">{scene.title}</span>
    <span class="clip-detail">
      if scene.is_cut {
        <Icon name={icons.scissors}/>
        "Cut"
      } else if scene.timing != :in_order {
        {scene.timing.label}
      } else {
        {timecode.format(scene.length)}
      }
    </span>
  </div>
}

pub view Ribbons() {
  <svg class="ribbons" viewBox="0 0 100 10" preserveAspectRatio="none" aria-hidden="true">
    for clip in project.screen_reel.clips {
      in_story = project.story_reel.clip_of(clip.scene) else continue
      (a, b) = edges(in_story, project.story_reel)
      (c, d) = edges(clip, project.screen_reel)
      <path
        class={project.current.scenes[clip.scene].timing.name}
        d="M{a} 0C{a} 5 {c} 5 {c} 10H{d}C{d} 5 {b} 5 {b} 0Z"
      />
    }
  </svg>
}

fn edges(clip: Clip, whole: Reel) -> (Text, Text) {
  (percent(clip.start, whole).to_fixed(2), percent(clip.end(), whole).to_fixed(2))
}
