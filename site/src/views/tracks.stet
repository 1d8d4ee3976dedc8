// The two orders, as rows of clips to drag, with a ribbon from each scene's place in one to its
// place in the other.
import icons { Icon }
import extra/sortable { Sortable }
import ../playhead
import ../project
import ../rules/gaps
import ../rules/reel { Clip, Reel }
import ../rules/scenes { Order, Scene, SceneId }
import ../rules/tags { Place }
import ../rules/timecode

data Entry { id: SceneId, scene: Scene }

// Which second the pointer is on, in an element that's this many seconds wide.
pub fn second_under(pointer: PointerEvent, length: Int) -> Int {
  (pointer.x / max(pointer.width, 1.0) * F64(length)).to_int_clamped(0, max(length - 1, 0))
}

pub view Track(order: Order, whole: Reel, label: Str) {
  live entries =
    whole.clips.map(clip => Entry { id: clip.scene, scene: project.current.scenes[clip.scene] })

  fn move(id: SceneId, next: SceneId?) {
    match order {
      :screen => project.recut_or_warn(film => gaps.move_on_screen(edit film, id, next))
      :story => project.recut_or_warn(film => film.move_scene(:story, id, next))
    }
  }

  <div class="track {order.name}-track">
    // By this key, a drag ends with its film, and can't go on with a scene of another.
    <Sortable
      key={project.film_id}
      items={@entries}
      id={entry => entry.id}
      name={entry => "{entry.scene.title} in {order.name} order"}
      label={label}
      flow={:across}
      on.move={move(value.id, value.before)}
    >
      view row(entry) {
        <SceneClip id={entry.id} scene={entry.scene} whole={whole}/>
      }
    </Sortable>
  </div>
}

view SceneClip(id: SceneId, scene: Scene, whole: Reel) {
  <button
    class="plain clip {scene.timing.name}"
    class.cut={scene.is_cut}
    style.width="{whole.percent(scene.length)}cqw"
    class.open={playhead.open_scene == id}
    data-tip={scene.title}
    on.click={playhead.go_to(Place { scene: id, second: second_under(event, scene.length) })}
  >
    <span class="clip-title">{scene.title}</span>
    <span class="clip-detail">
      if scene.is_cut {
        <Icon name={icons.scissors}/>
        "Cut"
      } else if scene.timing != :in_order {
        {scene.timing.label}
      } else {
        {timecode.format(scene.length)}
      }
    </span>
  </button>
}

pub view Ribbons() {
  <svg class="ribbons" viewBox="0 0 100 10" preserveAspectRatio="none" aria-hidden="true">
    for clip in project.screen_reel.clips {
      in_story = project.story_reel.clip_of(clip.scene) else continue
      (a, b) = edges(in_story, project.story_reel)
      (c, d) = edges(clip, project.screen_reel)
      <path
        class={project.current.scenes[clip.scene].timing.name}
        class.open={playhead.open_scene == clip.scene}
        d="M{a} 0C{a} 5 {c} 5 {c} 10H{d}C{d} 5 {b} 5 {b} 0Z"
      />
    }
  </svg>
}

fn edges(clip: Clip, whole: Reel) -> (Text, Text) {
  (whole.percent(clip.start).to_fixed(2), whole.percent(clip.end()).to_fixed(2))
}
