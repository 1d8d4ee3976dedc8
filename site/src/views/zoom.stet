// Stretches the timeline for a long film, and keeps the playhead in sight as it scrolls.
import icons { Icon }
import page
import ../playhead
import ../project

const max_level = 16

// This many pixels on the left are covered by the rows' names, or too near them for comfort.
const left_margin = 110.0
const right_margin = 12.0

// How many times wider than its panel the timeline is.
pub var level = 1

pub view ZoomButtons() {
  <button
    class="ghost icon small"
    aria-label="Zoom out"
    data-tip="Zoom out"
    disabled={@level == 1}
    on.click={@level /= 2}
  >
    <Icon name={icons.zoom_out}/>
  </button>
  <button
    class="ghost icon small"
    aria-label="Zoom in"
    data-tip="Zoom in"
    disabled={@level == max_level}
    on.click={@level *= 2}
  >
    <Icon name={icons.zoom_in}/>
  </button>
}

// Scrolling would put another time under a pointer that's scrubbing, so the timeline holds still
// until that lets go. Then it only scrolls if the playhead has been dragged out of sight.
pub action hold_still() {
  restart if running

  await Window.wait_for(["pointerup", "pointercancel"])
  await next_draw()
  names = page.rect(".row-name") else return
  ruler = page.rect(".ruler") else return

  // The needle stands on a whole second, which may be just past an edge that the pointer isn't.
  slack = ruler.width * project.screen_reel.percent(1) / 100.0 + 2.0
  reveal_playhead(names.width - slack, -slack)
}

task follow_playhead {
  restart on playhead.time, @level

  if hold_still.running { return }
  await next_draw()
  reveal_playhead(left_margin, right_margin)
}

// It only scrolls sideways. `scroll_into_view` would also drag a phone's page down to the timeline.
fn reveal_playhead(from_left: F64, from_right: F64) {
  frame = page.rect("#scroller") else return
  content = page.rect("#scroller > div") else return
  needle = page.rect("#needle") else return
  if frame.x + from_left <= needle.x <= frame.x + frame.width - from_right { return }

  left = needle.x - content.x - frame.width / 2.0
  Window.scroll("scroller", pixels(left), pixels(frame.y - content.y))
}

fn pixels(distance: F64) -> Int { distance.to_int_clamped(0, 1 << 24) }
