// Stretches the timeline for a long film, and keeps the playhead in sight as it scrolls.
import icons { Icon }
import page
import ../playhead

const max_level = 16

// This many pixels on the left are covered by the rows' names, or too near them for comfort.
const left_margin = 110.0
const right_margin = 12.0

// How many times wider than its panel the timeline is.
pub var level = 1

pub view ZoomButtons() {
  <button
    class="ghost icon small"
    aria-label="Zoom out"
    data-tip="Zoom out"
    disabled={@level == 1}
    on.click={@level /= 2}
  >
    <Icon name={icons.zoom_out}/>
  </button>
  <button
    class="ghost icon small"
    aria-label="Zoom in"
    data-tip="Zoom in"
    disabled={@level == max_level}
    on.click={@level *= 2}
  >
    <Icon name={icons.zoom_in}/>
  </button>
}

// It only scrolls sideways. `scroll_into_view` would also drag a phone's page down to the timeline.
task follow_playhead {
  restart on playhead.time, @level

  await next_draw()
  frame = page.rect("#scroller") else return
  content = page.rect("#scroller > div") else return
  needle = page.rect("#needle") else return
  if frame.x + left_margin <= needle.x <= frame.x + frame.width - right_margin { return }

  left = needle.x - content.x - frame.width / 2.0
  Window.scroll("scroller", pixels(left), pixels(frame.y - content.y))
}

fn pixels(distance: F64) -> Int { distance.to_int_clamped(0, 1 << 24) }
