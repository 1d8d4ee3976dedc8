// The controls above the timeline.
import icons { Icon }
import ../playhead
import ../project
import ../rules/timecode

pub view Transport() {
  live play_label = if playhead.is_playing { "Pause" } else { "Play" }

  <div class="transport">
    <button
      class="ghost icon"
      aria-label="Previous moment"
      data-tip="Previous moment"
      data-tip-keys="J"
      disabled={playhead.previous_cue is none}
      on.click={playhead.go_to_previous_moment()}
    >
      <Icon name={icons.skip_back}/>
    </button>
    <button
      class="primary icon"
      aria-label={@play_label}
      data-tip={@play_label}
      data-tip-keys="K"
      disabled={playhead.place is none}
      on.click={playhead.play_or_pause()}
    >
      <Icon name={if playhead.is_playing { icons.pause } else { icons.play }}/>
    </button>
    <button
      class="ghost icon"
      aria-label="Next moment"
      data-tip="Next moment"
      data-tip-keys="L"
      disabled={playhead.next_cue is none}
      on.click={playhead.go_to_next_moment()}
    >
      <Icon name={icons.skip_forward}/>
    </button>
    <p class="clock">
      <b>{timecode.format(playhead.time)}</b>
      " / {timecode.format(project.screen_reel.length)}"
    </p>
  </div>
}
