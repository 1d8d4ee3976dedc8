// The ruler that the playhead is dragged along, and the row of moments under it.
import ../playhead
import ../project
import ../rules/tags { TagId }
import ../rules/timecode
import ../wording
import ./lanes
import ./marks { ActIcon, color_of }
import ./zoom

const tick_gaps = [1, 5, 15, 30, 60, 120, 300, 600, 900, 1800, 3600]
const ticks_in_view = 12

// With more moments than this in view, their icons would hide each other.
const markers_in_view = 36

// The round times that the ruler is labeled at.
fn ticks(length: Int, max_ticks: Int) -> List<Int> {
  gap = tick_gaps.first_where(gap => length / gap <= max_ticks) else (length / max_ticks)
  List.filled_by(length.ceil_div(gap), i => i * gap)
}

expect ticks(0, 12).is_empty() and ticks(1000, 12) == [0, 120, 240, 360, 480, 600, 720, 840, 960]

pub view Ruler() {
  <div class="ruler">
    for tick in ticks(project.screen_reel.length, ticks_in_view * zoom.level) {
      <span aria-hidden="true" style.left="{project.screen_reel.percent(tick)}%">
        {timecode.format(tick)}
      </span>
    }
    <input
      type="range"
      aria-label="Playhead"
      aria-valuetext={timecode.format(playhead.time)}
      min="0"
      max={max(project.screen_reel.length - 1, 0)}
      value={playhead.time}
      on.input={playhead.seek(value)}
    />
  </div>
}

pub view Moments() {
  <div class="moments" class.crowded={project.cues.size > markers_in_view * zoom.level}>
    for cue in project.cues {
      tag = project.current.tags.get(cue.id) else continue
      label = "{timecode.format(cue.time)} {wording.summary(project.current, tag)}"
      <button
        class="plain marker fact-{color_of(tag.fact)}"
        class.faded={lanes.followed is some(fact) and fact != tag.fact}
        class.flagged={has_note(cue.id)}
        class.hollow={not tag.act.discloses()}
        style.left="{project.screen_reel.percent(cue.time)}%"
        aria-label={label}
        data-tip={label}
        on.click={playhead.seek(cue.time)}
      >
        <ActIcon act={tag.act}/>
      </button>
    }
  </div>
}

fn has_note(id: TagId) -> Bool {
  project.missing_setups.any(need => need.tag == id)
    or project.giveaways.any(found => found.leak == id)
}
