// The ruler that the playhead is dragged along, and the row of moments under it.
import ../following
import ../playhead
import ../project
import ../rules/notes { Note }
import ../rules/reel
import ../rules/tags { TagId }
import ../rules/timecode
import ../wording
import ./marks { ActIcon, color_of }
import ./zoom

const tick_gaps = [1, 5, 15, 30, 60, 120, 300, 600, 900, 1800, 3600]
const ticks_in_view = 12

// With more moments than this in view, their icons would hide each other.
const markers_in_view = 36

// The round times that the ruler is labeled at.
fn ticks(length: Int, max_ticks: Int) -> List<Int> {
  gap = tick_gaps.first_where(gap => length / gap <= max_ticks) else (length / max_ticks)
  List.filled_by(length.ceil_div(gap), i => i * gap)
}

expect ticks(0, 12).is_empty() and ticks(1000, 12) == [0, 120, 240, 360, 480, 600, 720, 840, 960]

pub view Ruler() {
  <div class="ruler">
    for tick in ticks(project.screen_reel.length, ticks_in_view * zoom.level) {
      <span aria-hidden="true" style.left="{project.screen_reel.percent(tick)}%">
        {timecode.format(tick)}
      </span>
    }
    <input
      type="range"
      aria-label="Playhead"
      aria-valuetext={timecode.format(playhead.time)}
      min="0"
      max={max(project.screen_reel.length - 1, 0)}
      value={playhead.time}
      on.pointerdown={if event.button == 0 { zoom.hold_still() }}
      on.input={playhead.seek(value)}
    />
  </div>
}

pub view Moments() {
  live markers = reel.by_time(project.cues)
  live flagged = Set.of(project.notes.filter_map(flagged_by))

  <div class="moments" class.crowded={project.cues.size > markers_in_view * zoom.level}>
    for time, ids in @markers key time {
      moments = ids.filter_map(id => project.current.tags.get(id))
      first = moments.first() else continue
      summaries = moments.map(tag => wording.summary(project.current, tag))
      label = "{timecode.format(time)} {summaries.join("; ")}"

      // At the very start, a number would be half under the rows' names.
      least_left = if moments.size > 1 { 0.4 } else { 0.0 }
      <button
        class="plain marker fact-{color_of(first.fact)}"
        class.several={moments.size > 1}
        class.faded={following.fact is some(fact) and moments.all(tag => tag.fact != fact)}
        class.flagged={ids.any(id => @flagged.has(id))}
        class.hollow={not moments.any(tag => tag.act.discloses())}
        style.left="max({project.screen_reel.percent(time)}%, {least_left}rem)"
        aria-label={label}
        data-tip={label}
        on.click={playhead.seek(time)}
      >
        if moments.size > 1 { "{moments.size}" } else { <ActIcon act={first.act}/> }
      </button>
    }
  </div>
}

// The moment whose marker gets a note's "!".
fn flagged_by(note: Note) -> TagId? {
  match note {
    :giveaway(giveaway) => giveaway.leak
    :setup(need) => need.tag
    :jump(_) => none
  }
}
