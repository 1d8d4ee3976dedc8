// The version that the open one is being compared with, if there is one.
import ./project
import ./rules/comparison
import ./rules/film { Film }
import ./rules/production { VersionId }
import ./rules/reel { Reel }

// The version that was open when the comparison began, and the one that was picked.
var pair: (VersionId, VersionId)? = none

pub live other_id: VersionId? = if @pair is some((open, other))
    and open == project.open_id
    and project.whole.versions.has(other) {
  other
} else {
  none
}

pub data Side { name: Text, film: Film, reel: Reel }

pub live other = @other_id.map(id => {
  made = project.whole.film_of(id)
  Side { name: project.whole.versions[id].name, film: made, reel: Reel.of_screen(made) }
})

pub live changes = @other.map(side => comparison.changes(project.current, side.film))

// None ends the comparison.
pub fn compare_with(id: VersionId?) { @pair = id.map(other => (project.open_id, other)) }

// One that has lapsed doesn't come back with the version that was open, or the one that was
// deleted.
task end_for_good {
  restart on @other_id

  if @other_id is none { @pair = none }
}
