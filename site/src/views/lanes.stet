// A lane for each character, with a band wherever the audience is ahead of her. When one fact is
// followed, the lanes also show where she knows it, and where she's ahead of the audience.
import ../following
import ../playhead
import ../project
import ../rules/bands { Band }
import ../rules/knowledge { Knower }
import ../rules/tags { FactId }
import ../rules/timecode
import ../wording
import ./marks { color_of }
import ./tracks { second_under }
import ./zoom

table Kind | label: Str {
  suspense | "suspense: the audience is ahead"
  mystery  | "mystery"
  known    | "knows"
}

fn bands_of(kind: Kind, knower: Knower, fact: FactId) -> List<Band> {
  (film, reel) = (project.current, project.screen_reel)
  match kind {
    :suspense => bands.ahead(film, reel, fact, :audience, knower)
    :mystery => bands.ahead(film, reel, fact, knower, :audience)
    :known => bands.known(film, reel, fact, knower)
  }
}

pub view FactPicker() {
  <div class="fact-picker">
    <select aria-label="Fact to follow" value={following.fact} on.change={following.follow(value)}>
      <option value="">"All facts"</option>
      for id, fact in project.current.facts key id {
        <option value="{Int(id)}">{fact.text}</option>
      }
    </select>
    <p class="legend">
      for kind in Kind.all {
        if kind == :suspense or following.fact is not none {
          <span><i class="swatch {kind.name}"></i>{kind.label}</span>
        }
      }
    </p>
  </div>
}

pub view Lanes() {
  if following.fact is not none { <Lane knower={:audience} name="Audience"/> }
  for id, name in project.current.characters key id { <Lane knower={:character(id)} name={name}/> }
}

view Lane(knower: Knower, name: Str) {
  var is_scrubbing = false

  fn scrub(pointer: PointerEvent) {
    playhead.seek(second_under(pointer, project.screen_reel.length))
  }

  <div class="row-name lane-name">{name}</div>
  <div
    class="lane"
    role="group"
    aria-label="{name}’s lane"
    on.pointerdown={
      @is_scrubbing = event.button == 0 and not event.touch
      if @is_scrubbing {
        zoom.hold_still()
        scrub(event)
      }
    }
    on.pointermove={if @is_scrubbing { scrub(event) }}
    on.pointerup={@is_scrubbing = false}
    on.pointercancel={@is_scrubbing = false}
  >
    if following.fact is some(fact) {
      <div class="stripe followed">
        for kind in Kind.all.reversed() { <Bands kind={kind} knower={knower} fact={fact}/> }
      </div>
    } else {
      for fact in project.current.facts.keys() {
        <div class="stripe"><Bands kind={:suspense} knower={knower} fact={fact}/></div>
      }
    }
  </div>
}

view Bands(kind: Kind, knower: Knower, fact: FactId) {
  live found = bands_of(kind, knower, fact)
  live text = project.current.facts[fact].text

  for band in @found key band.from {
    span = "{timecode.format(band.from)}–{timecode.format(band.to)}"
    label = "{span} {standing(kind, wording.name_of(project.current, knower))}: {@text}"
    <div
      class="band {kind.name} fact-{color_of(fact)}"
      role="img"
      aria-label={label}
      data-tip={label}
      style.left="{project.screen_reel.percent(band.from)}%"
      style.width="{project.screen_reel.percent(band.length())}%"
    >
      if kind == :suspense {
        <span>
          if following.fact is none {
            {@text}
          } else {
            "{timecode.format(band.length())} of suspense"
          }
        </span>
      }
    </div>
  }
}

fn standing(kind: Kind, name: Str) -> Text {
  match kind {
    :suspense => "The audience is ahead of {name}"
    :mystery => "{name} is ahead of the audience"
    :known => "{name} knows"
  }
}
