// A little cinema, which shows the moments at the playhead. Everyone in them has a dot overhead for
// each fact that they know.
import page
import ../playhead
import ../project
import ../rules/knowledge { Knower }
import ../rules/stage
import ../rules/tags { CharacterId, Place, Tag }
import ../wording
import ./marks { color_of }

const seats = 9

pub view Monitor() {
  <section class="panel monitor" aria-label="Monitor">
    if playhead.place is some(place) {
      <Picture place={place}/>
    } else {
      <div class="picture"><p class="subtitle">"Nothing is on screen yet."</p></div>
    }
    <div class="stalls" aria-hidden="true">
      for seat in 0..seats {
        <div class="seat">
          if seat == seats / 2 and playhead.place is some(place) {
            <Thoughts knower={:audience} place={place}/>
          }
          <Silhouette/>
        </div>
      }
    </div>
  </section>
}

view Picture(place: Place) {
  live scene = project.current.scenes[place.scene]
  live staged = stage.staged_at(project.current, place).map(id => project.current.tags[id])

  // Until the scene's first moments come, their people are only waiting.
  live begun = @staged.filter(tag => tag.place.second <= place.second)
  live lines = @begun.map(wording_of)

  <div class="picture {@scene.timing.name}">
    <p class="slate">
      {@scene.title}
      if @scene.timing != :in_order { <small>{@scene.timing.label}</small> }
    </p>
    <div class="figures">
      for id, name in project.current.characters key id {
        if @staged.any(tag => is_in(tag, id)) {
          <div class="figure" class.acting={@begun.any(tag => tag.act.actor() == id)}>
            <Thoughts knower={:character(id)} place={place}/>
            <Silhouette/>
            <span class="figure-name">{name}</span>
          </div>
        }
      }
    </div>
    <Subtitle lines={@lines} key={@lines}/>
  </div>
}

fn wording_of(tag: Tag) -> Text {
  if tag.line.is_blank() { wording.summary(project.current, tag) } else { tag.line }
}

// Lines that don't fit are counted. They keep their room, so hiding them can't change what fits.
view Subtitle(lines: [Text]) {
  var more = 0

  task measure {
    run while lines.size > 1

    // Until then, the lines on the page are those of the second before.
    await next_draw()
    await page.watch_rect("#lines", _ => @more = count_cut_off(lines.size))
  }

  <div class="subtitle">
    <div id="lines">
      for i, line in lines key i { <p class.cut-off={i >= lines.size - @more}>{line}</p> }
    </div>
    if @more > 0 { <small>"and {@more} more"</small> }
  </div>
}

// The first line always shows, as much of it as fits.
fn count_cut_off(lines: Int) -> Int {
  room = page.rect("#lines") else return 0
  for shown in 1..lines {
    line = page.rect("#lines > :nth-child({shown + 1})") else break
    if line.y + line.height > room.y + room.height + 1.0 { return lines - shown }
  }

  0
}

fn is_in(tag: Tag, character: CharacterId) -> Bool {
  tag.present.has(character) or tag.act.actor() == character
}

view Thoughts(knower: Knower, place: Place) {
  <span class="thoughts">
    for id, fact in project.current.facts key id {
      if knowledge.knows(project.current, knower, id, place) {
        <i class="fact-{color_of(id)}" data-tip={fact.text}></i>
      }
    }
  </span>
}

view Silhouette() {
  <svg viewBox="0 0 40 40" aria-hidden="true">
    <ellipse cx="20" cy="11" rx="8" ry="9.5"/>
    <path d="M1 40C1 29 7 26 15 24V17H25V24C33 26 39 29 39 40Z"/>
  </svg>
}
