// A little cinema, which shows the moment at the playhead. Everyone in it has a dot overhead for
// each fact that they know.
import ../playhead
import ../project
import ../rules/knowledge { Knower }
import ../rules/tags { CharacterId, Place, Tag }
import ../wording
import ./marks { color_of }

const seats = 9

pub view Monitor() {
  <section class="panel monitor" aria-label="Monitor">
    if playhead.place is some(place) {
      <Picture place={place}/>
    } else {
      <div class="picture"><p class="subtitle">"Nothing is on screen yet."</p></div>
    }
    <div class="stalls" aria-hidden="true">
      for seat in 0..seats {
        <div class="seat">
          if seat == seats / 2 and playhead.place is some(place) {
            <Thoughts knower={:audience} place={place}/>
          }
          <Silhouette/>
        </div>
      }
    </div>
  </section>
}

view Picture(place: Place) {
  live scene = project.current.scenes[place.scene]
  live moments = project.current.moments_of(place.scene).map(id => project.current.tags[id])
  live latest = @moments.last_where(tag => tag.place.second <= place.second)

  // Until the scene's first moment comes, its people are already waiting.
  live staged = if @latest is none { @moments.first() } else { @latest }

  <div class="picture {@scene.timing.name}">
    <p class="slate">
      {@scene.title}
      if @scene.timing != :in_order { <small>{@scene.timing.label}</small> }
    </p>
    <div class="figures">
      for id, name in project.current.characters key id {
        if @staged is some(tag) and is_in(tag, id) {
          <div class="figure" class.acting={@latest?.act.actor() == id}>
            <Thoughts knower={:character(id)} place={place}/>
            <Silhouette/>
            <span class="figure-name">{name}</span>
          </div>
        }
      }
    </div>
    <p class="subtitle">
      if @latest is some(tag) {
        if tag.line.is_blank() { {wording.summary(project.current, tag)} } else { {tag.line} }
      }
    </p>
  </div>
}

fn is_in(tag: Tag, character: CharacterId) -> Bool {
  tag.present.has(character) or tag.act.actor() == character
}

view Thoughts(knower: Knower, place: Place) {
  <span class="thoughts">
    for id, fact in project.current.facts key id {
      if knowledge.knows(project.current, knower, id, place) {
        <i class="fact-{color_of(id)}" data-tip={fact.text}></i>
      }
    }
  </span>
}

view Silhouette() {
  <svg viewBox="0 0 40 40" aria-hidden="true">
    <ellipse cx="20" cy="11" rx="8" ry="9.5"/>
    <path d="M1 40C1 29 7 26 15 24V17H25V24C33 26 39 29 39 40Z"/>
  </svg>
}
