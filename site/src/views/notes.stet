// The continuity notes: what's wrong with this cut, and what would mend it.
import icons { Icon }
import ../playhead
import ../project
import ../rules/knowledge
import ../rules/scenes { SceneId }
import ../rules/setups { Need }
import ../rules/slips { Giveaway, Jump }
import ../rules/tags { Place, Tag }
import ../rules/timecode
import ../wording
import ./marks { color_of }

pub view Notes() {
  live count = project.missing_setups.size + project.giveaways.size + project.jumps.size

  <section class="panel notes" aria-label="Continuity notes" tabindex="-1">
    <h2>
      "Continuity notes "
      <span role="status" class="badge" class.danger={@count > 0}>{@count}</span>
    </h2>
    if project.cues.is_empty() and @count == 0 {
      <p class="all-clear">
        "Once some moments are tagged, missing setups and spoiled secrets are listed here."
      </p>
    } else if @count == 0 {
      <p class="all-clear">
        <Icon name={icons.circle_check}/>
        "This cut holds together. Drag, split or drop a scene to see what it was carrying."
      </p>
    }
    <ul>
      for giveaway in project.giveaways key giveaway.secret { <GivenAway giveaway={giveaway}/> }
      for need in project.missing_setups key need { <MissingSetup need={need}/> }
      for jump in project.jumps key jump.second { <UnmarkedJump jump={jump}/> }
    </ul>
  </section>
}

view Note(heading: Str, place: Place, children: view()) {
  <li class="note">
    <header>
      <h3>{heading}</h3>
      <button class="link" on.click={playhead.go_to(place)}>
        "{time_of(place)} {title_of(place.scene)}"
      </button>
    </header>
    children()
  </li>
}

view MissingSetup(need: Need) {
  live tag = project.current.tags[need.tag]
  live suppliers = setups.suppliers(project.current, need)
  live source = knowledge.source_of(project.current, need.knower, @tag.fact)
  live who = wording.name_of(project.current, need.knower)

  fn mark_as_mystery() {
    (id, marked) = (need.tag, Tag { ..@tag, is_secret: true })
    project.apply(film => film.edit_tag(id, marked))
  }

  <Note heading="Missing setup" place={@tag.place}>
    <p>
      "{wording.use_of(project.current, @tag)} "
      <QuotedFact tag={@tag}/>
      ". {@who} {wording.lateness(project.current, @source, @tag.place)}."
    </p>
    if @suppliers.is_empty() { <p class="muted">"No cut scene could supply it."</p> }
    <footer>
      for scene in @suppliers {
        <button class="small" on.click={restore(scene, need)}>
          <Icon name={icons.archive_restore}/>
          "Restore “{title_of(scene)}”"
          if setups.has_to_move(project.current, scene, need) { " ahead of it" }
        </button>
      }
      if need.knower == :audience {
        <button class="small" on.click={mark_as_mystery()}>"It’s meant to be a mystery"</button>
      }
    </footer>
  </Note>
}

fn restore(scene: SceneId, need: Need) {
  project.recut(film => setups.supply(edit film, scene, need))
}

view GivenAway(giveaway: Giveaway) {
  live secret = project.current.tags[giveaway.secret]
  live leak = project.current.tags[giveaway.leak]
  live spoiled = if @secret.act.discloses() { "reveal" } else { "mystery" }

  <Note heading="Secret given away" place={@leak.place}>
    <p>
      "The audience learns "
      <QuotedFact tag={@secret}/>
      " before the {@spoiled} in “{title_of(@secret.place.scene)}” at {time_of(@secret.place)}."
    </p>
  </Note>
}

view UnmarkedJump(jump: Jump) {
  <Note heading="Unmarked jump in time" place={Place { scene: jump.stray(), second: 0 }}>
    <p>"“{title_of(jump.second)}” plays after “{title_of(jump.first)}”, but happens before it."</p>
    <footer>
      <button class="small" on.click={mark(jump)}>
        "Mark as {jump.timing().label.lower_ascii()}"
      </button>
      <button class="small" on.click={retime(jump)}>"Move it in the story too"</button>
    </footer>
  </Note>
}

fn mark(jump: Jump) {
  project.recut(film => film.set_timing(jump.stray(), jump.timing()))
}

fn retime(jump: Jump) { project.recut(film => slips.retime(edit film, jump)) }

view QuotedFact(tag: Tag) {
  <b class="fact-{color_of(tag.fact)}">"“{project.current.facts[tag.fact].text}”"</b>
}

fn title_of(scene: SceneId) -> Text { project.current.scenes[scene].title }

fn time_of(place: Place) -> Text {
  timecode.format(project.screen_reel.time_of(place) else panic("a note is about a cut scene"))
}
