// The continuity notes: what's wrong with this cut, and what would mend it.
import icons { Icon }
import ../comparing { Side }
import ../playhead
import ../project
import ../rules/comparison { Changes }
import ../rules/film { Film }
import ../rules/knowledge
import ../rules/notes { Note, Subject }
import ../rules/reel { Reel }
import ../rules/scenes { SceneId }
import ../rules/setups { Need }
import ../rules/slips { Giveaway, Jump }
import ../rules/tags { Place, Tag }
import ../rules/timecode
import ../wording
import ./marks { color_of }

// How a note stands in a comparison. One that's mended or gone is the other version's.
type Standing = unlabeled | new | mended | gone

fn Standing.is_here(self) -> Bool { self is :unlabeled | :new }

// Mending a jump can leave another to the same scene, which keeps its row, and so the focus.
type Row = about(Subject) | jump_to(SceneId)

fn row_of(note: Note) -> Row {
  if note is :jump(jump) { :jump_to(jump.second) } else { :about(note.subject()) }
}

pub view Notes() {
  live count = project.notes.size
  live new = Set.of(
    if comparing.changes is some(found) { found.new.map(note => note.subject()) } else { [] }
  )

  <section class="panel notes" aria-label="Continuity notes" tabindex="-1">
    <h2>
      "Continuity notes "
      <span role="status" class="badge" class.danger={@count > 0}>{@count}</span>
    </h2>
    if project.cues.is_empty() and @count == 0 {
      <p class="all-clear">
        "Once some moments are tagged, missing setups and spoiled secrets are listed here."
      </p>
    } else if @count == 0 {
      <p class="all-clear">
        <Icon name={icons.circle_check}/>
        "This cut holds together. Drag, split or drop a scene to see what it was carrying."
      </p>
    }
    <ul>
      for note in project.notes key row_of(note) {
        <NoteCard
          film={project.current}
          reel={project.screen_reel}
          note={note}
          standing={if @new.has(note.subject()) { :new } else { :unlabeled }}
        />
      }
    </ul>
    if comparing.other is some(other) and comparing.changes is some(found) {
      <OtherNotes other={other} found={found}/>
    }
  </section>
}

view OtherNotes(other: Side, found: Changes) {
  <section class="other-notes" aria-label="Only in {other.name}">
    <h2>"Only in “{other.name}”"</h2>
    if found.mended.is_empty() and found.gone.is_empty() {
      <p class="muted">"It has no note that this version doesn’t."</p>
    }
    <ul>
      for note in found.mended key note.subject() {
        <NoteCard film={other.film} reel={other.reel} note={note} standing={:mended}/>
      }
      for note in found.gone key note.subject() {
        <NoteCard film={other.film} reel={other.reel} note={note} standing={:gone}/>
      }
    </ul>
  </section>
}

view NoteCard(film: Film, reel: Reel, note: Note, standing: Standing) {
  match note {
    :giveaway(giveaway) => <GivenAway reel={reel} giveaway={giveaway} standing={standing}/>
    :setup(need) => <MissingSetup film={film} reel={reel} need={need} standing={standing}/>
    :jump(jump) => <UnmarkedJump reel={reel} jump={jump} standing={standing}/>
  }
}

view Card(heading: Str, place: Place, reel: Reel, standing: Standing, children: view()) {
  live whereabouts = "{time_of(reel, place)} {title_of(place.scene)}"

  <li class="note">
    <header>
      <h3>{heading}</h3>
      match standing {
        :unlabeled => {}
        :new => <span class="badge danger">"New"</span>
        :mended => <span class="badge success">"Mended"</span>
        :gone => <span class="badge">"Gone with its scene"</span>
      }
      if standing.is_here() {
        <button class="link" on.click={playhead.go_to(place)}>{@whereabouts}</button>
      } else {
        <small class="muted">{@whereabouts}</small>
      }
    </header>
    children()
  </li>
}

view MissingSetup(film: Film, reel: Reel, need: Need, standing: Standing) {
  live tag = film.tags[need.tag]
  live suppliers = setups.suppliers(film, need)
  live source = knowledge.source_of(film, need.knower, @tag.fact)
  live who = wording.name_of(film, need.knower)

  fn mark_as_mystery() {
    (id, marked) = (need.tag, Tag { ..@tag, is_secret: true })
    project.change_shared_or_warn(made => made.edit_tag(id, marked))
  }

  <Card heading="Missing setup" place={@tag.place} reel={reel} standing={standing}>
    <p>
      "{wording.use_of(film, @tag)} "
      <QuotedFact tag={@tag}/>
      ". {@who} {wording.lateness(film, @source, @tag.place)}."
    </p>
    if @suppliers.is_empty() { <p class="muted">"No cut scene could supply it."</p> }
    if standing.is_here() {
      <footer>
        for scene in @suppliers {
          <button class="small" on.click={restore(scene, need)}>
            <Icon name={icons.archive_restore}/>
            "Restore “{title_of(scene)}”"
            if setups.has_to_move(film, scene, need) { " ahead of it" }
          </button>
        }
        if need.knower == :audience {
          <button class="small" on.click={mark_as_mystery()}>"It’s meant to be a mystery"</button>
        }
      </footer>
    }
  </Card>
}

fn restore(scene: SceneId, need: Need) {
  project.recut_or_warn(film => setups.supply(edit film, scene, need))
}

view GivenAway(reel: Reel, giveaway: Giveaway, standing: Standing) {
  live secret = project.current.tags[giveaway.secret]
  live leak = project.current.tags[giveaway.leak]
  live spoiled = if @secret.act.discloses() { "reveal" } else { "mystery" }

  <Card heading="Secret given away" place={@leak.place} reel={reel} standing={standing}>
    <p>
      "The audience learns "
      <QuotedFact tag={@secret}/>
      " before the {@spoiled} in “{title_of(@secret.place.scene)}” at {time_of(reel, @secret.place)}."
    </p>
  </Card>
}

view UnmarkedJump(reel: Reel, jump: Jump, standing: Standing) {
  live place = Place { scene: jump.stray(), second: 0 }

  <Card heading="Unmarked jump in time" place={@place} reel={reel} standing={standing}>
    <p>"“{title_of(jump.second)}” plays after “{title_of(jump.first)}”, but happens before it."</p>
    if standing.is_here() {
      <footer>
        <button class="small" on.click={mark(jump)}>
          "Mark as {jump.timing().label.lower_ascii()}"
        </button>
        <button class="small" on.click={retime(jump)}>"Move it in the story too"</button>
      </footer>
    }
  </Card>
}

fn mark(jump: Jump) {
  project.recut_or_warn(film => film.set_timing(jump.stray(), jump.timing()))
}

fn retime(jump: Jump) { project.recut_or_warn(film => slips.retime(edit film, jump)) }

view QuotedFact(tag: Tag) {
  <b class="fact-{color_of(tag.fact)}">"“{project.current.facts[tag.fact].text}”"</b>
}

fn title_of(scene: SceneId) -> Text { project.current.scenes[scene].title }

fn time_of(screened: Reel, place: Place) -> Text {
  timecode.format(screened.time_of(place) else panic("a note is about a cut scene"))
}
