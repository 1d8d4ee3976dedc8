// The open version beside another: what plays, when the audience learns each fact, and how long
// each character is behind it.
import fields
import icons { Icon }
import extra/data_table
import ../comparing { Side }
import ../following
import ../project
import ../rules/bands
import ../rules/comparison
import ../rules/film { Film }
import ../rules/knowledge
import ../rules/reel { Reel }
import ../rules/tags { FactId }
import ../rules/timecode

data Figure { id: Int, label: Text, open: Text, other: Text }
Figure is fields.Fields

const one_page = data_table.Query { page_size: 10_000 }

pub view ComparePicker() {
  <label class="compare-picker">
    "Compare with"
    <select id="compare-with" value={comparing.other_id} on.change={comparing.compare_with(value)}>
      <option value="">"Nothing"</option>
      for id, version in project.whole.versions key id {
        if id != project.open_id { <option value="{Int(id)}">{version.name}</option> }
      }
    </select>
  </label>
}

pub view Comparison(other: Side) {
  live overall: List<Figure> = [
    Figure {
      id: 0,
      label: "Running time",
      open: timecode.format(project.screen_reel.length),
      other: timecode.format(other.reel.length),
    },
    Figure {
      id: 1,
      label: "Plays only here",
      open: scenes_only_in(project.current, other.film),
      other: scenes_only_in(other.film, project.current),
    },
  ]

  live learning = project.current.facts.map((id, fact) => Figure {
    id: Int(id),
    label: fact.text,
    open: first_learned(project.current, project.screen_reel, id),
    other: first_learned(other.film, other.reel, id),
  })

  live counted: List<FactId> = if following.fact is some(fact) {
    [fact]
  } else {
    project.current.facts.keys()
  }

  live behind = project.current.characters.map((id, name) => Figure {
    id: Int(id),
    label: name,
    open: timecode.format(bands.seconds_behind(project.current, project.screen_reel, @counted, id)),
    other: timecode.format(bands.seconds_behind(other.film, other.reel, @counted, id)),
  })

  fn end() {
    comparing.compare_with(none)
    Window.focus("compare-with")
  }

  <section class="panel comparison" aria-label="Comparison">
    <header>
      <h2>"“{project.open_name}” compared with “{other.name}”"</h2>
      if following.fact is some(fact) {
        <p class="muted">"Time behind counts only “{project.current.facts[fact].text}”."</p>
      }
      <button class="ghost small" on.click={end()}><Icon name={icons.x}/>"End comparison"</button>
    </header>
    <div class="figure-tables">
      <Figures heading="The cut" rows={@overall} other={other.name}/>
      <Figures
        heading="The audience learns"
        rows={@learning}
        other={other.name}
        empty="No facts yet."
      />
      <Figures
        heading="Behind the audience"
        rows={@behind}
        other={other.name}
        empty="No characters yet."
      />
    </div>
  </section>
}

view Figures(heading: Str, rows: List<Figure>, other: Str, empty: Str = "") {
  live columns = [
    data_table.column("label", heading, sortable: false),
    data_table.column("open", project.open_name, sortable: false),
    data_table.column("other", other, sortable: false),
  ]
  live table = data_table.table(rows, row => "{row.id}", @columns, one_page)

  <data_table.Table table={@table} label={heading} cards={false} empty={empty}/>
}

fn scenes_only_in(made: Film, other: Film) -> Text {
  titles = comparison.playing_only_in(made, other).map(id => "“{made.scenes[id].title}”")
  if titles.is_empty() { "none" } else { titles.join(", ") }
}

fn first_learned(made: Film, screened: Reel, fact: FactId) -> Text {
  :moment(id) = knowledge.source_of(made, :audience, fact) else return "never"
  place = made.tags[id].place
  time = screened.time_of(place) else panic("a cut scene teaches nobody")
  "{timecode.format(time)} in “{made.scenes[place.scene].title}”"
}
