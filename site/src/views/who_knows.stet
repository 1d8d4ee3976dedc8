// The table of what the audience and each character know at the playhead.
import fields
import icons { Icon }
import extra/data_table
import ../following
import ../playhead
import ../project
import ../rules/knowledge { Knower }
import ../rules/tags { FactId, Place }
import ../rules/timecode
import ../wording
import ./marks { color_of }

data FactRow { id: Int, text: Text }
FactRow is fields.Fields

const one_page = data_table.Query { page_size: 10_000 }

pub view WhoKnows() {
  // Each knower's column is named by its place in this list.
  live knowers = [Knower.audience] + project.current.characters.map((id, _) => Knower.character(id))
  live columns = [data_table.column("text", "Fact", sortable: false)]
    + List.filled_by(@knowers.size, i => column_for(i, @knowers[i]))
  live rows = project.current.facts.map((id, fact) => FactRow { id: Int(id), text: fact.text })
  live table = data_table.table(@rows, row => "{row.id}", @columns, one_page)

  <section class="panel who-knows" aria-label="Who knows what">
    <header>
      <h2>"Who knows what at {timecode.format(playhead.time)}"</h2>
      <p class="legend">
        <span><span class="verdict known"><Icon name={icons.check}/></span>"knows"</span>
        <span>
          <span class="verdict behind"><Icon name={icons.eye_closed}/></span>"behind the audience"
        </span>
      </p>
    </header>
    <data_table.Table
      table={@table}
      label="Who knows what"
      cards={false}
      class="pin-first"
      empty="No facts yet. Add the first one under Cast & facts."
    >
      view cell(row, field) {
        fact = FactId(row.id)
        if field.to_int() is some(i) {
          if @knowers.get(i) is some(knower)
              and playhead.place is some(place)
              and project.current.facts.has(fact) {
            <Verdict knower={knower} fact={fact} place={place}/>
          }
        } else {
          <button
            class="plain fact-name fact-{color_of(fact)}"
            aria-pressed={following.fact == fact}
            data-tip="Follow this fact on the timeline"
            on.click={following.follow_or_drop(fact)}
          >
            {row.text}
          </button>
        }
      }
    </data_table.Table>
  </section>
}

fn column_for(index: Int, knower: Knower) -> data_table.Column {
  label = if knower is :character(id) { project.current.characters[id] } else { "Audience" }
  data_table.column("{index}", label, has_data: false)
}

view Verdict(knower: Knower, fact: FactId, place: Place) {
  live is_known = knowledge.knows(project.current, knower, fact, place)
  live is_behind = not @is_known and knowledge.knows(project.current, :audience, fact, place)
  live source = knowledge.source_of(project.current, knower, fact)

  // Tab stops at the cells of the fact that's followed, for their tooltips. All would be too many.
  <span
    tabindex={if following.fact == fact { some(0) } else { none }}
    class="verdict fact-{color_of(fact)}"
    class.known={@is_known}
    class.behind={@is_behind}
    data-tip={wording.origin(project.current, @source, @is_known)}
  >
    if @is_known {
      <Icon name={icons.check}/>
    } else if @is_behind {
      <Icon name={icons.eye_closed}/>
    }
    <span class="sr-only">
      if @is_known { "Knows" } else if @is_behind { "In the dark" } else { "Doesn’t know" }
    </span>
  </span>
}
