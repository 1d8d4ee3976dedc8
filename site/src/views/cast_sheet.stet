// The sheet for the film's title, its characters and its facts. Each change is saved as it's made.
import icons { Icon }
import unicode
import widgets/dialog
import ../deleting
import ../editing
import ../project
import ../rules/tags { CharacterId, Fact, FactId }
import ./marks { color_of }
import ./people_picker { PeoplePicker }

pub view CastSheet() {
  var new_character = ""
  var new_fact = ""
  var unpicked = Map<FactId, Text>()

  // The sheet has no Cancel, so whatever is still being typed is saved. A field saves as it loses
  // the focus, but not if it's removed first.
  action close() {
    skip if running

    Window.focus("cast-done")
    await next_draw()
    add_character(unicode.trim(@new_character))
    add_fact(unicode.trim(@new_fact))
    for id, name in @unpicked {
      if unicode.trim(name).is_empty() or not project.current.facts.has(id) { continue }
      project.warn("“{name}” wasn’t picked from the list, so it wasn’t saved.")
    }

    editing.close_form()
  }

  <dialog.Sheet side={:right} class="cast-sheet" aria-label="Cast and facts" on.close={close()}>
    <header>
      <h2>"Cast & facts"</h2>
      <button id="cast-done" on.click={close()}>"Done"</button>
    </header>
    <label>
      "Film title" <input value={project.current.title} on.change={retitle(unicode.trim(value))}/>
    </label>
    <h3>"Characters"</h3>
    // By these keys, what's being typed goes with its film, and can't be saved to another's row.
    <ul tabindex="-1" key={project.film_id}>
      for id, name in project.current.characters key id {
        <li class="entry">
          <input
            aria-label="Name of {name}"
            value={name}
            on.change={rename(id, unicode.trim(value))}
          />
          <DeleteButton name={name} on.click={delete_character(id)}/>
        </li>
      }
    </ul>
    <Adder noun="character" typed={edit @new_character} on.add={add_character(value)}/>
    <h3>"Facts"</h3>
    <ul tabindex="-1" key={project.film_id}>
      for id, fact in project.current.facts key id {
        <FactEntry id={id} fact={fact} on.search={@unpicked[id] = value}/>
      }
    </ul>
    <Adder noun="fact" typed={edit @new_fact} on.add={add_fact(value)}/>
  </dialog.Sheet>
}

view FactEntry(id: FactId, fact: Fact, on.search: Text) {
  <li class="fact-entry fact-{color_of(id)}">
    <div class="entry">
      <input
        aria-label="Wording of {fact.text}"
        value={fact.text}
        on.change={edit_fact(id, Fact { ..fact, text: unicode.trim(value) })}
      />
      <DeleteButton name={fact.text} on.click={delete_fact(id)}/>
    </div>
    <div class="field">
      <small class="muted">"Known before the story starts by"</small>
      <PeoplePicker
        label="Who always knew {fact.text}"
        chosen={fact.known_to}
        on.change={edit_fact(id, Fact { ..fact, known_to: value })}
        on.search={on.search(value)}
      />
    </div>
  </li>
}

view DeleteButton(name: Str, ...button) {
  <button class="ghost icon" aria-label="Delete {name}" ...><Icon name={icons.trash_2}/></button>
}

view Adder(noun: Str, edit typed: Text, on.add: Text) {
  fn submit() {
    on.add(unicode.trim(@typed))
    @typed = ""
  }

  <form class="entry" on.submit={submit()}>
    <input aria-label="New {noun}" placeholder="New {noun}" value={edit @typed}/>
    <button aria-label="Add {noun}" disabled={unicode.trim(@typed).is_empty()}>"Add"</button>
  </form>
}

fn retitle(title: Str) {
  if not title.is_empty() { project.change_shared_or_warn(film => film.retitle(title)) }
}

// Two characters with one name couldn't be told apart anywhere on the page.
fn check_name(name: Str, owner: CharacterId? = none) -> Bool {
  if name.is_empty() { return false }
  is_taken = project.current.characters.any(
    (id, other) => id != owner and unicode.name_key(other) == unicode.name_key(name)
  )
  if is_taken { project.warn("There’s already a character called {name}.") }
  not is_taken
}

fn add_character(name: Str) {
  if check_name(name) {
    project.change_shared_or_warn(film => _ = film.add_character(name))
  }
}

fn rename(id: CharacterId, name: Str) {
  if check_name(name, owner: id) {
    project.change_shared_or_warn(film => film.rename_character(id, name))
  }
}

fn add_fact(text: Str) {
  if not text.is_empty() {
    project.change_shared_or_warn(film => _ = film.add_fact(Fact { text }))
  }
}

fn edit_fact(id: FactId, fact: Fact) {
  if not fact.text.is_empty() {
    project.change_shared_or_warn(film => film.edit_fact(id, fact))
  }
}

action delete_character(id: CharacterId) {
  skip if running

  moments = project.current.tags.count((_, tag) => tag.act.actor() == id)
  await deleting.delete_or_warn(
    project.current.characters[id],
    deleting.loss_of_moments(moments),
    () => project.change_shared(film => film.delete_character(id)),
  )
}

action delete_fact(id: FactId) {
  skip if running

  moments = project.current.tags.count((_, tag) => tag.fact == id)
  await deleting.delete_or_warn(
    "“{project.current.facts[id].text}”",
    deleting.loss_of_moments(moments),
    () => project.change_shared(film => film.delete_fact(id)),
  )
}
