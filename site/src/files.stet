// Starting another film, and keeping a film in a file.
import browser
import json
import widgets/dialog
import widgets/toasts
import ./editing
import ./playhead
import ./project
import ./rules/film { Film }
import ./rules/production { Production }
import ./sample

fn empty_film() -> Production { Production(Film("Untitled film")) }

pub fn download() {
  Files.download(File([json.encode(project.whole.with_id(none))], "{project.current.title}.json"))
}

pub action start_new_film() {
  skip if running

  if await replace_with(empty_film()) { editing.open_form(:cast) }
}

pub action open_sample() {
  skip if running

  _ = await replace_with(Production(sample.last_harvest()))
}

pub action open(file: File) {
  skip if running

  text = await Files.read_text(file)
  opened = json.try_decode<Production>(text else "") else return toasts.show(
    "That isn’t a film that this page saved, or it’s damaged.",
    kind: :error,
  )

  _ = await replace_with(opened)
}

// The browser keeps only one film, so it asks first if the editor has put work into this one.
// Returns false if they'd rather keep it.
fn replace_with(next: Production) -> Bool {
  playhead.pause()
  project.catch_up()
  has_work = not project.is_sample and not project.whole.has_same_work(empty_film())
  if has_work {
    question = "Replace “{project.current.title}”?"
    detail = "This browser keeps one film at a time. To keep this one, download it first."
    if not await dialog.confirm(question, detail: detail, accept: "Replace") { return false }
  }

  project.replace_film(next)
  playhead.seek(0)
  true
}
