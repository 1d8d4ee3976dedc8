// Saved films that the page couldn't read, because they're damaged or a newer release wrote them.
// Each is offered for download until the editor discards it.
import browser
import json
import page
import storage
import widgets/dialog
import ./project { film_key }
import ./rules/production { Production }

// A slot moves what it can't read to this key, when it next saves.
const unread_key = "{film_key}.unread"

// Where this release of the page saves, and where earlier ones did.
const areas: List<page.StorageArea> = [:unsent, :local]

pub var texts = search()

live other_tabs = storage.watch(film_key, on.outside_change: @texts = search())

fn search() -> Set<Text> {
  var found = Set<Text>()
  for area in areas {
    if Storage.get(area, film_key) is some(text) and json.try_decode<Production>(text) is none {
      found.add(text)
    }

    if Storage.get(area, unread_key) is some(text) { found.add(text) }
  }

  found
}

pub fn download(text: Str) { Files.download(File([text], "Film that was set aside.json")) }

pub action discard(text: Text) {
  skip if running

  question = "Discard the film that was set aside?"
  detail = "Undo can’t bring it back."
  if not await dialog.confirm(question, detail: detail, accept: "Discard", is_destructive: true) {
    return
  }

  for area in areas {
    for key in [film_key, unread_key] {
      if Storage.get(area, key) == text { _ = Storage.set(area, key, none) }
    }
  }

  @texts = search()
}
