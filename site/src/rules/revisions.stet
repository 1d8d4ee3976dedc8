// Saving a form, whose scene, moment or version another tab may have changed since it was opened.
// Each part has three values: as the form `opened` with it, as it's now `entered` there, and as
// it's `saved`.
import ./film { Film, changes_only, fits, is_scene_set }
import ./production { Production, VersionId, is_free_name, leaves_the_rest }
import ./refusals { Refusal }
import ./scenes { Length, Scene, SceneId }
import ./tags { Tag, TagId }

must not panic

// Whether neither side's change is lost, and nothing is made up.
spec fn keeps_both<T: Equal>(now: T, opened: T, entered: T, saved: T) -> Bool {
  (entered == opened or now == entered)
    and (saved == opened or now == saved)
    and (now == entered or now == saved)
}

fn merged<T: Equal + Copy + Owned>(opened: T, entered: T, saved: T) -> T {
  claim fails == (entered != opened and saved != opened and entered != saved)
  claim if succeeds { keeps_both(result, opened, entered, saved) }

  if entered == opened { return copy saved }
  if saved != opened and saved != entered { fail Refusal.clash }
  copy entered
}

pub fn revise_scene(edit film: Film, id: SceneId, opened: Scene, title: Text, length: Length) {
  claim if fails {
    identical(film, old film)
  } else {
    (now, saved) = (film.scenes[id], (old film).scenes[id])
    is_scene_set(film, old film, id, Scene { ..saved, title: now.title, length: now.length })
      and keeps_both(now.title, opened.title, title, saved.title)
      and keeps_both(now.length, opened.length, length, saved.length)
  }

  // If no other tab has touched it, it's refused only to keep its moments.
  claim if (old film).scenes.get(id) == opened {
    succeeds == every _, tag in old film.tags { tag.place.scene != id or tag.place.second < length }
  }

  saved = copy (film.scenes.get(id) else fail Refusal.gone)
  film.edit_scene(
    id,
    merged(opened.title, title, saved.title),
    merged(opened.length, length, saved.length),
  )
}

pub fn revise_tag(edit film: Film, id: TagId, opened: Tag, entered: Tag) {
  claim changes_only(film, old film, [:tags])
  claim every other: TagId {
    other == id or film.tags.get(other) == (old film).tags.get(other)
  }

  claim if fails {
    identical(film, old film)
  } else {
    (now, saved) = (film.tags[id], (old film).tags[id])
    keeps_both(now.place, opened.place, entered.place, saved.place)
      and keeps_both(now.fact, opened.fact, entered.fact, saved.fact)
      and keeps_both(now.act, opened.act, entered.act, saved.act)
      and keeps_both(now.present, opened.present, entered.present, saved.present)
      and keeps_both(now.line, opened.line, entered.line, saved.line)
      and keeps_both(now.is_secret, opened.is_secret, entered.is_secret, saved.is_secret)
  }

  claim if (old film).tags.get(id) == opened { succeeds == fits(old film, entered) }

  saved = copy (film.tags.get(id) else fail Refusal.gone)
  film.edit_tag(id, Tag {
    place: merged(opened.place, entered.place, saved.place),
    fact: merged(opened.fact, entered.fact, saved.fact),
    act: merged(opened.act, entered.act, saved.act),
    present: merged(opened.present, entered.present, saved.present),
    line: merged(opened.line, entered.line, saved.line),
    is_secret: merged(opened.is_secret, entered.is_secret, saved.is_secret),
  })
}

pub fn revise_version(edit all: Production, id: VersionId, opened: Text, entered: Text) {
  claim if fails {
    identical(all, old all)
  } else {
    keeps_both(all.versions[id].name, opened, entered, (old all).versions[id].name)
      and identical(all.versions[id].placings, (old all).versions[id].placings)
      and leaves_the_rest(all, old all, id)
  }

  claim if (old all).versions.get(id) is some(saved) and saved.name == opened {
    succeeds == is_free_name(old all, entered, id)
  }

  all.check_version(id)
  all.rename_version(id, merged(opened, entered, all.versions[id].name))
}
