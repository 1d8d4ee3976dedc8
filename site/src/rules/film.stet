// A film as one of its versions has it, and the changes that can be made to that view of it. Other
// files can read its fields but not write them, so the claims below hold whatever the page does,
// and a file that breaks one isn't opened.
import json { Json }
import unicode
import ./cast {
  are_facts_recast, are_in_cast, are_moments_recast, is_moment_recast, recast_facts, recast_moments,
}
import ./film_v1 { FilmV1 }
import ./ranks { has_spare_rank }
import ./refusals { Refusal }
import ./scenes { Length, Order, Scene, SceneId, Scenes, Timing, are_in_order, have_no_ties }
import ./shared { Placings, Shared }
import ./tags { CharacterId, Fact, FactId, Place, Tag, TagId }

// Whatever a file holds, an edit of it is either made or refused.
must not panic

// No field has a default, so that some other JSON with a title isn't taken for an empty film.
pub type Film {
  pub readonly title: Text,
  pub readonly characters: Map<CharacterId, Text>,
  pub readonly facts: Map<FactId, Fact>,
  pub readonly scenes: Scenes,
  pub readonly tags: Map<TagId, Tag>,
  pub readonly next_id: Int,
}
  // allow(slow-guard): even a long film has only a few hundred scenes.
  claim have_no_ties(@scenes)
  // Every moment lies inside one scene, and its fact and its actor exist.
  claim every _, tag in @tags { is_inside(@scenes, tag.place) and @facts.has(tag.fact) }
  claim every _, tag in @tags {
    if tag.act.actor() is some(actor) { @characters.has(actor) }
  }
  // Everyone who's listed is in the cast, so a character who's added later inherits nothing.
  // allow(slow-guard): each list is read once, so the time only grows with the file's size.
  claim every _, tag in @tags { are_in_cast(@characters, tag.present) }
  // allow(slow-guard): the same goes for these lists.
  claim every _, fact in @facts { are_in_cast(@characters, fact.known_to) }
  claim every id, _ in @characters { Int(id) < @next_id }
  claim every id, _ in @facts { Int(id) < @next_id }
  claim every id, _ in @scenes { Int(id) < @next_id }
  claim every id, _ in @tags { Int(id) < @next_id }

// This is how a film was saved before it had versions, and is read so that those films still open.
pub Film is Json {
  is_saved = true
  version = 2
  fn upgrade(take old: FilmV1) -> Film { without_strangers(old) }
}

// Takes those who aren't in the cast off an old film's lists, and leaves the rest as it was.
fn without_strangers(saved: FilmV1) -> Film {
  claim result.title == saved.title and identical(result.characters, saved.characters)
  claim identical(result.scenes, saved.scenes)
  claim are_facts_recast(result.facts, saved.facts, saved.characters)
  claim are_moments_recast(result.tags, saved.tags, saved.characters)

  var facts = copy saved.facts, moments = copy saved.tags
  recast_facts(edit facts, saved.characters)
  recast_moments(edit moments, saved.characters)
  Film {
    title: saved.title,
    characters: saved.characters,
    facts,
    scenes: saved.scenes,
    tags: moments,
    next_id: saved.next_id,
  }
}

pub fn Film.new(title: Str) -> Film {
  Film { title, characters: Map(), facts: Map(), scenes: Map(), tags: Map(), next_id: 1 }
}

pub fn Film.of(common: Shared, placings: Placings) -> Film {
  proved require common.is_placed_by(placings)

  Film {
    title: common.title,
    characters: common.characters,
    facts: common.facts,
    scenes: common.placed(placings),
    tags: common.tags,
    next_id: common.next_id,
  }
}

fn is_inside(all: Scenes, place: Place) -> Bool {
  all.get(place.scene) is some(scene) and 0 <= place.second < scene.length
}

pub fn Film.has_place(self, place: Place) -> Bool { is_inside(@scenes, place) }

// Only a file that was edited by hand gets near the last id.
pub spec fn has_spare_id(film: Film) -> Bool { film.next_id < Int.max_value() }

// Gives out an id that nothing in the film has, or has had.
pub fn take_id(edit next_id: Int) -> Int {
  if next_id == Int.max_value() { fail Refusal.full }
  next_id += 1
  next_id - 1
}

pub fn Film.comes_before(self, order: Order, a: SceneId, b: SceneId) -> Bool {
  proved require @scenes.has(a) and @scenes.has(b)

  @scenes[a].rank(order) < @scenes[b].rank(order)
}

// A key by which places sort in an order.
pub fn Film.position(self, order: Order, place: Place) -> (Int, Int) {
  proved require @scenes.has(place.scene)

  (@scenes[place.scene].rank(order), place.second)
}

pub fn Film.is_earlier(self, order: Order, a: Place, b: Place) -> Bool {
  proved require @scenes.has(a.scene) and @scenes.has(b.scene)

  @position(order, a) < @position(order, b)
}

// The scenes that the audience sees, as they play.
pub fn Film.screened(self) -> List<SceneId> {
  claim every id: SceneId {
    result.has(id) == (@scenes.get(id) is some(scene) and not scene.is_cut)
  }

  claim are_in_order(@scenes, :screen, result)

  scenes.in_order(@scenes, :screen).filter(id => not @scenes[id].is_cut)
}

// A scene's moments, from first to last.
pub fn Film.moments_of(self, scene: SceneId) -> List<TagId> {
  claim is_permutation(result, @tags.keys().filter(id => @tags[id].place.scene == scene))
  claim every i in 1..result.size {
    @tags[result[i - 1]].place.second <= @tags[result[i]].place.second
  }

  found = @tags.keys().filter(id => @tags[id].place.scene == scene)
  found.sorted_by(id => @tags[id].place.second)
}

pub type Part = title | characters | facts | scenes | tags

// Whether all the other parts of a film are just as they were, down to their order.
pub spec fn changes_only(now: Film, was: Film, parts: [Part]) -> Bool {
  (parts.has(:title) or now.title == was.title)
    and (parts.has(:characters) or identical(now.characters, was.characters))
    and (parts.has(:facts) or identical(now.facts, was.facts))
    and (parts.has(:scenes) or identical(now.scenes, was.scenes))
    and (parts.has(:tags) or identical(now.tags, was.tags))
}

// Whether `now` is `was` with `value` at this id, and every other entry as it was.
spec fn is_put<K: Key, V: Equal>(now: Map<K, V>, was: Map<K, V>, id: K, value: V) -> Bool {
  now.get(id) == value and every other: K { other == id or now.get(other) == was.get(other) }
}

spec fn is_removed<K: Key, V: Equal>(now: Map<K, V>, was: Map<K, V>, id: K) -> Bool {
  not now.has(id) and every other: K { other == id or now.get(other) == was.get(other) }
}

// Whether `now` is `was` with `scene` at this id, and nothing else changed.
pub spec fn is_scene_set(now: Film, was: Film, id: SceneId, scene: Scene) -> Bool {
  changes_only(now, was, [:scenes]) and is_put(now.scenes, was.scenes, id, scene)
}

pub fn Film.retitle(edit self, title: Str) {
  claim @title == title and changes_only(self, old self, [:title])

  @title = title
}

// Whether two films differ only in this order of their scenes.
pub spec fn is_reordered(now: Film, was: Film, order: Order) -> Bool {
  now.characters == was.characters
    and now.facts == was.facts
    and now.tags == was.tags
    and (every id: SceneId { now.scenes.has(id) == was.scenes.has(id) })
    and (every id, scene in was.scenes { now.scenes[id].is_only_moved(scene, order) })
}

// Moves a scene, in one order only, to just before `next`, or to the end if that's none.
pub fn Film.move_scene(edit self, order: Order, id: SceneId, next: SceneId?) {
  spec are_there = (old @scenes).has(id) and (if next is some(n) { (old @scenes).has(n) })
  claim succeeds == (are_there and has_spare_rank(old @scenes, order))
  claim if fails { identical(self, old self) }
  claim is_reordered(self, old self, order) and changes_only(self, old self, [:scenes])

  // The rest keep their order, and those that were ahead of `next` are now ahead of this one.
  claim every a, _ in @scenes {
    every b, _ in @scenes {
      a == id or b == id or @comes_before(order, a, b) == (old self).comes_before(order, a, b)
    }
  }

  claim if succeeds {
    every other, _ in @scenes {
      other == id
        or @comes_before(order, other, id)
          == (if next is some(n) { (old self).comes_before(order, other, n) })
    }
  }

  if not @scenes.has(id) { fail Refusal.gone }
  if next is some(other) and not @scenes.has(other) { fail Refusal.gone }
  if not has_spare_rank(@scenes, order) { fail Refusal.full }
  scenes.put_before(edit @scenes, order, id, next)
}

// Drops a scene from the film, or restores it to where it was.
pub fn Film.set_cut(edit self, id: SceneId, is_cut: Bool) {
  claim succeeds == (old @scenes).has(id)
  claim if fails {
    identical(self, old self)
  } else {
    is_scene_set(self, old self, id, Scene { ..(old @scenes)[id], is_cut })
  }

  if not @scenes.has(id) { fail Refusal.gone }
  @scenes[id].is_cut = is_cut
}

pub fn Film.set_timing(edit self, id: SceneId, timing: Timing) {
  claim succeeds == (old @scenes).has(id)
  claim if fails {
    identical(self, old self)
  } else {
    is_scene_set(self, old self, id, Scene { ..(old @scenes)[id], timing })
  }

  if not @scenes.has(id) { fail Refusal.gone }
  @scenes[id].timing = timing
}

pub fn Film.edit_scene(edit self, id: SceneId, title: Str, length: Length) {
  claim identical(@tags, old @tags)
  spec keeps_moments = every _, tag in old @tags {
    tag.place.scene != id or tag.place.second < length
  }

  claim succeeds == ((old @scenes).has(id) and keeps_moments)
  claim if fails {
    identical(self, old self)
  } else {
    is_scene_set(self, old self, id, Scene { ..(old @scenes)[id], title, length })
  }

  if not @scenes.has(id) { fail Refusal.gone }
  if @tags.any((_, tag) => tag.place.scene == id and tag.place.second >= length) {
    fail Refusal.loses_moments
  }

  @scenes[id].title = title
  @scenes[id].length = length
}

// Deletes a scene for good, along with its moments.
pub fn Film.delete_scene(edit self, id: SceneId) {
  claim succeeds == (old @scenes).has(id)
  claim if fails { identical(self, old self) }
  claim every tag_id, tag in old @tags { tag.place.scene == id or @tags.get(tag_id) == tag }
  claim every tag_id, tag in @tags { (old @tags).get(tag_id) == tag }
  claim is_removed(@scenes, old @scenes, id) and changes_only(self, old self, [:scenes, :tags])

  if not @scenes.has(id) { fail Refusal.gone }
  @tags.retain((_, tag) => tag.place.scene != id)
  @scenes.retain((other, _) => other != id)
}

pub fn Film.add_character(edit self, name: Str) -> CharacterId {
  claim succeeds == has_spare_id(old self)
  claim if fails {
    identical(self, old self)
  } else {
    not (old @characters).has(result) and is_put(@characters, old @characters, result, name)
  }

  claim changes_only(self, old self, [:characters])

  id = CharacterId(take_id(edit @next_id))
  @characters[id] = name
  id
}

pub fn Film.rename_character(edit self, id: CharacterId, name: Str) {
  claim succeeds == (old @characters).has(id)
  claim if fails {
    identical(self, old self)
  } else {
    is_put(@characters, old @characters, id, name)
  }

  claim changes_only(self, old self, [:characters])

  if not @characters.has(id) { fail Refusal.gone }
  @characters[id] = name
}

// The moments where she tells a fact or relies on one go with her.
pub fn Film.delete_character(edit self, id: CharacterId) {
  claim changes_only(self, old self, [:characters, :facts, :tags])
  claim is_removed(@characters, old @characters, id)
  claim are_facts_recast(@facts, old @facts, @characters)
  claim every tag_id, _ in @tags { (old @tags).has(tag_id) }
  claim every tag_id, tag in old @tags {
    if tag.act.actor() == id {
      not @tags.has(tag_id)
    } else {
      @tags.get(tag_id) is some(kept) and is_moment_recast(kept, tag, @characters)
    }
  }

  @tags.retain((_, tag) => tag.act.actor() != id)
  @characters.retain((other, _) => other != id)
  recast_moments(edit @tags, @characters)
  recast_facts(edit @facts, @characters)
}

// Wordings are compared as characters' names are. No edit gives a fact a twin, but that isn't one
// of a film's own claims, since a film that already has twins has to open.
spec fn is_worded(fact: Fact, text: Str) -> Bool {
  unicode.name_key(fact.text) == unicode.name_key(text)
}

spec fn is_new_wording(film: Film, text: Str) -> Bool {
  every _, fact in film.facts { not is_worded(fact, text) }
}

fn Film.check_wording(self, text: Str) {
  wanted = unicode.name_key(text)
  if @facts.any((_, fact) => unicode.name_key(fact.text) == wanted) { fail Refusal.same_wording }
}

pub fn Film.add_fact(edit self, fact: Fact) -> FactId {
  spec is_allowed =
    are_in_cast(old @characters, fact.known_to) and is_new_wording(old self, fact.text)
  claim succeeds == (is_allowed and has_spare_id(old self))
  claim if fails {
    identical(self, old self)
  } else {
    not (old @facts).has(result) and is_put(@facts, old @facts, result, fact)
  }

  claim changes_only(self, old self, [:facts])

  if not are_in_cast(@characters, fact.known_to) { fail Refusal.gone }
  @check_wording(fact.text)
  id = FactId(take_id(edit @next_id))
  @facts[id] = fact
  id
}

pub fn Film.edit_fact(edit self, id: FactId, fact: Fact) {
  claim succeeds
    == ((old @facts).get(id) is some(was)
      and are_in_cast(old @characters, fact.known_to)
      and (is_worded(was, fact.text) or is_new_wording(old self, fact.text)))
  claim if fails { identical(self, old self) } else { is_put(@facts, old @facts, id, fact) }
  claim changes_only(self, old self, [:facts])

  // Two facts that could be told apart still can be.
  claim every a, first in @facts {
    every b, second in @facts {
      if is_worded(first, second.text) { is_worded((old @facts)[a], (old @facts)[b].text) }
    }
  }

  if not @facts.has(id) or not are_in_cast(@characters, fact.known_to) { fail Refusal.gone }
  if unicode.name_key(fact.text) != unicode.name_key(@facts[id].text) { @check_wording(fact.text) }
  @facts[id] = fact
}

// The moments that are about it go with it.
pub fn Film.delete_fact(edit self, id: FactId) {
  claim every tag_id, tag in old @tags { tag.fact == id or @tags.get(tag_id) == tag }
  claim every tag_id, tag in @tags { (old @tags).get(tag_id) == tag }
  claim is_removed(@facts, old @facts, id) and changes_only(self, old self, [:facts, :tags])

  @tags.retain((_, tag) => tag.fact != id)
  @facts.retain((other, _) => other != id)
}

// Whether a moment lies inside a scene, and names only what's in the film.
pub spec fn fits(film: Film, tag: Tag) -> Bool {
  film.has_place(tag.place)
    and film.facts.has(tag.fact)
    and are_in_cast(film.characters, tag.present)
    and (if tag.act.actor() is some(actor) { film.characters.has(actor) })
}

fn Film.check_tag(self, tag: Tag) {
  if not @scenes.has(tag.place.scene) or not @facts.has(tag.fact) { fail Refusal.gone }
  if tag.act.actor() is some(actor) and not @characters.has(actor) { fail Refusal.gone }
  if not are_in_cast(@characters, tag.present) { fail Refusal.gone }
  if not @has_place(tag.place) { fail Refusal.outside_scene }
}

pub fn Film.add_tag(edit self, tag: Tag) -> TagId {
  claim succeeds == (fits(old self, tag) and has_spare_id(old self))
  claim if fails {
    identical(self, old self)
  } else {
    not (old @tags).has(result) and is_put(@tags, old @tags, result, tag)
  }

  claim changes_only(self, old self, [:tags])

  @check_tag(tag)
  id = TagId(take_id(edit @next_id))
  @tags[id] = tag
  id
}

pub fn Film.edit_tag(edit self, id: TagId, tag: Tag) {
  claim succeeds == ((old @tags).has(id) and fits(old self, tag))
  claim if fails { identical(self, old self) } else { is_put(@tags, old @tags, id, tag) }
  claim changes_only(self, old self, [:tags])

  if not @tags.has(id) { fail Refusal.gone }
  @check_tag(tag)
  @tags[id] = tag
}

pub fn Film.delete_tag(edit self, id: TagId) {
  claim succeeds == (old @tags).has(id)
  claim if fails { identical(self, old self) }
  claim is_removed(@tags, old @tags, id) and changes_only(self, old self, [:tags])

  if not @tags.has(id) { fail Refusal.gone }
  @tags.retain((other, _) => other != id)
}
