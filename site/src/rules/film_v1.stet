// A film as the page first saved it, which is kept so that those films still open. It could list
// someone who had left the cast, if another tab deleted her while a moment's form was open.
import json { Json }
import ./scenes { Scenes, have_no_ties }
import ./tags { CharacterId, Fact, FactId, Place, Tag, TagId }

pub type FilmV1 {
  pub title: Text,
  pub readonly characters: Map<CharacterId, Text>,
  pub readonly facts: Map<FactId, Fact>,
  pub readonly scenes: Scenes,
  pub readonly tags: Map<TagId, Tag>,
  pub readonly next_id: Int,
}
  // allow(slow-guard): even a long film has only a few hundred scenes.
  claim have_no_ties(@scenes)
  claim every _, tag in @tags { is_inside(@scenes, tag.place) and @facts.has(tag.fact) }
  claim every _, tag in @tags {
    if tag.act.actor() is some(actor) { @characters.has(actor) }
  }
  claim every id, _ in @characters { Int(id) < @next_id }
  claim every id, _ in @facts { Int(id) < @next_id }
  claim every id, _ in @scenes { Int(id) < @next_id }
  claim every id, _ in @tags { Int(id) < @next_id }

pub FilmV1 is Json

fn is_inside(all: Scenes, place: Place) -> Bool {
  all.get(place.scene) is some(scene) and 0 <= place.second < scene.length
}
