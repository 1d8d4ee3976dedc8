// A small film for the rules' tests: three scenes of a minute each, two characters and one fact.
import ./film { Film }
import ./scenes { SceneId }
import ./tags { Act, CharacterId, Fact, FactId, Place, Tag, TagId }

// These are the ids that `small_film` gets.
pub const one = SceneId(1)
pub const two = SceneId(2)
pub const three = SceneId(3)
pub const ann = CharacterId(4)
pub const bo = CharacterId(5)
pub const will = FactId(6)

pub fn small_film() -> Film {
  var made = Film("Test")
  for title in ["One", "Two", "Three"] { _ = made.add_scene(title, 60) }
  for name in ["Ann", "Bo"] { _ = made.add_character(name) }
  _ = made.add_fact(Fact { text: "The will is forged" })
  made
}

pub fn at(scene: SceneId, second: Int) -> Place { Place { scene, second } }

pub fn tag_at(scene: SceneId, second: Int, act: Act, present: List<CharacterId> = []) -> Tag {
  Tag { place: at(scene, second), fact: will, act, present }
}

pub fn film_with(moments: [Tag]) -> Film {
  var made = small_film()
  for tag in moments { _ = made.add_tag(tag) }
  made
}
