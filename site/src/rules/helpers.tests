// A small film for the rules' tests: three scenes of a minute each, two characters and one fact.
import ./film { Film }
import ./production { Production }
import ./refusals { Refusal }
import ./scenes { Length, SceneId }
import ./tags { Act, CharacterId, Fact, FactId, Place, Tag }

// These are the ids that `small_film` gets.
pub const one = SceneId(1)
pub const two = SceneId(2)
pub const three = SceneId(3)
pub const ann = CharacterId(4)
pub const bo = CharacterId(5)
pub const will = FactId(6)

// Only a Production can add or split a scene, so these two make one with a single version.
pub fn add_scene(edit made: Film, title: Str, length: Length) -> SceneId {
  as_production(edit made, all => all.add_scene(all.first(), title, length))
}

pub fn split_scene(edit made: Film, cut: Place, second_title: Str) -> SceneId {
  as_production(edit made, all => all.split_scene(cut, second_title))
}

// The film is read back even after a refusal, so that a test can see that nothing has changed.
fn as_production(edit made: Film, change: fn(edit Production) -> SceneId fails Refusal) -> SceneId {
  var all = Production(made)
  scene = change(edit all) catch refusal {
    made = all.film_of(all.first())
    fail refusal
  }

  made = all.film_of(all.first())
  scene
}

pub fn small_film() -> Film {
  var made = Film("Test")
  for title in ["One", "Two", "Three"] { _ = add_scene(edit made, title, 60) }
  for name in ["Ann", "Bo"] { _ = made.add_character(name) }
  _ = made.add_fact(Fact { text: "The will is forged" })
  made
}

pub fn at(scene: SceneId, second: Int) -> Place { Place { scene, second } }

pub fn tag_at(scene: SceneId, second: Int, act: Act, present: List<CharacterId> = []) -> Tag {
  Tag { place: at(scene, second), fact: will, act, present }
}

pub fn film_with(moments: [Tag]) -> Film {
  var made = small_film()
  for tag in moments { _ = made.add_tag(tag) }
  made
}
