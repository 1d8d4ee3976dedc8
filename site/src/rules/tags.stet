// Characters, facts, and the tags that mark the moments where a fact is shown, told or relied on.
import json { Json }
import ./scenes { SceneId, max_length }

pub type CharacterId = distinct Int
pub type FactId = distinct Int
pub type TagId = distinct Int

// The characters in `known_to` know it before the story's first scene.
pub data Fact { text: Text, known_to: List<CharacterId> = [] }

// A second of a scene, counted from the scene's start. It stays the same when scenes are moved.
pub data Place { scene: SceneId, second: Int }

pub type Act = shown | told(by: CharacterId) | relied_on(by: CharacterId)

pub data Tag {
  place: Place,
  fact: FactId,
  act: Act,
  // Who's there to see or hear it, besides whoever tells it or relies on it.
  present: List<CharacterId> = [],
  // What happens, in the editor's words.
  line: Text = "",
  // The audience isn't meant to know the fact before this moment. That makes a showing or a
  // telling the reveal, and a reliance a deliberate mystery.
  is_secret: Bool = false,
}

pub CharacterId is Json
pub FactId is Json
pub TagId is Json
pub Fact is Json
pub Place is Json
pub Act is Json
pub Tag is Json

// The character who tells the fact or relies on it, and so has to know it already.
pub fn Act.actor(self) -> CharacterId? {
  claim every her: CharacterId {
    (result == her) == (self == :told(her) or self == :relied_on(her))
  }

  match self {
    :shown => none
    :told(by) | :relied_on(by) => by
  }
}

// Whether the fact comes out into the open. Relying on one doesn't say what it is.
pub fn Act.discloses(self) -> Bool { self is not :relied_on(_) }

// Where this place is once its scene has been split at `cut`, with `second_half` taking the rest.
pub fn Place.after_split(self, cut: Place, second_half: SceneId) -> Place {
  proved require cut.second >= 0

  if @scene != cut.scene or @second < cut.second { return self }
  Place { scene: second_half, second: @second - cut.second }
}

// Where this place is once the scene `absorbed` has been joined to another, whose end was at
// `seam`.
pub fn Place.after_join(self, seam: Place, absorbed: SceneId) -> Place {
  proved require @second < max_length and 0 < seam.second <= max_length

  if @scene != absorbed { return self }
  Place { scene: seam.scene, second: seam.second + @second }
}
