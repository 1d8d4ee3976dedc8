// The film that a first visit opens with. It's in the middle of a recut: two scenes have been
// dropped, and each has left a character acting on news that never reached them.
import ./rules/film { Film }
import ./rules/production { Production }
import ./rules/scenes { Length, SceneId }
import ./rules/tags { Act, CharacterId, Fact, FactId, Place, Tag }

// The page compares the film with the sample at every change, so it's built ahead of time.
const built = build() catch _ { panic("the sample breaks a film's rules") }

pub fn last_harvest() -> Film { built }

fn build() -> Film {
  var made = Film("The Last Harvest")
  (nora, june) = (made.add_character("Nora"), made.add_character("June"))
  (walter, theo) = (made.add_character("Walter"), made.add_character("Theo"))
  mother = made.add_fact(Fact { text: "June is Nora’s mother", known_to: [june, walter] })
  dying = made.add_fact(Fact { text: "Walter is dying" })
  sold = made.add_fact(Fact { text: "The orchard is sold" })
  letters = made.add_fact(Fact { text: "Walter hid the letters" })

  // The scenes are added in story order.
  winter = add(edit made, "Winter, 1994", 150, [
    beat(80, mother, :shown, [june, walter], "June, seventeen, hands her baby to her father."),
  ])
  mailbox = add(edit made, "The mailbox", 120, [
    beat(60, letters, :shown, [walter], "Walter pockets another of June’s letters to Nora."),
  ])
  _ = add(edit made, "Nora comes home", 180, [
    secret(
      beat(110, mother, :relied_on(june), [nora], "June has kept all her sister’s baby teeth.")
    ),
  ])
  _ = add(edit made, "The clinic", 150, [
    beat(70, dying, :shown, [june, walter], "The scan goes up on the light box. Nobody speaks."),
  ])
  _ = add(edit made, "Theo signs", 120, [
    beat(50, sold, :shown, [theo], "Theo signs the deed on the hood of a stranger’s car."),
  ])
  _ = add(edit made, "Sunday dinner", 240, [
    beat(60, sold, :relied_on(theo), [nora, june, walter], "Theo won’t drink to next year’s crop."),
    beat(170, dying, :relied_on(june), [nora, walter, theo], "June quietly waters Walter’s wine."),
  ])
  porch = add(edit made, "On the porch", 120, [
    beat(60, sold, :told(theo), [nora], "“It’s done, Nora. They take it in November.”"),
  ])
  attic = add(edit made, "The attic", 180, [
    beat(120, letters, :shown, [nora], "A trunk of sealed letters, all addressed to her."),
  ])
  drive = add(edit made, "Night drive", 120, [
    beat(40, dying, :told(june), [theo], "“He won’t see the blossom, Theo.”"),
  ])
  _ = add(edit made, "Survey stakes", 180, [
    beat(40, sold, :relied_on(nora), [theo], "Nora throws the buyer’s stakes at Theo’s feet."),
    beat(120, sold, :told(theo), [nora, june, walter], "“I sold it, Dad. Somebody had to.”"),
  ])
  _ = add(edit made, "The kitchen", 240, [
    beat(60, letters, :told(nora), [june], "“He kept them all. I never got one.”"),
    secret(beat(180, mother, :told(june), [nora], "“I was never your sister.”")),
  ])
  ward = add(edit made, "The ward", 180, [
    beat(50, dying, :relied_on(theo), [walter], "Theo has come to say goodbye."),
    beat(120, dying, :told(walter), [nora, theo], "“Weeks, they say. Come and sit.”"),
  ])
  _ = add(edit made, "Last harvest", 150, [
    beat(
      90,
      mother,
      :relied_on(nora),
      [june],
      "Nora holds the ladder, and tries out the word “Mom”.",
    ),
  ])

  for (flashback, next) in [(mailbox, attic), (winter, ward)] {
    made.set_timing(flashback, :flashback)
    made.move_scene(:screen, flashback, next)
  }

  for scene in [porch, drive] { made.set_cut(scene, true) }
  made
}

// A moment that has no scene yet.
fn beat(second: Int, fact: FactId, act: Act, present: List<CharacterId>, line: Str) -> Tag {
  Tag { place: Place { scene: SceneId(0), second }, fact, act, present, line }
}

fn secret(tag: Tag) -> Tag { Tag { ..tag, is_secret: true } }

fn add(edit made: Film, title: Str, length: Length, take beats: List<Tag>) -> SceneId {
  var all = Production(made)
  scene = all.add_scene(all.first(), title, length)
  made = all.film_of(all.first())
  for tag in take beats {
    _ = made.add_tag(Tag { ..tag, place: Place { ..tag.place, scene } })
  }

  scene
}
