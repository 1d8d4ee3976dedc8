import ./helpers { ann, at, bo, film_with, one, tag_at, three, two, will }

fn bands_of(made: Film, leader: Knower, trailer: Knower) -> List<(Int, Int)> {
  ahead(made, Reel.of_screen(made), will, leader, trailer).map(band => (band.from, band.to))
}

test "suspense runs across scenes, from when the audience learns to when she does" {
  made =
    film_with([tag_at(one, 10, :shown, present: [bo]), tag_at(three, 5, :told(bo), present: [ann])])
  expect bands_of(made, :audience, :character(ann)) == [(10, 125)]
  expect bands_of(made, :audience, :character(bo)) == []
}

test "suspense comes back in a flashback to before she knew" {
  var made = film_with([tag_at(two, 30, :shown, present: [ann])])
  made.move_scene(:screen, one, three)
  expect bands_of(made, :audience, :character(ann)) == [(60, 120)]
}

test "she's ahead of the audience until the flashback in which she learned" {
  var made = film_with([tag_at(one, 30, :shown, present: [ann])])
  made.move_scene(:screen, one, none)
  expect bands_of(made, :character(ann), :audience) == [(0, 120)]
}

test "a dropped scene takes no time on the reel" {
  var made = film_with([])
  made.set_cut(two, true)
  screened = Reel.of_screen(made)
  expect screened.length == 120 and screened.time_of(at(two, 0)) is none
  expect screened.place_at(60) == at(three, 0) and screened.time_of(at(three, 7)) == 67
  expect screened.place_at(120) is none and screened.place_at(-1) is none
}

type Second = Int where 0 <= it < 12

test "a second that several bands cover counts once" (ends: List<(Second, Second)>) {
  pieces = ends.map(((a, b)) => Band { from: min(a, b), to: max(a, b) + 1 })
  seconds = List.filled_by(12, i => i)
  expect seconds_covered(pieces, 12)
    == seconds.count(time => pieces.any(band => band.from <= time < band.to))
}
