import ./helpers { ann, at, bo, film_with, one, tag_at, three, two, will }

test "a fact is known from the second that it's shown, but only to those who are there" {
  made = film_with([tag_at(two, 30, :shown, present: [ann])])
  for knower in [Knower.audience, :character(ann)] {
    expect not knows(made, knower, will, at(two, 29))
    expect knows(made, knower, will, at(two, 30)) and knows(made, knower, will, at(three, 0))
  }

  expect not knows(made, :character(bo), will, at(three, 59))
}

test "a character knows all along what the audience only gets from a late flashback" {
  var made = film_with([tag_at(one, 30, :shown, present: [ann])])
  made.move_scene(:screen, one, none)
  expect knows(made, :character(ann), will, at(two, 0))
  expect not knows(made, :audience, will, at(three, 59))
}

test "in a flashback, a character doesn't yet know what the audience saw her learn" {
  var made = film_with([tag_at(two, 30, :shown, present: [ann])])
  made.move_scene(:screen, one, none)
  expect knows(made, :audience, will, at(one, 0))
  expect not knows(made, :character(ann), will, at(one, 59))
}

test "telling teaches the listeners but not the teller, and relying teaches nobody" {
  told = film_with([tag_at(one, 0, :told(ann), present: [ann, bo])])
  expect knows(told, :character(bo), will, at(two, 0))
  expect not knows(told, :character(ann), will, at(two, 0))

  relied = film_with([tag_at(one, 0, :relied_on(ann), present: [bo])])
  expect source_of(relied, :audience, will) == :nowhere
  expect source_of(relied, :character(bo), will) == :nowhere
}

test "a dropped scene teaches nothing" {
  var made = film_with([tag_at(one, 0, :shown, present: [ann])])
  made.set_cut(one, true)
  expect source_of(made, :audience, will) == :nowhere
  expect source_of(made, :character(ann), will) == :nowhere
}
