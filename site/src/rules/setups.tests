import ./helpers { ann, bo, film_with, one, tag_at, three, two }

fn who_lacks(made: Film) -> List<Knower> { missing_setups(made).map(need => need.knower) }

test "dropping the scene where she hears it leaves a setup missing, which that scene supplies" {
  var made = film_with([
    tag_at(one, 0, :shown, present: [bo]),
    tag_at(two, 0, :told(bo), present: [ann]),
    tag_at(three, 0, :relied_on(ann)),
  ])
  expect who_lacks(made) == []

  made.set_cut(two, true)
  expect who_lacks(made) == [:character(ann)]
  need = missing_setups(made)[0]
  expect suppliers(made, need) == [two]
  supply(edit made, two, need)
  expect who_lacks(made) == []
}

test "nobody can tell what she never learned" {
  expect who_lacks(film_with([tag_at(one, 0, :told(bo), present: [ann])])) == [:character(bo)]
}

test "two people can't learn a fact from each other in the same second" {
  made = film_with([
    tag_at(one, 9, :told(bo), present: [ann]),
    tag_at(one, 9, :told(ann), present: [bo]),
  ])
  expect who_lacks(made) == [:character(bo), :character(ann)]
}

test "a deliberate mystery lets off the audience, but not the character" {
  relied = tag_at(one, 0, :relied_on(ann))
  expect who_lacks(film_with([relied])) == [:character(ann), :audience]
  expect who_lacks(film_with([Tag { ..relied, is_secret: true }])) == [:character(ann)]
}

test "a cut scene that happens too late can supply the audience, but not the character" {
  var made = film_with([tag_at(two, 0, :relied_on(ann)), tag_at(three, 0, :shown, present: [ann])])
  made.set_cut(three, true)
  [hers, theirs] = missing_setups(made) else panic("two setups are missing")
  expect suppliers(made, hers) == [] and suppliers(made, theirs) == [three]

  supply(edit made, three, theirs)
  expect made.screened() == [one, three, two]
  expect who_lacks(made) == [:character(ann)]
}

test "a cut scene that she isn't in can't supply her, and its own needs don't count" {
  var made = film_with([tag_at(one, 0, :told(bo)), tag_at(two, 0, :relied_on(ann))])
  made.set_cut(one, true)
  expect who_lacks(made) == [:character(ann), :audience]
  expect suppliers(made, missing_setups(made)[0]) == []
}

test "every cut scene that would do is offered, whatever its mark, and comes back with that mark" {
  timing = each(scenes.Timing.in_order, scenes.Timing.flashback, scenes.Timing.flash_forward)
  var made = film_with([
    tag_at(two, 0, :told(bo), present: [ann]),
    tag_at(one, 0, :shown, present: [ann]),
    tag_at(three, 0, :relied_on(ann)),
  ])
  made.set_timing(one, timing)
  made.move_scene(:screen, one, none)
  for scene in [one, two] { made.set_cut(scene, true) }

  need = missing_setups(made)[each(0, 1)]
  expect suppliers(made, need) == [one, two]
  supply(edit made, one, need)
  expect made.scenes[one].timing == timing
  expect made.screened() == if need.knower == :audience { [one, three] } else { [three, one] }
}
