import ./helpers { add_scene, one, small_film, three, two }

test "in any order of four scenes, with any of them cut, every move lands where the model's does" {
  // The scenes are numbered in story order, and `played` has their numbers in screen order.
  var made = Film("Test"), played = List<Int>()
  ids = List.filled_by(4, _ => add_scene(edit made, "Scene", 60))
  for number in 0..4 { played.insert(each(0..number + 1), number) }
  for number in played { made.move_scene(:screen, ids[number], none) }
  cut = played.filter(number => each(false, true))
  for number in cut { made.set_cut(ids[number], true) }
  made.set_timing(ids[1], :flashback)
  made.set_timing(ids[2], :flash_forward)

  shown = played.filter(number => not cut.has(number))
  for from, moved in shown {
    others = shown.filter(number => number != moved)
    for to in 0..=others.size {
      var after = copy made
      move_on_screen(edit after, ids[moved], others.get(to).map(number => ids[number]))
      if to == from {
        expect after == made
      } else {
        expect scenes.in_order(after.scenes, :screen)
          == model_move(played, cut, moved, to).map(number => ids[number])
      }
    }
  }
}

// Puts a scene down after `to` of the others that are on screen.
fn model_move(played: [Int], cut: [Int], moved: Int, to: Int) -> List<Int> {
  var rest = played.filter(number => number != moved), index = 0
  while rest[..index].count(number => not cut.has(number)) < to { index += 1 }
  while index < rest.size and cut.has(rest[index]) and rest[index] < moved { index += 1 }
  rest.insert(index, moved)
  rest
}

test "a move that names a scene that another tab has deleted is refused" {
  var made = small_film()
  made.delete_scene(each(one, three))
  expect move_on_screen(edit made, three, one) fails :gone
}

test "a move to just before a scene that another tab has cut goes by that scene's gap" {
  var made = small_film()
  made.move_scene(:screen, three, one)
  made.set_cut(two, true)
  move_on_screen(edit made, three, two)
  expect scenes.in_order(made.scenes, :screen) == [one, two, three]
}
