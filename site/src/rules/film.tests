fn three_scenes() -> (Film, SceneId, SceneId, SceneId) {
  var film = Film("Test")
  (a, b, c) = (film.add_scene("A", 60), film.add_scene("B", 60), film.add_scene("C", 60))
  (film, a, b, c)
}

test "a move in one order leaves the other alone" {
  var (film, a, b, c) = three_scenes()
  film.move_scene(:screen, c, a)
  expect film.screened() == [c, a, b]
  expect scenes.in_order(film.scenes, :story) == [a, b, c]

  film.move_scene(:story, a, none)
  expect film.screened() == [c, a, b]
  expect scenes.in_order(film.scenes, :story) == [b, c, a]
}

test "a dropped scene is restored to where it was" {
  var (film, a, b, c) = three_scenes()
  film.set_cut(b, true)
  expect film.screened() == [a, c]
  film.set_cut(b, false)
  expect film.screened() == [a, b, c]
}

test "a move that names a missing scene is refused" {
  var (film, a, _, _) = three_scenes()
  expect film.move_scene(:screen, a, SceneId(99)) fails :gone
  expect film.move_scene(:screen, SceneId(99), a) fails :gone
}
