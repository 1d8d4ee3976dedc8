import ./helpers { ann, film_with, one, small_film, tag_at, three, two }
import ./slips { jumps }
import ./tags { Tag }

fn subjects(notes: [Note]) -> List<Subject> { notes.map(note => note.subject()) }

const no_changes = Changes { new: [], mended: [], gone: [] }

test "the scenes that play in only one version are in its screen order" {
  var (long, short) = (small_film(), small_film())
  long.move_scene(:screen, three, one)
  for scene in [one, three] { short.set_cut(scene, true) }
  expect playing_only_in(long, short) == [three, one] and playing_only_in(short, long) == []
}

test "a moment's missing setups are told apart by who needs them" {
  sound = film_with([tag_at(one, 5, :shown, [ann]), tag_at(two, 5, :relied_on(ann))])
  var (unseen, unlived) = (copy sound, copy sound)
  unseen.move_scene(:screen, one, none)
  unlived.move_scene(:story, one, none)
  for_ann = Need { tag: sound.tags.keys()[1], knower: :character(ann) }
  found = changes(unseen, unlived)
  expect subjects(found.new) == [:setup(Need { ..for_ann, knower: :audience }), :jump(three, one)]
  expect subjects(found.mended) == [:setup(for_ann), :jump(one, two)] and found.gone == []
}

test "a secret is the same whatever leaks it, and is gone only with the scene of its reveal" {
  ending = Tag { ..tag_at(three, 5, :shown), is_secret: true }
  leaky = film_with([tag_at(one, 5, :shown), tag_at(two, 5, :shown), ending])
  secret = Subject.secret(leaky.tags.keys()[2])
  var recut = copy leaky
  recut.set_cut(one, true)
  expect changes(recut, leaky) == no_changes
  recut.set_cut(two, true)
  expect subjects(changes(recut, leaky).mended) == [secret]
  recut.set_cut(three, true)
  expect subjects(changes(recut, leaky).gone) == [secret] and changes(recut, leaky).mended == []
}

test "a jump is the same whichever scene is blamed, and is gone with either of its scenes" {
  var jumpy = small_film()
  jumpy.move_scene(:screen, three, one)
  var recut = copy jumpy
  recut.set_cut(two, true)
  expect jumps(jumpy)[0].stray() != jumps(recut)[0].stray() and changes(recut, jumpy) == no_changes

  var marked = copy jumpy
  marked.set_timing(three, :flash_forward)
  expect subjects(changes(marked, jumpy).mended) == [:jump(three, one)]
  marked.set_cut(each(one, three), true)
  expect subjects(changes(marked, jumpy).gone) == [:jump(three, one)]
}
