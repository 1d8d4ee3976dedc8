// Random recuts, checked against a model that knows nothing of ranks. It keeps each order as a list
// of seconds of footage, and watches them one at a time.
import json
import ./bands
import ./comparison
import ./gaps
import ./helpers { ann, at, bo, film_with, one, split_scene, three, two, will }
import ./joins { Objections, Seen }
import ./production { Production, VersionId }
import ./refusals
import ./setups
import ./tags { Act }

// The three scenes are trimmed to this many seconds, so that moments and splits often collide.
const scene_length = 4

type Pick = Int where 0 <= it < 12
type Kind = shown | ann_tells | bo_tells | ann_relies
type Beat { frame: Pick, kind: Kind, has_ann: Bool, has_bo: Bool }

// Each edit acts on the scene that holds a frame.
type Edit =
  | move(Order, Pick, Pick?)
  | drag(Pick, Pick?)
  | split(Pick)
  | drop(Pick)
  | restore(Pick)
  | flash_back(Pick)

// A frame is a second of footage, numbered as it was shot. A scene is a run of frames.
type Model {
  screen: List<List<Int>>,
  story: List<List<Int>>,
  cut: Set<Int>,
  flashbacks: Set<Int>,
  beats: List<Beat>,
}

fn index_of(order: [List<Int>], frame: Int) -> Int {
  order.find_where(scene => scene.has(frame)) else panic("a frame is lost")
}

fn second_of(order: [List<Int>], frame: Int) -> Int {
  order[index_of(order, frame)].find(frame) else panic("a frame is lost")
}

fn move_in(edit order: List<List<Int>>, frame: Int, next: Int?) {
  if next is some(other) and index_of(order, other) == index_of(order, frame) { return }
  scene = order.remove(index_of(order, frame))
  order.insert(if next is some(other) { index_of(order, other) } else { order.size }, scene)
}

// A drag on the Screen track, which can only name the scenes that it shows.
fn Model.can_drag(self, frame: Int, next: Pick?) -> Bool {
  not @cut.has(frame) and not (next is some(other) and @cut.has(other))
}

fn Model.drag(edit self, frame: Int, next: Int?) {
  var moved = copy @screen
  move_in(edit moved, frame, next)
  if @frames(moved) == @frames(@screen) { return }

  // It's now after all of the gap's cut scenes.
  end = index_of(moved, frame)
  var start = end
  while start > 0 and @cut.has(moved[start - 1][0]) { start -= 1 }
  later =
    moved[start..end].first_where(scene => index_of(@story, scene[0]) > index_of(@story, frame))
  move_in(edit @screen, frame, if later is some(scene) { scene[0] } else { next })
}

fn split_in(edit order: List<List<Int>>, frame: Int) {
  index = index_of(order, frame)
  second = second_of(order, frame)
  if second == 0 { return }
  order.insert(index + 1, copy order[index][second..])
  order[index].truncate(second)
}

// Whether the scene that opens with `next` runs on from the one that ends with `last`. On
// screen, it does so too if neither plays.
fn Model.runs_on(self, last: Int, next: Int) -> Bool {
  played = @frames(@screen)
  index_of(@story, next) == index_of(@story, last) + 1
    and played.find(next) == played.find(last).map(time => time + 1)
}

fn Model.join(edit self, last: Int, next: Int) {
  for frame in @story[index_of(@story, next)] {
    if @flashbacks.has(last) { @flashbacks.add(frame) } else { @flashbacks.swap_remove(frame) }
  }

  join_in(edit @screen, last, next)
  join_in(edit @story, last, next)
}

fn join_in(edit order: List<List<Int>>, last: Int, next: Int) {
  scene = order.remove(index_of(order, next))
  order[index_of(order, last)].append(scene)
}

fn Model.apply(edit self, change: Edit) {
  match change {
    :move(:screen, frame, next) => move_in(edit @screen, frame, next)
    :move(:story, frame, next) => move_in(edit @story, frame, next)
    :drag(frame, next) => if @can_drag(frame, next) { @drag(frame, next) }
    :split(frame) => {
      split_in(edit @screen, frame)
      split_in(edit @story, frame)
    }
    :drop(frame) => for other in @story[index_of(@story, frame)] { @cut.add(other) }
    :restore(frame) => for other in @story[index_of(@story, frame)] { @cut.swap_remove(other) }
    :flash_back(frame) => for other in @story[index_of(@story, frame)] { @flashbacks.add(other) }
  }
}

fn Model.frames(self, order: [List<Int>]) -> List<Int> {
  order.flat_map(scene => scene.filter(frame => not @cut.has(frame)))
}

// Whether the audience, and whether Ann, knew before this frame.
fn Model.knew(self, frame: Int) -> (Bool, Bool) {
  (played, lived) = (@frames(@screen), @frames(@story))
  seen = @beats.filter(beat => played[..played.find(frame) else 0].has(beat.frame))
  past = @beats.filter(beat => lived[..lived.find(frame) else 0].has(beat.frame))
  (seen.any(beat => beat.kind != :ann_relies), past.any(teaches_ann))
}

fn teaches_ann(beat: Beat) -> Bool { beat.has_ann and beat.kind is :shown | :bo_tells }

// Where the real film has a frame, going by where the model has it in the story.
fn place_of(made: Film, model: Model, frame: Int) -> Place {
  index = index_of(model.story, frame)
  at(scenes.in_order(made.scenes, :story)[index], second_of(model.story, frame))
}

fn apply(edit made: Film, model: Model, change: Edit) {
  match change {
    :move(order, frame, next) => {
      next_scene = next.map(other => place_of(made, model, other).scene)
      made.move_scene(order, place_of(made, model, frame).scene, next_scene)
    }
    :drag(frame, next) => if model.can_drag(frame, next) {
      next_scene = next.map(other => place_of(made, model, other).scene)
      gaps.move_on_screen(edit made, place_of(made, model, frame).scene, next_scene)
    }
    :split(frame) => {
      cut = place_of(made, model, frame)
      if cut.second > 0 { _ = split_scene(edit made, cut, "Half") }
    }
    :drop(frame) => made.set_cut(place_of(made, model, frame).scene, true)
    :restore(frame) => made.set_cut(place_of(made, model, frame).scene, false)
    :flash_back(frame) => made.set_timing(place_of(made, model, frame).scene, :flashback)
  }
}

fn tag_for(beat: Beat) -> Tag {
  act: Act = match beat.kind {
    :shown => :shown
    :ann_tells => :told(ann)
    :bo_tells => :told(bo)
    :ann_relies => :relied_on(ann)
  }

  var present = List<CharacterId>()
  if beat.has_ann { present.push(ann) }
  if beat.has_bo { present.push(bo) }
  place = at([one, two, three][beat.frame / scene_length], beat.frame % scene_length)
  Tag { place, fact: will, act, present }
}

fn recut(beats: List<Beat>, edits: [Edit]) -> (Film, Model) {
  var made = film_with(beats.map(tag_for))
  for scene in [one, two, three] { made.edit_scene(scene, "Scene", scene_length) }
  shot = List.filled_by(3, scene => List.filled_by(scene_length, i => scene * scene_length + i))
  var model = Model { screen: shot, story: shot, cut: Set(), flashbacks: Set(), beats }
  for change in edits {
    apply(edit made, model, change)
    model.apply(change)
  }

  (made, model)
}

fn expect_same_bands_and_setups(made: Film, model: Model) {
  screened = Reel.of_screen(made)
  played = model.frames(model.screen)
  suspense = bands.ahead(made, screened, will, :audience, :character(ann))
  missing = setups.missing_setups(made)
  cues = screened.cues(made)
  expect screened.length == played.size
  for time, frame in played {
    (audience_knew, ann_knew) = model.knew(frame)
    here = model.beats.filter(beat => beat.frame == frame)
    audience_knows = audience_knew or here.any(beat => beat.kind != :ann_relies)
    ann_knows = ann_knew or here.any(teaches_ann)
    expect screened.place_at(time) == place_of(made, model, frame)
    expect suspense.any(band => band.from <= time < band.to) == (audience_knows and not ann_knows)

    ids = cues.filter(cue => cue.time == time).map(cue => cue.id)
    hers = missing.count(need => ids.has(need.tag) and need.knower == :character(ann))
    theirs = missing.count(need => ids.has(need.tag) and need.knower == :audience)
    expect ids.size == here.size
    expect theirs == if audience_knew { 0 } else { here.count(beat => beat.kind == :ann_relies) }
    expect hers
      == if ann_knew { 0 } else { here.count(beat => beat.kind is :ann_tells | :ann_relies) }
  }
}

test "after any recut, the bands and the missing setups are those of the model" (
  beats: List<Beat>,
  edits: List<Edit>,
) {
  (made, model) = recut(beats, edits)
  expect_same_bands_and_setups(made, model)
}

fn expect_same_marks_and_places(made: Film, model: Model) {
  for frame in model.story.flat_map(scene => scene) {
    timing = made.scenes[place_of(made, model, frame).scene].timing
    expect timing == if model.flashbacks.has(frame) { :flashback } else { :in_order }
  }

  expect scenes.in_order(made.scenes, :screen)
    == model.screen.map(scene => place_of(made, model, scene[0]).scene)
}

test "after any recut, each scene has its mark and its place, and the film reads back from its file" (
  beats: List<Beat>,
  edits: List<Edit>,
) {
  (made, model) = recut(beats, edits)
  expect_same_marks_and_places(made, model)
  text = json.encode(made)
  expect json.try_decode<Film>(text).map(opened => json.encode(opened)) == text
}

// Whether this cut scene would set up a frame, if it were put back at the very start of the screen.
fn Model.would_supply(self, scene: [Int], frame: Int, knower: Knower) -> Bool {
  var mended = copy self
  mended.apply(:restore(scene[0]))
  mended.apply(:move(:screen, scene[0], @screen[0][0]))
  (audience_knew, ann_knew) = mended.knew(frame)
  if knower == :audience { audience_knew } else { ann_knew }
}

test "after any recut, the scenes that are offered are those that would mend the model" (
  beats: List<Beat>,
  edits: List<Edit>,
  dropped: (Pick, Pick),
  reliance: Pick,
) {
  relied = Beat { frame: reliance, kind: :ann_relies, has_ann: false, has_bo: false }
  (made, model) = recut([relied] + beats, edits + [:drop(dropped.0), :drop(dropped.1)])
  for need in setups.missing_setups(made).filter(need => need.tag == made.tags.keys()[0]) {
    useful = model.story.filter(scene => {
      model.cut.has(scene[0]) and model.would_supply(scene, reliance, need.knower)
    })

    offered = setups.suppliers(made, need)
    expect offered == useful.map(scene => place_of(made, model, scene[0]).scene)
    for scene in offered {
      var mended = copy made
      setups.supply(edit mended, scene, need)
      expect not setups.missing_setups(mended).has(need)
    }
  }
}

// Joins the scene that holds a frame to the one that plays next, if the models allow it.
fn try_join(edit all: Production, edit models: List<Model>, index: Int, frame: Int) {
  model = copy models[index]
  scene = model.story[index_of(model.story, frame)]
  (played, last) = (model.frames(model.screen), scene[scene.size - 1])
  time = played.find(last) else return
  next = played.get(time + 1) else return

  open = all.versions.key_at(index)
  ids = [last, next].map(end => place_of(all.film_of(open), model, end).scene)
  pair = ids.map(id => Seen { id, footage: all.shared.scenes[id] })
  var joined = copy models, apart_in = List<VersionId>(), marks_differ_in = List<VersionId>()
  for i, edit other in joined {
    id = all.versions.key_at(i)
    if not other.runs_on(last, next) { apart_in.push(id) }
    other.join(last, next)
    if i != index and other.flashbacks != models[i].flashbacks { marks_differ_in.push(id) }
  }

  if not model.runs_on(last, next) {
    expect joins.join(edit all, open, pair[0], pair[1]) fails :apart_in_story
  } else if not apart_in.is_empty() or not marks_differ_in.is_empty() {
    joins.join(edit all, open, pair[0], pair[1]) catch Objections(found) {
      expect found == Objections { apart_in, marks_differ_in }
      return
    }

    panic("the join wasn't refused")
  } else {
    joins.join(edit all, open, pair[0], pair[1])
    models = joined
  }
}

// Each step is taken in the version that its number picks.
type Step = change(Edit) | join(Pick) | new_scene | new_version | delete_version

// A film with versions, and a model for each of them.
fn recut_versions(beats: List<Beat>, steps: [(Pick, Step)]) -> (Production, List<Model>) {
  (start, model) = recut(beats, [])
  var all = Production(start), models: List<Model> = [model, model]
  all.add_version(VersionId(-1), "Copy", all.first())
  for number, (pick, step) in steps {
    index = pick % models.size
    open = all.versions.key_at(index)
    var made = all.film_of(open)
    match step {
      :change(:split(frame)) => {
        cut = place_of(made, models[index], frame)
        if cut.second > 0 { _ = all.split_scene(cut, "Half") }
        for edit other in models { other.apply(:split(frame)) }
      }
      :change(change) => {
        apply(edit made, models[index], change)
        all.recut(open, made)
        models[index].apply(change)
      }
      :join(frame) => try_join(edit all, edit models, index, frame)
      :new_scene => {
        _ = all.add_scene(open, "New", 1)
        frame = 3 * scene_length + number
        for i, edit other in models {
          other.screen.push([frame])
          other.story.push([frame])
          if i != index { other.cut.add(frame) }
        }
      }
      :new_version => {
        all.add_version(VersionId(number + 1), "Version {number}", open)
        models.push(copy models[index])
      }
      :delete_version => if models.size > 1 {
        all.delete_version(open)
        _ = models.remove(index)
      }
    }
  }

  (all, models)
}

test "after any work on its versions, each is as its own model, and they read back from a file" (
  beats: List<Beat>,
  steps: List<(Pick, Step)>,
) {
  (all, models) = recut_versions(beats, steps)
  expect all.versions.size == models.size
  for index, id in all.versions.keys() {
    expect_same_bands_and_setups(all.film_of(id), models[index])
    expect_same_marks_and_places(all.film_of(id), models[index])
  }

  text = json.encode(all)
  expect json.try_decode<Production>(text).map(opened => json.encode(opened)) == text
}

test "after any work on two versions, what's new in one is mended or gone in the other" (
  beats: List<Beat>,
  steps: List<(Pick, Step)>,
) {
  (all, _) = recut_versions(beats, steps)
  (a, b) = (all.film_of(all.first()), all.film_of(all.versions.key_at(all.versions.size - 1)))
  (forward, back) = (comparison.changes(a, b), comparison.changes(b, a))
  expect forward.new.size == back.mended.size + back.gone.size
  for note in forward.new { expect back.mended.has(note) != back.gone.has(note) }
}
