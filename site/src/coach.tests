import ./bender { best_near }
import ./samples {
  Letter, back, bar, bend, first_bowl, from_hook, from_tail, hook, jazz, left_crossing, left_foot,
  move_of, murmur, right_foot, sign_of, skipping_a_bowl, tail, up_left_leg, up_right_leg,
}
import ./sign { Height, Sign }
import ./strokes { Point }
import ./subjects { subjects }

fn starts_at_an_end(bending: Bending) -> Bool {
  [hook, tail, left_foot, right_foot].any(end => cue_for(bending) == :make(move_of(bending, end)))
}

test "a hint takes back as far as the slip, and no further" {
  without_the_a = [hook, from_hook, back(up_left_leg), right_foot, up_right_leg, back(from_tail)]
  expect cue_for(bend(jazz, without_the_a)) == :take_back(1)
  expect cue_for(bend(jazz, [left_crossing, bar, back(up_right_leg)])) == :take_back(2)
  stuck = bend(murmur, skipping_a_bowl)
  expect cue_for(stuck) == :take_back(3)
  expect [first_bowl, back(first_bowl)].any(bowl => {
    cue_for(stuck.without_last(3)) == :make(move_of(stuck, bowl))
  })
}

test "a bad start is mended by picking another, and a good one is kept" {
  expect starts_at_an_end(Bending(jazz)) and starts_at_an_end(bend(jazz, [left_crossing]))
  started = bend(jazz, [tail])
  expect cue_for(started) == :make(move_of(started, from_tail))
}

// The rules again, a stroke at a time and from their words alone. As in samples.tests, a move is
// the corners that it passes.
data Model { bare: List<Stroke>, tubes_left: Int, tip: Point? = none, is_new_tube: Bool = false }

fn meeting(strokes: [Stroke], point: Point) -> List<Stroke> {
  strokes.filter(stroke => stroke.a == point or stroke.b == point)
}

// Follows the glass from a point, along a stroke and round any corners.
fn follow(glass: [Stroke], from: Point, first: Stroke) -> List<Point> {
  var corners: List<Point> = [from], stroke = first
  loop {
    corner = if stroke.a == corners.last() { stroke.b } else { stroke.a }
    corners.push(corner)
    [next] = meeting(glass, corner).filter(other => other != stroke) else return corners
    if corner == from { return corners }
    stroke = next
  }
}

fn is_joint(glass: [Stroke], point: Point) -> Bool {
  [first, _] = meeting(glass, point) else return true
  lap = follow(glass, point, first)
  lap.last() == point and lap.all(corner => corner.x >= point.x)
}

fn Model.moves(self, glass: [Stroke], joints: [Point]) -> List<List<Point>> {
  var moves = List<List<Point>>()
  if @tip is some(tip) {
    moves = meeting(@bare, tip).map(first => follow(glass, tip, first))
  }

  if @tubes_left > 0 and (@tip is none or @is_new_tube) {
    for joint in joints {
      if joint != @tip and not meeting(@bare, joint).is_empty() { moves.push([joint]) }
    }
  }

  moves
}

fn Model.after(self, move: [Point]) -> Model {
  end = move[move.size - 1]
  if move.size == 1 { return Model { ..self, tip: end, is_new_tube: true } }
  laid = strokes.through(move) + strokes.through(move.reversed())
  bare = @bare.filter(stroke => not laid.has(stroke))
  tip = if meeting(bare, end).is_empty() { none } else { some(end) }
  Model { bare, tubes_left: @tubes_left - Int(@is_new_tube), tip }
}

type Search {
  glass: List<Stroke>,
  joints: List<Point>,
  answers: Map<Model, Bool> = Map(),
  seen: Set<Model> = Set(),
}

// Tries every way to go on, other than swapping one start for another.
fn Search.can_finish(edit self, model: Model) -> Bool {
  if @answers.get(model) is some(answer) { return answer }
  var answer = model.bare.is_empty()
  for move in model.moves(@glass, @joints) {
    if move.size > 1 or not model.is_new_tube { answer = answer or @can_finish(model.after(move)) }
  }

  @answers[model] = answer
  answer
}

fn corners_of(move: Move) -> List<Point> {
  match move {
    :start(joint) => [joint]
    :lay(way) => way.corners()
  }
}

// Visits every position that play can reach. `astray` counts the runs that have been laid since the
// sign could last be finished.
fn Search.compare(edit self, bending: Bending, model: Model, astray: Int) {
  if @seen.has(model) { return }
  @seen.add(model)
  expect Set.of(bending.moves().map(corners_of)) == Set.of(model.moves(@glass, @joints))
  expect bending.tip() == model.tip and (bending.finished() is none) == (model.bare.size > 0)
  if model.bare.is_empty() { return }
  match cue_for(bending) {
    :take_back(count) => expect count == astray
    :make(move) => {
      expect @can_finish(model.after(corners_of(move)))
      expect move is :lay(_) or not (model.is_new_tube and @can_finish(model))
    }
  }

  for move in bending.moves() {
    var next = copy bending
    is_made = next.make(move)
    expect is_made
    if move is :lay(_) { expect next.without_last(1).tubes == bending.tubes }
    then = model.after(corners_of(move))
    @compare(next, then, astray + Int(move is :lay(_) and not @can_finish(then)))
  }
}

fn compare_with_model(sign: Sign) {
  var search = Search { glass: sign.strokes, joints: [] }
  for end in Set.of(sign.strokes.flat_map(stroke => [stroke.a, stroke.b])) {
    if is_joint(sign.strokes, end) { search.joints.push(end) }
  }

  search.compare(Bending(sign), Model { bare: sign.strokes, tubes_left: sign.tubes.size }, 0)
}

test "wherever play can get to on a listed word's best sign, the moves and the hint are the model's" {
  set_time_limit(300s)
  for word in subjects[each(0..subjects.size)].words {
    best = best_near(Sign.level(word))
    if best.tubes.size <= 3 { compare_with_model(best) }
  }
}

test "so they are for any two letters" (letters: [(Letter, Height); 2]) {
  set_time_limit(120s)
  sign = sign_of(letters)

  // No night's budget is more.
  if sign.tubes.size <= 3 { compare_with_model(sign) }
}
