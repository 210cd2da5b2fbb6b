import ./strokes { Point, through }

fn line(corners: [(Int, Int)]) -> List<Stroke> { through(corners.map(((x, y)) => Point { x, y })) }

const square: List<Stroke> = line([(0, 0), (2, 0), (2, 2), (0, 2), (0, 0)])
const roof: List<Stroke> = line([(0, 0), (1, -1), (2, 0)])
const cross: List<Stroke> = line([(0, 0), (1, 1), (2, 2)]) + line([(2, 0), (1, 1), (0, 2)])

expect trace([]).is_empty()
expect trace(square).size == 1
expect trace(cross).size == 2

test "the crossed box takes two tubes, and one once it has a roof" {
  expect trace(square + cross).size == 2
  expect trace(square + cross + roof).size == 1
}

test "rings take a tube each, until they touch" {
  expect trace(square + line([(5, 0), (6, 0), (6, 1), (5, 0)])).size == 2
  expect trace(square + line([(6, 0), (6, 1), (2, 2), (6, 0)])).size == 1
}

test "a ring that touches the middle of a line becomes a detour" {
  route = trace(line([(3, 1), (2, 2), (3, 3)]) + square)
  expect route.map(tube => tube.corners().map(point => (point.x, point.y)))
    == [[(3, 1), (2, 2), (0, 2), (0, 0), (2, 0), (2, 2), (3, 3)]]
}

// Tries every order and direction of the strokes, and counts how often the pen has to be put down.
fn fewest_by_search(strokes: [Stroke], pen: Point?) -> Int {
  var fewest = strokes.size
  for i, stroke in strokes {
    rest = strokes[..i] + strokes[i + 1..]
    for (from, to) in [(stroke.a, stroke.b), (stroke.b, stroke.a)] {
      fewest = min(fewest, fewest_by_search(rest, to) + if pen == from { 0 } else { 1 })
    }
  }

  fewest
}

// With few points, the strokes often meet.
type Peg = Int where 0 <= it <= 5

fn between(pegs: [(Peg, Peg)]) -> List<Stroke> { pegs.flat_map(((a, b)) => line([(a, 0), (b, 0)])) }

test "no way of drawing takes fewer tubes" (pegs: List<(Peg, Peg)>) {
  strokes = between(pegs[..min(pegs.size, 5)])
  expect trace(strokes).size == fewest_by_search(strokes, none)
}

test "the tubes are unbroken, and cover each stroke once" (pegs: List<(Peg, Peg)>) {
  strokes = between(pegs)
  drawn = trace(strokes).flat_map(tube => through(tube.corners()))
  expect unordered(drawn) == unordered(strokes)
}

fn unordered(strokes: [Stroke]) -> List<(Int, Int)> {
  strokes.map(stroke => (min(stroke.a.x, stroke.b.x), max(stroke.a.x, stroke.b.x))).sorted()
}
