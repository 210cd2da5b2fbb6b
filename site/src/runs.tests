import ./samples { Letter, sign_of }
import ./sign { Height }

fn places(points: [Point]) -> List<(Int, Int)> { points.map(point => (point.x, point.y)) }

fn sizes(sign: Sign) -> List<Int> { runs_of(sign).map(run => Int(run.steps.size)).sorted() }

test "JAZZ has a hook, two feet, two crossings and a tail, with six runs between them" {
  jazz = Sign("JAZZ", [0, 2, 1, -1])
  expect places(joints_of(jazz)) == [(0, 6), (10, 4), (13, 0), (19, 0), (22, 4), (42, 8)]
  expect sizes(jazz) == [1, 1, 1, 2, 6, 11]
}

expect sizes(Sign("MURMUR", [2, -2, 2, 2, -2, 2])) == [1, 5, 5, 15, 16]
expect sizes(Sign("CROON", [0, 1, -1, 0, 0])) == [1, 5, 5, 6, 6, 8]

test "a ring has a joint at its leftmost point, but only if it has no other" {
  expect places(joints_of(Sign.level("O"))) == [(0, 4)]
  expect places(joints_of(Sign.level("OO"))) == [(11, 4)]
  expect places(joints_of(Sign("OO", [0, 1]))) == [(0, 4), (11, 2)]
}

test "each run goes from a joint to a joint, and passes none" (letters: [(Letter, Height); 4]) {
  sign = sign_of(letters)
  joints = joints_of(sign)
  for run in runs_of(sign) {
    expect run.corners().filter(corner => joints.has(corner)) == [run.start(), run.end()]
  }
}
