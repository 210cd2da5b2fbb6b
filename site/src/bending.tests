import ./samples {
  back, bar, bend, croon, croon_moves, from_hook, from_tail, hook, jazz, jazz_moves, left_crossing,
  left_foot, move_of, peak, points, right_crossing, right_foot, tail, tubes_laid_by, up_left_leg,
  up_right_leg,
}

fn sizes(bending: Bending) -> List<Int>? {
  (try bending.finished()).tubes.map(tube => Int(tube.steps.size))
}

fn is_refused(bending: Bending, move: Str) -> Bool {
  var tried = copy bending
  not tried.make(move_of(bending, move)) and tried == bending
}

test "the finished sign has the tubes that were laid, in their order and direction" {
  expect sizes(bend(jazz, jazz_moves)) == [15, 7]
  expect sizes(bend(jazz, jazz_moves[..7])) is none
  moves = croon_moves(each(false, true))
  expect sizes(bend(croon, moves)) == [6, 5, 20]
  expect bend(croon, moves).tubes.map(tube => tube.corners()) == tubes_laid_by(moves)
}

test "the next tube's turn comes as soon as one ends" {
  expect List.filled_by(8, made => bend(jazz, jazz_moves[..made]).tube_number())
    == [1, 1, 1, 1, 1, 2, 2, 2]
}

test "a start can be changed until its first run is laid" {
  expect bend(jazz, [hook, tail, from_tail]) == bend(jazz, [tail, from_tail])
  expect is_refused(bend(jazz, [tail, from_tail]), hook)
}

test "a tube starts only at a joint that has a bare run" {
  expect is_refused(Bending(jazz), "16,-4") and is_refused(Bending(jazz), bar)
  expect is_refused(bend(jazz, jazz_moves[..5]), tail)
}

test "a run is laid only once, and only from the tip" {
  expect is_refused(bend(jazz, [left_crossing, bar]), each(bar, back(bar), back(from_hook), peak))
}

const without_the_a: List<Text> = [
  hook,
  from_hook,
  back(up_left_leg),
  right_foot,
  up_right_leg,
  back(from_tail),
]

test "there are only as many tubes as the sign's count" {
  stuck = bend(jazz, without_the_a)
  expect stuck.is_out_of_tubes() and stuck.bare.size == 2 and is_refused(stuck, left_crossing)
  expect not bend(jazz, without_the_a[..5]).is_out_of_tubes()
  expect not bend(jazz, jazz_moves).is_out_of_tubes()
}

test "taking back a tube's first run takes its start too, and the next goes into the tube before" {
  bending = bend(jazz, jazz_moves[..7])
  expect bending.without_last(1) == bend(jazz, jazz_moves[..5])
  expect bending.without_last(2).tip() == points(right_crossing)[0]
  expect bend(jazz, jazz_moves[..6]).without_last(1) == bend(jazz, jazz_moves[..4])
  expect bending.without_last(5) == Bending(jazz)
}
