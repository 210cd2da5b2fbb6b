// Why tubes that can't be fused are as few as they can be. This is Euler's argument.
//
// Give each of our tubes the points that it opens at: its two ends, or all of a ring. No point goes
// to two tubes. Any other route has at least two tube ends among each tube's points, and so it has
// at least as many tubes as we do.
part of route

spec fn are_same_strokes(ours: [Tube], other: [Tube]) -> Bool {
  every stroke: Stroke { uses(ours, stroke) == uses(other, stroke) }
}

spec fn ends_at(tube: Tube, point: Point) -> Int {
  Int(tube.start() == point) + Int(tube.end() == point)
}

spec fn meets(stroke: Stroke, point: Point) -> Int {
  Int(stroke.a == point) + Int(stroke.b == point)
}

spec fn strokes_in(route: [Tube]) -> [Stroke] {
  route.flat_map(tube => tube.steps.map(step => step.stroke))
}

// How many of their tube's ends are among the points that our tube opens at.
spec fn ends_on(ours: Tube, theirs: Tube) -> Int {
  Int(ours.opens_at(theirs.start())) + Int(ours.opens_at(theirs.end()))
}

// A tube that arrives at a point leaves it again, unless it ends there.
proof fn tube_parity(tube: Tube, point: Point) {
  claim (
    tube.steps.map(step => step.stroke).sum(stroke => meets(stroke, point)) + ends_at(tube, point)
  ) % 2 == 0

  prove every n in 1..=tube.steps.size {
    (
      tube.steps[..n].sum(step => meets(step.stroke, point)) + Int(tube.start() == point)
        + Int(tube.steps[n - 1].to() == point)
    ) % 2 == 0
  }
}

// So an odd number of tubes end at a point just when an odd number of strokes meet there.
proof fn route_parity(route: [Tube], point: Point) {
  claim (
    strokes_in(route).sum(stroke => meets(stroke, point)) + route.sum(tube => ends_at(tube, point))
  ) % 2 == 0

  if route.last() is some(last) {
    route_parity(route[..route.size - 1], point)
    tube_parity(last, point)
  }
}

proof fn uses_are_counted(route: [Tube], stroke: Stroke) {
  claim strokes_in(route).count_of(stroke) == uses(route, stroke)

  if route.size > 0 { uses_are_counted(route[..route.size - 1], stroke) }
}

// Where one of our open tubes ends, one of theirs has to end too.
proof fn end_is_forced(ours: [Tube], other: [Tube], at: Int, point: Point) {
  require is_settled(ours), are_same_strokes(ours, other), 0 <= at < ours.size
  require not ours[at].is_ring(), ours[at].opens_at(point)
  claim other.sum(tube => ends_at(tube, point)) >= 1

  prove every stroke: Stroke {
    strokes_in(ours).count_of(stroke) == strokes_in(other).count_of(stroke)
  } by {
    uses_are_counted(ours, stroke)

    // The same goes for theirs, so the two routes list the same strokes.
    uses_are_counted(other, stroke)
  }

  permutation_sum(strokes_in(ours), strokes_in(other), stroke => meets(stroke, point))
  sum_differs_at(ours, at, tube => ends_at(tube, point), tube => 0)
  route_parity(ours, point)

  // Just one of our tubes ends here, so an odd number of strokes meet, in their route too.
  route_parity(other, point)
}

// Nothing else touches one of our rings, so a stroke that touches it is part of it.
proof fn stroke_stays_on_ring(ours: [Tube], at: Int, stroke: Stroke) {
  require is_settled(ours), 0 <= at < ours.size, ours[at].is_ring(), uses(ours, stroke) > 0
  claim ours[at].passes(stroke.a) == ours[at].passes(stroke.b)

  prove every tube in ours {
    if tube.uses(stroke) > 0 { tube.passes(stroke.a) and tube.passes(stroke.b) }
  }
}

// So a tube of theirs that runs along part of the ring has both of its ends there.
proof fn tube_stays_on_ring(ours: [Tube], at: Int, theirs: Tube) {
  require is_settled(ours), 0 <= at < ours.size, ours[at].is_ring()
  require every step in theirs.steps { uses(ours, step.stroke) > 0 }
  require theirs.uses(ours[at].steps[0].stroke) > 0
  claim ends_on(ours[at], theirs) == 2

  prove every step in theirs.steps {
    ours[at].passes(step.from()) == ours[at].passes(step.to())
  } by {
    stroke_stays_on_ring(ours, at, step.stroke)
  }

  prove every i in 0..theirs.steps.size {
    ours[at].passes(theirs.steps[i].to()) == ours[at].passes(theirs.start())
  }
}

// At least two of their ends are among the points of each of our tubes.
proof fn has_two_ends(ours: [Tube], other: [Tube], at: Int) {
  require is_settled(ours), are_same_strokes(ours, other), 0 <= at < ours.size
  claim other.sum(theirs => ends_on(ours[at], theirs)) >= 2

  tube = ours[at]
  if tube.is_ring() {
    first = tube.steps[0].stroke
    prove uses(ours, first) > 0
    prove every theirs in other {
      if theirs.uses(first) > 0 { ends_on(tube, theirs) == 2 }
    } by {
      prove every step in theirs.steps { uses(other, step.stroke) > 0 }
      tube_stays_on_ring(ours, at, theirs)
    }
  } else {
    end_is_forced(ours, other, at, tube.start())
    end_is_forced(ours, other, at, tube.end())
  }
}

proof fn point_has_one_owner(ours: [Tube], point: Point) {
  require is_settled(ours)
  claim ours.sum(tube => Int(tube.opens_at(point))) <= 1
}

proof fn each_end_counts_once(ours: [Tube], theirs: Tube) {
  claim ours.sum(tube => ends_on(tube, theirs))
    == ours.sum(tube => Int(tube.opens_at(theirs.start())))
      + ours.sum(tube => Int(tube.opens_at(theirs.end())))

  if ours.size > 0 { each_end_counts_once(ours[..ours.size - 1], theirs) }
}

// Counts their ends in two ways: by our tubes, which get at least two each, and by their own.
proof fn settled_is_fewest(ours: [Tube], other: [Tube]) {
  require is_settled(ours), are_same_strokes(ours, other)
  claim ours.size <= other.size

  prove every at in 0..ours.size { other.sum(theirs => ends_on(ours[at], theirs)) >= 2 } by {
    has_two_ends(ours, other, at)
  }

  prove every theirs in other { ours.sum(tube => ends_on(tube, theirs)) <= 2 } by {
    each_end_counts_once(ours, theirs)
    point_has_one_owner(ours, theirs.start())
    point_has_one_owner(ours, theirs.end())
  }

  sum_by_rows_or_columns(
    ours,
    other,
    (tube, theirs) => ends_on(tube, theirs),
    tube => other.sum(theirs => ends_on(tube, theirs)),
    theirs => ours.sum(tube => ends_on(tube, theirs)),
  )
  sum_le(ours, tube => 2, tube => other.sum(theirs => ends_on(tube, theirs)))
  sum_le(other, theirs => ours.sum(tube => ends_on(tube, theirs)), theirs => 2)
}
