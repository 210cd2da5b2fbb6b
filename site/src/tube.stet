// A tube is one unbroken line of glass. This file has the ways to make one tube out of two.
import ./strokes { Point, Stroke }

// One stroke of a tube, and the way that the tube runs along it.
pub data Step { stroke: Stroke, is_backward: Bool }

pub fn Step.from(self) -> Point {
  if @is_backward { @stroke.b } else { @stroke.a }
}

pub fn Step.to(self) -> Point {
  if @is_backward { @stroke.a } else { @stroke.b }
}

pub type Tube { pub readonly steps: List<Step> }
  claim @steps.size > 0
  // The glass is unbroken: each step begins where the one before it ended.
  claim every i in 1..@steps.size { @steps[i - 1].to() == @steps[i].from() }

pub fn Tube.along(stroke: Stroke) -> Tube { Tube { steps: [Step { stroke, is_backward: false }] } }

pub fn Tube.start(self) -> Point { @steps[0].from() }
pub fn Tube.end(self) -> Point { @steps[@steps.size - 1].to() }
pub fn Tube.is_ring(self) -> Bool { @start() == @end() }

// Every point that the tube passes, in order, from its start to its end.
pub fn Tube.corners(self) -> List<Point> {
  // The picture is drawn through these, so each two in a row are the ends of the stroke there.
  claim result.size == @steps.size + 1
  claim every i, step in @steps {
    step.stroke == Stroke { a: result[i], b: result[i + 1] }
      or step.stroke == Stroke { a: result[i + 1], b: result[i] }
  }

  [@start()] + @steps.map(step => step.to())
}

// How many times the tube runs along this stroke, in either direction.
pub spec fn Tube.uses(self, stroke: Stroke) -> Int { @steps.count(step => step.stroke == stroke) }

pub spec fn Tube.passes(self, point: Point) -> Bool {
  any step in @steps { step.from() == point or step.to() == point }
}

// The points at which another tube could be fused on. A ring can be opened anywhere.
pub spec fn Tube.opens_at(self, point: Point) -> Bool {
  if @is_ring() { @passes(point) } else { point == @start() or point == @end() }
}

// The two share no end, and if either is a ring, they don't touch at all.
pub spec fn are_separate(first: Tube, second: Tube) -> Bool {
  every point: Point {
    if first.is_ring() or second.is_ring() {
      not (first.passes(point) and second.passes(point))
    } else {
      not (first.opens_at(point) and second.opens_at(point))
    }
  }
}

// Returns one tube that runs along the strokes of both, or none if they have to stay two.
pub fn fuse(first: Tube, second: Tube) -> Tube? {
  claim if result is some(fused) {
    every stroke: Stroke {
      fused.uses(stroke) == first.uses(stroke) + second.uses(stroke)
    }
  }

  claim if result is none { are_separate(first, second) }

  if first.end() == second.start() { return first.followed_by(second) }
  if first.end() == second.end() { return first.followed_by(second.reversed()) }
  if first.start() == second.end() { return second.followed_by(first) }
  if first.start() == second.start() { return first.reversed().followed_by(second) }
  if second.is_ring() { return first.with_detour(second) }
  if first.is_ring() { return second.with_detour(first) }
  none
}

pub fn Tube.followed_by(self, next: Tube) -> Tube {
  require @end() == next.start()

  Tube { steps: @steps + next.steps }
}

pub fn Tube.reversed(self) -> Tube {
  claim result.start() == @end() and result.end() == @start()
  claim every stroke: Stroke { result.uses(stroke) == @uses(stroke) }

  Tube { steps: @steps.reversed().map(step => Step { ..step, is_backward: not step.is_backward }) }
}

// Goes once round the ring at the first point that the two share, and then carries on.
fn Tube.with_detour(self, ring: Tube) -> Tube? {
  require ring.is_ring()
  claim if result is some(fused) {
    every stroke: Stroke { fused.uses(stroke) == @uses(stroke) + ring.uses(stroke) }
  }

  claim if result is none {
    every point: Point { not (@passes(point) and ring.passes(point)) }
  }

  for at, corner in @corners() {
    entry = ring.steps.find_where(step => step.from() == corner) else continue
    lap = ring.steps[entry..] + ring.steps[..entry]
    return Tube { steps: @steps[..at] + lap + @steps[at..] }
  }

  none
}
