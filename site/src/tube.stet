// A tube is one unbroken line of glass. This file has the ways to make one tube out of two.
import ./strokes { Point, Stroke }

// One stroke of a tube, and the way that the tube runs along it.
pub data Step { stroke: Stroke, is_backward: Bool }

pub fn Step.from(self) -> Point {
  if @is_backward { @stroke.b } else { @stroke.a }
}

pub fn Step.to(self) -> Point {
  if @is_backward { @stroke.a } else { @stroke.b }
}

pub type Tube { pub readonly steps: List<Step> }
  claim @steps.size > 0
  // The glass is unbroken: each step begins where the one before it ended.
  claim every i in 1..@steps.size { @steps[i - 1].to() == @steps[i].from() }

pub fn Tube.along(stroke: Stroke) -> Tube { Tube { steps: [Step { stroke, is_backward: false }] } }

pub fn Tube.start(self) -> Point { @steps[0].from() }
pub fn Tube.end(self) -> Point { @steps[@steps.size - 1].to() }
pub fn Tube.is_ring(self) -> Bool { @start() == @end() }

// Every point that the tube passes, in order, from its start to its end.
pub fn Tube.corners(self) -> List<Point> { [@start()] + @steps.map(step => step.to()) }

// Returns one tube that runs along the strokes of both, or none if they have to stay two.
pub fn fuse(first: Tube, second: Tube) -> Tube? {
  if first.end() == second.start() { return first.followed_by(second) }
  if first.end() == second.end() { return first.followed_by(second.reversed()) }
  if first.start() == second.end() { return second.followed_by(first) }
  if first.start() == second.start() { return first.reversed().followed_by(second) }
  if second.is_ring() { return first.with_detour(second) }
  if first.is_ring() { return second.with_detour(first) }
  none
}

fn Tube.followed_by(self, next: Tube) -> Tube {
  require @end() == next.start()

  Tube { steps: @steps + next.steps }
}

fn Tube.reversed(self) -> Tube {
  Tube { steps: @steps.reversed().map(step => Step { ..step, is_backward: not step.is_backward }) }
}

// Goes once round the ring at the first point that the two share, and then carries on.
fn Tube.with_detour(self, ring: Tube) -> Tube? {
  require ring.is_ring()

  for at, corner in @corners() {
    entry = ring.steps.find_where(step => step.from() == corner) else continue
    lap = ring.steps[entry..] + ring.steps[..entry]
    return Tube { steps: @steps[..at] + lap + @steps[at..] }
  }

  none
}
