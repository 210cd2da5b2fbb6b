// Cuts a sign's glass into runs, which are the pieces that someone lays by hand.
import ./route { covers, uses }
import ./sign { Sign }
import ./strokes { Point, Stroke }
import ./tube { Tube }

// The glass from one joint to the next, round any corners.
pub type Run = Tube

// The points where a stroke ends alone or three or more meet, and the leftmost point of any ring
// that has neither. They're listed from left to right.
pub fn joints_of(sign: Sign) -> List<Point> {
  var meetings = Map<Point, Int>(), joints = List<Point>()
  for stroke in sign.strokes {
    for end in [stroke.a, stroke.b] { meetings.get_or_insert(end, 0) += 1 }
  }

  for point, count in meetings {
    if count != 2 { joints.push(point) }
  }

  // Such a ring touches nothing, so it's a tube of its own in any route.
  for tube in sign.tubes {
    corners = tube.corners().sorted_by(corner => (corner.x, corner.y))
    if not corners.any(corner => joints.has(corner)) { joints.push(corners[0]) }
  }

  joints.sorted_by(joint => (joint.x, joint.y))
}

// These come from the strokes, so their order gives nothing of the bender's route away.
pub fn runs_of(sign: Sign) -> List<Run> {
  claim covers(result, sign.strokes)

  joints = joints_of(sign)
  var runs = List<Run>()
  for done, stroke in sign.strokes {
    invariant covers(runs, sign.strokes[..done])

    add(edit runs, Tube.along(stroke), joints)
  }

  runs
}

// Adds a piece of glass, after joining it to any that it meets at a plain corner.
fn add(edit runs: List<Run>, piece: Tube, joints: [Point]) {
  claim every stroke: Stroke {
    uses(runs, stroke) == uses(old runs, stroke) + piece.uses(stroke)
  }

  for at in 0..runs.size {
    joined = join(runs[at], piece, joints) else continue
    _ = runs.remove(at)
    add(edit runs, joined, joints)
    return
  }

  runs.push(piece)
}

fn join(first: Tube, second: Tube, joints: [Point]) -> Tube? {
  claim if result is some(joined) {
    every stroke: Stroke {
      joined.uses(stroke) == first.uses(stroke) + second.uses(stroke)
    }
  }

  tails = [second, second.reversed()]
  for head in [first, first.reversed()] {
    for tail in tails {
      if head.end() == tail.start() and not joints.has(head.end()) { return head.followed_by(tail) }
    }
  }

  none
}
