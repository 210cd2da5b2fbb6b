// Finds the fewest tubes that cover a set of strokes.
import ./strokes { Point, Stroke }
import ./tube { Tube, are_separate, fuse }

part proofs/fewest

pub spec fn uses(route: [Tube], stroke: Stroke) -> Int { route.sum(tube => tube.uses(stroke)) }

// The route runs along each of the strokes exactly once, and along nothing else.
pub spec fn covers(route: [Tube], strokes: [Stroke]) -> Bool {
  every stroke: Stroke { uses(route, stroke) == strokes.count_of(stroke) }
}

// Any other way to cover the strokes takes at least as many tubes.
pub spec fn is_fewest(route: [Tube], strokes: [Stroke]) -> Bool {
  every other: List<Tube> {
    if covers(other, strokes) { route.size <= other.size }
  }
}

// No two of the tubes can be fused.
spec fn is_settled(route: [Tube]) -> Bool {
  every i in 0..route.size {
    every j in 0..route.size { i == j or are_separate(route[i], route[j]) }
  }
}

// Lays the strokes one at a time, and fuses tubes for as long as any two can be fused. No search is
// needed, since tubes that can't be fused are already as few as they can be.
pub fn trace(strokes: [Stroke]) -> List<Tube> {
  claim covers(result, strokes)
  claim is_fewest(result, strokes)

  var route = List<Tube>()
  for laid, next in strokes {
    // The route so far covers the strokes so far, and none of its tubes can be fused.
    invariant covers(route, strokes[..laid]) and is_settled(route)

    lay(edit route, Tube.along(next))
  }

  prove every other: List<Tube> {
    if covers(other, strokes) { route.size <= other.size }
  } by {
    settled_is_fewest(route, other)
  }

  route
}

// Adds a tube to the route, after fusing it with all that it can. The newest tubes are tried first,
// so that the glass tends to follow the pen.
fn lay(edit route: List<Tube>, tube: Tube) {
  proved require is_settled(route)
  claim is_settled(route)
  claim every stroke: Stroke {
    uses(route, stroke) == uses(old route, stroke) + tube.uses(stroke)
  }

  for at in reverse 0..route.size {
    fused = fuse(route[at], tube) else continue
    _ = route.remove(at)
    lay(edit route, fused)
    return
  }

  route.push(tube)
}
