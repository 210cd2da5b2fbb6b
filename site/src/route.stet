// Finds the fewest tubes that cover a set of strokes.
import ./strokes { Stroke }
import ./tube { Tube, fuse }

// Lays the strokes one at a time, and fuses tubes for as long as any two can be fused. No search is
// needed, since tubes that can't be fused are already as few as they can be.
pub fn trace(strokes: [Stroke]) -> List<Tube> {
  var route = List<Tube>()
  for stroke in strokes { lay(edit route, Tube.along(stroke)) }
  route
}

// Adds a tube to the route, after fusing it with all that it can. The newest tubes are tried first,
// so that the glass tends to follow the pen.
fn lay(edit route: List<Tube>, tube: Tube) {
  for at in reverse 0..route.size {
    fused = fuse(route[at], tube) else continue
    _ = route.remove(at)
    lay(edit route, fused)
    return
  }

  route.push(tube)
}
