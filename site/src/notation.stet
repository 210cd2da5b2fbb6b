// How a route is written down, and read back onto a sign. It may be the player's, or a link's.
import ./bending { Bending }
import ./sign { Sign }
import ./strokes { Point }
import ./tube { Tube }

// The corners of each tube. A tube that has only been started has just one.
pub type Route = List<List<Point>>

pub fn route_of(tubes: [Tube]) -> Route { tubes.map(tube => tube.corners()) }

pub fn route_so_far(bending: Bending) -> Route {
  var route = route_of(bending.tubes)
  if bending.start is some(joint) { route.push([joint]) }
  route
}

// What's saved may have been altered, so it's laid again by the rules. Returns none if they don't
// allow it on this sign.
pub fn replay(sign: Sign, route: Route) -> Bending? {
  claim if result is some(bending) { bending.sign == sign and route_so_far(bending) == route }

  var bending = Bending(sign)
  for corners in route {
    invariant bending.sign == sign

    if not bending.make(:start(try corners.first())) { return none }
    var at = 1
    while corners.get(at) is some(next) {
      invariant bending.sign == sign

      way = try bending.ways_on().first_where(it => it.steps[0].to() == next)
      _ = bending.make(:lay(way))
      at += way.steps.size
    }
  }

  if route_so_far(bending) == route { bending } else { none }
}

// The sign with this route, or as it was if the route doesn't finish it.
pub fn bent_along(sign: Sign, route: Route?) -> Sign {
  claim result.word == sign.word and result.heights == sign.heights
  claim result == sign or (result.is_by_hand and route == route_of(result.tubes))

  replay(sign, route else return sign)?.finished() else sign
}

// The same for a route that a friend sent, which is never the player's own work.
pub fn sent_along(sign: Sign, route: Route?) -> Sign {
  claim result.word == sign.word and result.heights == sign.heights and not result.is_by_hand
  claim result.tubes == sign.tubes or route == route_of(result.tubes)

  bent_along(sign, route).passed_on()
}
