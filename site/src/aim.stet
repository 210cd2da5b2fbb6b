// What a press on the picture means. All but `miss_in_pixels` is in the scene's units.
import ./bending { Bending, Move }
import ./knobs { knobs_for, spacing, spot_in_scene, track_of }
import ./picture { Spot }
import ./runs { Run }
import ./strokes { Point }

// A pointer that's any further from the glass is off it. That's 20 pixels on a phone.
pub const leeway = 44.0

// A press this close to a joint is on the joint, unless that would leave too little of its run.
const joint_size = 20.0

// A finger can miss a joint by 6 pixels, and the browser may round where it was.
const miss_in_pixels = 6.5

// How much of the scene a knob and one pixel take, on the screen that's being pressed.
pub data Screen { knob_radius: F64, pixel: F64 }

// The run that a press is on. `way` leaves from the joint that's nearer along it, and `to_lay` is
// the run as it would be laid, if it can be.
data Glass { way: Run, length: F64, from_joint: F64, to_lay: Run? }

// A press means the first of these that it's on: an arrow's knob, a joint, a ring's knob or a run.
pub fn move_at(bending: Bending, screen: Screen, spot: Spot) -> Move? {
  knob = knob_at(bending, screen, spot)
  if knob is some(:lay(_)) { return knob }

  // A knob hides the glass that's under it.
  glass = if knob is none { glass_at(bending, spot) } else { none }
  if joint_at(bending, screen, spot, glass) is some(joint) {
    return move_at_joint(bending, joint, glass?.way.reversed())
  }

  knob else :lay(try glass?.to_lay)
}

fn knob_at(bending: Bending, screen: Screen, spot: Spot) -> Move? {
  radius = screen.knob_radius
  knobs_for(bending, radius).first_where(it => it.spot.distance_to(spot) <= radius)?.move
}

// Only the nearest run counts, even if it can't be laid and one that can is close by.
fn glass_at(bending: Bending, spot: Spot) -> Glass? {
  word = bending.sign.word
  run = try bending.runs.min_by(it => distance(track_of(word, it), spot))
  track = track_of(word, run)
  if distance(track, spot) > leeway { return none }

  // A loop is laid the way that passes the press first.
  way = if 2 * nearest(track, spot) < track.size { run } else { run.reversed() }
  ways = bending.ways_on()
  Glass {
    way,
    length: spacing * F64(track.size - 1),
    from_joint: spot_in_scene(word, way.start()).distance_to(spot),
    to_lay: [way, way.reversed()].first_where(it => ways.has(it)),
  }
}

// How close a press has to be to a joint depends on what else it could mean.
fn joint_at(bending: Bending, screen: Screen, spot: Spot, glass: Glass?) -> Point? {
  is_at_end = glass is some(it) and it.from_joint <= min(joint_size, it.length / 4.0)

  // A run that can be laid only gives up its very end.
  if glass?.to_lay is not none and not is_at_end { return none }

  // A near miss of a start is on that start, even where another's knob comes right up to it.
  if start_within(bending, spot, miss_in_pixels * screen.pixel) is some(joint) { return joint }

  // A run that can't be laid means nothing else, so a start gets more of it.
  Glass { way, from_joint, .. } = try glass
  is_by_start = from_joint <= leeway and bending.starts().has(way.start())
  if is_at_end or is_by_start { way.start() } else { none }
}

// The nearest joint where the tube can start, which may be the one that's already picked.
fn start_within(bending: Bending, spot: Spot, reach: F64) -> Point? {
  word = bending.sign.word
  var joints = bending.starts()
  if bending.start is some(picked) { joints.push(picked) }
  joint = try joints.min_by(it => spot_in_scene(word, it).distance_to(spot))
  if spot_in_scene(word, joint).distance_to(spot) <= reach { joint } else { none }
}

// A joint that can't be a start stands for the way that leads to it. Of several, it's the nearest.
// The tip stands for nothing.
fn move_at_joint(bending: Bending, joint: Point, nearest_way: Run?) -> Move? {
  if bending.starts().has(joint) { return :start(joint) }
  arriving = bending.ways_on().filter(way => way.end() == joint and not way.is_ring())
  if arriving is [only] { return :lay(only) }
  :lay(try arriving.first_where(way => way == nearest_way))
}

pub fn nearest(track: [Spot], spot: Spot) -> Size {
  var best = 0
  for at, other in track {
    if other.distance_to(spot) < track[best].distance_to(spot) { best = at }
  }

  best
}

fn distance(track: [Spot], spot: Spot) -> F64 { track[nearest(track, spot)].distance_to(spot) }
