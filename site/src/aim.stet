// What a press on the picture means. This is all in the scene's units.
import ./bending { Bending, Move }
import ./knobs { knobs_for, spacing, spot_in_scene, track_of }
import ./picture { Spot }
import ./runs { Run }
import ./strokes { Point }

// A pointer that's any further from the glass is off it. That's 20 pixels on a phone.
pub const leeway = 44.0

// A press this close to a joint is on the joint, unless that would leave too little of its run.
const joint_size = 20.0

// A finger can miss a joint by 6 pixels, and the browser may round where it was.
const miss_in_pixels = 6.5

// `pixel` is the size of one of the screen's.
pub fn move_at(bending: Bending, radius: F64, pixel: F64, spot: Spot) -> Move? {
  knobs = knobs_for(bending, radius)
  move = match knobs.first_where(it => it.spot.distance_to(spot) <= radius) {
    some(knob) => knob.move
    none => move_on_glass(bending, spot)
  }

  if move is some(:lay(_)) { return move }

  // A ring's knob can come right up to another joint, and there it's that joint that's meant.
  joint = start_near(bending, spot, miss_in_pixels * pixel) else return move
  if joint == bending.start { none } else { :start(joint) }
}

// The nearest joint where the tube can start, which may be the one that's already picked.
fn start_near(bending: Bending, spot: Spot, reach: F64) -> Point? {
  word = bending.sign.word
  var joints = bending.starts()
  if bending.start is some(picked) { joints.push(picked) }
  joint = try joints.min_by(it => spot_in_scene(word, it).distance_to(spot))
  if spot_in_scene(word, joint).distance_to(spot) <= reach { joint } else { none }
}

// Glass that can't be laid means nothing, even if some that can is close by.
fn move_on_glass(bending: Bending, spot: Spot) -> Move? {
  word = bending.sign.word
  run = try bending.runs.min_by(it => distance(track_of(word, it), spot))
  track = track_of(word, run)
  if distance(track, spot) > leeway { return none }

  // A loop is laid the way that passes the press first.
  way = if 2 * nearest(track, spot) < track.size { run } else { run.reversed() }
  from_joint = spot_in_scene(word, way.start()).distance_to(spot)
  if from_joint <= min(joint_size, spacing * F64(track.size - 1) / 4.0) {
    return move_at_joint(bending, way.start(), way.reversed())
  }

  ways = bending.ways_on()
  if ways.has(way) { return :lay(way) }
  if ways.has(way.reversed()) { return :lay(way.reversed()) }
  if from_joint <= leeway and bending.starts().has(way.start()) {
    :start(way.start())
  } else {
    none
  }
}

// A joint that can't be a start stands for the way that leads to it. Of several, it's the nearest.
fn move_at_joint(bending: Bending, joint: Point, nearest_way: Run) -> Move? {
  if bending.starts().has(joint) { return :start(joint) }
  arriving = bending.ways_on().filter(way => way.end() == joint and not way.is_ring())
  if arriving is [only] { return :lay(only) }
  if arriving.has(nearest_way) { :lay(nearest_way) } else { none }
}

pub fn nearest(track: [Spot], spot: Spot) -> Size {
  var best = 0
  for at, other in track {
    if other.distance_to(spot) < track[best].distance_to(spot) { best = at }
  }

  best
}

fn distance(track: [Spot], spot: Spot) -> F64 { track[nearest(track, spot)].distance_to(spot) }
