// What a press on the picture means. This is all in the scene's units.
import ./bending { Bending, Move }
import ./knobs { knobs_for, spacing, spot_in_scene, track_of }
import ./picture { Spot }
import ./runs { Run }
import ./strokes { Point }

// A pointer that's any further from the glass is off it. That's 20 pixels on a phone.
pub const leeway = 44.0

// A press this close to a joint is on the joint, unless that would leave too little of its run.
const joint_size = 20.0

// Glass that can't be laid means nothing, even if some that can is close by.
pub fn move_at(bending: Bending, radius: F64, spot: Spot) -> Move? {
  knobs = knobs_for(bending, radius)
  if knobs.first_where(it => it.spot.distance_to(spot) <= radius) is some(knob) { return knob.move }
  word = bending.sign.word
  run = try bending.runs.min_by(it => distance(track_of(word, it), spot))
  track = track_of(word, run)
  if distance(track, spot) > leeway { return none }

  // A loop is laid the way that passes the press first.
  way = if 2 * nearest(track, spot) < track.size { run } else { run.reversed() }
  from_joint = spot_in_scene(word, way.start()).distance_to(spot)
  if from_joint <= min(joint_size, spacing * F64(track.size - 1) / 4.0) {
    return move_at_joint(bending, way.start(), way.reversed())
  }

  ways = bending.ways_on()
  if ways.has(way) { return :lay(way) }
  if ways.has(way.reversed()) { return :lay(way.reversed()) }
  if from_joint <= leeway and bending.starts().has(way.start()) {
    :start(way.start())
  } else {
    none
  }
}

// A joint that can't be a start stands for the way that leads to it. Of several, it's the nearest.
fn move_at_joint(bending: Bending, joint: Point, nearest_way: Run) -> Move? {
  if bending.starts().has(joint) { return :start(joint) }
  arriving = bending.ways_on().filter(way => way.end() == joint and not way.is_ring())
  if arriving is [only] { return :lay(only) }
  if arriving.has(nearest_way) { :lay(nearest_way) } else { none }
}

pub fn nearest(track: [Spot], spot: Spot) -> Size {
  var best = 0
  for at, other in track {
    if other.distance_to(spot) < track[best].distance_to(spot) { best = at }
  }

  best
}

fn distance(track: [Spot], spot: Spot) -> F64 { track[nearest(track, spot)].distance_to(spot) }
