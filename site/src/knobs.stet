// Each move that's on offer has a knob to press. A run can be far shorter than a finger is wide, so
// a knob that has no room on its own glass stands aside. This is all in the scene's units.
import ./alphabet { Word }
import ./bending { Bending, Move }
import ./picture { Spot, place, scene_height, scene_width, spot_of }
import ./runs { Run }
import ./strokes { Point }

// A knob is about 40 pixels across, on a phone and on a larger screen.
pub const phone_radius = 42.0
pub const desktop_radius = 24.0

// The spots of a track are about this far apart.
pub const spacing = 4.0

// How far from the tip a way's knob would like to be.
const lead = 70.0

const directions = 16
const full_turn = 6.283185307179586

// It can be pressed all round `spot`, and its smaller mark is drawn at `face`. `anchor` is the
// place on the glass that it stands for, and a way passes there toward `ahead`.
pub data Knob { move: Move, spot: Spot, face: Spot, anchor: Spot, ahead: Spot }

pub fn spot_in_scene(word: Word, point: Point) -> Spot { place(word).in_scene(spot_of(point)) }

// Spots all along a run, from its start to its end.
pub fn track_of(word: Word, run: Run) -> List<Spot> {
  corners = run.corners().map(corner => spot_in_scene(word, corner))
  var track: List<Spot> = [corners[0]]
  for i in 1..corners.size { track.append(spots_after(corners[i - 1], corners[i])) }
  track
}

pub fn spots_after(from: Spot, to: Spot) -> List<Spot> {
  count = (from.distance_to(to) / spacing).ceil().to_int() else panic("not a distance")
  List.filled_by(count, i => from.toward(to, F64(i + 1) / F64(count)))
}

// No knob overlaps another, or covers glass that a press could be meant for.
pub fn knobs_for(bending: Bending, radius: F64) -> List<Knob> {
  word = bending.sign.word
  var joints = bending.starts(), knobs = List<Knob>()
  if bending.tip() is some(tip) { joints.push(tip) }
  joint_spots = joints.map(joint => spot_in_scene(word, joint))
  for way in bending.ways_on() {
    others = bending.runs.filter(run => run != way and run != way.reversed())
    var kept_clear = others.flat_map(run => track_of(word, run))
    kept_clear.extend(joint_spots)
    track = track_of(word, way)

    // Each way round a loop has its own half.
    last = if way.is_ring() { track.size * 2 / 5 } else { track.size - 2 }
    liked = min((track.size - 1) / 2, (lead / spacing).to_int_clamped(0, last))
    roomy = track[liked..last + 1].find_where(it => has_room(it, radius, knobs, kept_clear))
    at = liked + (roomy else 0)
    (spot, face) = room_near(track[at], radius, knobs, kept_clear)
    knobs.push(Knob { move: :lay(way), spot, face, anchor: track[at], ahead: track[at + 1] })
  }

  offered = joint_spots + bending.ways_on().flat_map(way => track_of(word, way))
  for joint in bending.starts() {
    anchor = spot_in_scene(word, joint)
    (spot, face) = room_near(anchor, radius, knobs, offered.filter(other => other != anchor))
    knobs.push(Knob { move: :start(joint), spot, face, anchor, ahead: anchor })
  }

  knobs
}

fn has_room(spot: Spot, radius: F64, knobs: [Knob], kept_clear: [Spot]) -> Bool {
  radius <= spot.x <= scene_width - radius
    and radius <= spot.y <= scene_height - radius
    and knobs.all(knob => knob.spot.distance_to(spot) >= 2.0 * radius)
    and kept_clear.all(other => other.distance_to(spot) > radius)
}

// Looks in wider and wider circles, and returns a knob's spot and face. The face stays on the glass
// if it hides nothing there, and is still on its knob.
fn room_near(anchor: Spot, radius: F64, knobs: [Knob], kept_clear: [Spot]) -> (Spot, Spot) {
  var distance = if has_room(anchor, 0.6 * radius, [], kept_clear) { 0.0 } else { radius }
  while distance < scene_width {
    for turn in 0..directions {
      angle = full_turn * F64(turn) / F64(directions)
      spot = Spot { x: anchor.x + distance * angle.sin(), y: anchor.y - distance * angle.cos() }
      if has_room(spot, radius, knobs, kept_clear) {
        return (spot, if distance < radius { anchor } else { spot })
      }
    }

    distance += radius / 4.0
  }

  panic("the scene has no room for a knob")
}
