import ./knobs { Knob, desktop_radius, phone_radius }
import ./samples {
  bar, bend, from_tail, jazz, jazz_moves, left_crossing, move_of, points, positions, right_crossing,
  right_foot, tail,
}
import ./subjects { subjects }

// The picture is 300 pixels wide on a small phone, and at least 520 on a larger screen.
const phone = Screen { knob_radius: phone_radius, pixel: 800.0 / 300.0 }
const desktop = Screen { knob_radius: desktop_radius, pixel: 800.0 / 520.0 }

fn press(bending: Bending, place: Str) -> Move? {
  spot = spot_in_scene(bending.sign.word, points(place)[0])
  move_at(bending, each(phone, desktop), spot)
}

test "a press on laid glass, on a run that's away from the tip, on the tip or on the wall is no move" {
  expect press(bend(jazz, [left_crossing, bar]), each("16,0", "8,3", right_crossing, "0,-4"))
    is none
}

test "a press on the next joint starts there if it can, and otherwise lays the run to it" {
  started = bend(jazz, [tail])
  expect press(started, right_crossing) == move_of(started, right_crossing)
  expect press(bend(jazz, [tail, from_tail]), right_foot) == move_of(started, jazz_moves[4])
}

// Where the tube can start, which includes the joint that's already picked.
fn starts_of(bending: Bending) -> List<Point> {
  var joints = bending.starts()
  if bending.start is some(picked) { joints.push(picked) }
  joints
}

test "every move is picked by a press anywhere on its knob, or right on its glass" {
  set_time_limit(120s)
  screen = each(phone, desktop)
  (radius, pixel) = (screen.knob_radius, screen.pixel)
  for index, bending in positions(each(0..subjects.size)) {
    moves = bending.moves()
    knob = knobs_for(bending, radius)[index % moves.size]
    word = bending.sign.word
    on_glass = match knob.move {
      :start(joint) => spot_in_scene(word, joint)
      :lay(way) => {
        track = track_of(word, way)
        track[track.size * 2 / 5]
      }
    }

    near_edge = Spot { x: knob.spot.x + 0.7 * radius, y: knob.spot.y - 0.7 * radius }

    // The edge of a ring's knob gives way to another start, as the next test checks.
    gives_way = knob.move is :start(joint) and starts_of(bending).any(other => {
      other != joint and spot_in_scene(word, other).distance_to(near_edge) <= 6.5 * pixel
    })

    for spot in [on_glass, knob.face, if gives_way { knob.spot } else { near_edge }] {
      expect move_at(bending, screen, spot) == knob.move
    }
  }
}

// Taps round one joint, and from each joint toward any knob that's close to it.
fn taps_near(joints: [Spot], index: Size, knobs: [Knob], radius: F64, reach: F64) -> List<Spot> {
  chosen = joints[index % joints.size]
  var taps = [(1.0, 0.0), (-0.6, 0.8), (0.0, -0.5)].map(((x, y)) => Spot {
    x: chosen.x + x * reach,
    y: chosen.y + y * reach,
  })

  for joint in joints {
    for knob in knobs {
      gap = joint.distance_to(knob.spot)
      if radius < gap <= radius + reach { taps.push(joint.toward(knob.spot, reach / gap)) }
    }
  }

  taps
}

test "a tap within 6 pixels of a start picks the nearest start, unless it lays a run" {
  set_time_limit(240s)
  screen = each(phone, desktop)
  (radius, pixel) = (screen.knob_radius, screen.pixel)
  for index, bending in positions(each(0..subjects.size)) {
    word = bending.sign.word
    joints = starts_of(bending)
    if joints.is_empty() { continue }
    spots = joints.map(joint => spot_in_scene(word, joint))
    knobs = knobs_for(bending, radius)
    for tap in taps_near(spots, index, knobs, radius, 6.0 * pixel) {
      closest = spots.map(spot => spot.distance_to(tap)).min_by(gap => gap) else panic("no joint")
      meant = joints.filter(joint => spot_in_scene(word, joint).distance_to(tap) == closest)
      is_picked = meant.any(joint => joint == bending.start)
      match move_at(bending, screen, tap) {
        some(:start(joint)) => expect meant.has(joint)
        some(:lay(way)) => expect distance(track_of(word, way), tap) <= closest
          or knobs.any(knob => knob.move == :lay(way) and knob.spot.distance_to(tap) <= radius)
        none => expect is_picked
      }
    }
  }
}
