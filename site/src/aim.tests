import ./knobs { desktop_radius, phone_radius }
import ./samples {
  bar, bend, from_tail, jazz, jazz_moves, left_crossing, move_of, points, positions, right_crossing,
  right_foot, tail,
}
import ./subjects { subjects }

fn press(bending: Bending, place: Str) -> Move? {
  spot = spot_in_scene(bending.sign.word, points(place)[0])
  move_at(bending, each(phone_radius, desktop_radius), spot)
}

test "a press on laid glass, on a run that's away from the tip, on the tip or on the wall is no move" {
  expect press(bend(jazz, [left_crossing, bar]), each("16,0", "8,3", right_crossing, "0,-4"))
    is none
}

test "a press on the next joint starts there if it can, and otherwise lays the run to it" {
  started = bend(jazz, [tail])
  expect press(started, right_crossing) == move_of(started, right_crossing)
  expect press(bend(jazz, [tail, from_tail]), right_foot) == move_of(started, jazz_moves[4])
}

test "every move is picked by a press anywhere on its knob, or right on its glass" {
  set_time_limit(120s)
  radius = each(phone_radius, desktop_radius)
  for index, bending in positions(each(0..subjects.size)) {
    moves = bending.moves()
    knob = knobs_for(bending, radius)[index % moves.size]
    word = bending.sign.word
    on_glass = match knob.move {
      :start(joint) => spot_in_scene(word, joint)
      :lay(way) => {
        track = track_of(word, way)
        track[track.size * 2 / 5]
      }
    }

    near_edge = Spot { x: knob.spot.x + 0.7 * radius, y: knob.spot.y - 0.7 * radius }
    for spot in [on_glass, knob.face, near_edge] {
      expect move_at(bending, radius, spot) == knob.move
    }
  }
}
