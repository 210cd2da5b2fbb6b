import ./samples { jazz, positions }
import ./subjects { subjects }

test "a knob that has room is on its joint" {
  expect knobs_for(Bending(jazz), each(phone_radius, desktop_radius))
    .all(it => it.face == it.anchor)
}

test "every move has a knob of its own, in the scene and not far from its glass" {
  set_time_limit(120s)
  radius = each(phone_radius, desktop_radius)
  for bending in positions(each(0..subjects.size)) {
    knobs = knobs_for(bending, radius)
    expect knobs.map(knob => knob.move) == bending.moves()
    for index, knob in knobs {
      expect radius <= knob.spot.x <= 800.0 - radius and radius <= knob.spot.y <= 520.0 - radius
      expect knobs[..index].all(other => other.spot.distance_to(knob.spot) >= 2.0 * radius)
      expect knob.spot.distance_to(knob.anchor) <= 5.0 * radius
      expect knob.spot.distance_to(knob.face) < radius
    }
  }
}
