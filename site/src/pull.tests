import ./knobs { spot_in_scene }
import ./samples { back, bar, bend, jazz, left_crossing, peak, points, positions, tail, from_tail }
import ./subjects { subjects }
import ./strokes

// The corners of each run that's laid by a drag through these spots.
fn drag(bending: Bending, spots: [Spot]) -> List<List<strokes.Point>> {
  var now = copy bending, pull = Pull(bending, spots[0]), laid = List<Run>()
  for spot in spots[1..] {
    for way in pull.move_to(now, spot) {
      is_made = now.make(:lay(way))
      expect is_made
      laid.push(way)
    }
  }

  (laid + pull.lifted()).map(way => way.corners())
}

fn on_jazz(line: Str) -> List<Spot> { points(line).map(point => spot_in_scene("JAZZ", point)) }

test "a drag back along laid glass, or across the wall, lays nothing" {
  bending = bend(jazz, [left_crossing, bar])
  expect drag(bending, on_jazz(each("19,0 13,0 8,0 8,6", "19,0 30,-4 30,8"))) == []
}

test "a run is laid whole or not at all, and a drag can turn back and take another" {
  bending = bend(jazz, [tail, from_tail])
  expect drag(bending, on_jazz("19,0 16,-4")) == []
  expect drag(bending, on_jazz("19,0 16,-4 19,0 13,0")) == [points(back(bar))]
  expect drag(bending, on_jazz("19,0 16,-4 13,0")) == [points(back(peak))]
}

test "a drag that goes on past the end of a tube starts no other" {
  expect drag(bend(jazz, [tail, from_tail]), on_jazz("19,0 22,4 10,4 13,0"))
    == [points("19,0 22,4")]
}

// On a phone, these are misses of three pixels each way, and the shortest runs are eight long.
test "a drag along any tube lays that tube, even if it's a little off the glass" {
  set_time_limit(120s)
  (dx, dy) = each((0.0, 0.0), (6.0, 6.0), (-6.0, -6.0))
  for bending in positions(each(0..subjects.size)) {
    if bending.tip() is not none { continue }
    tube = bending.tubes.last() else continue
    ways = bending.laid.filter(way => tube.steps.has(way.steps[0]))
    var before = bending.without_last(ways.size)
    _ = before.make(:start(tube.start()))
    spots = tube.corners().map(corner => spot_in_scene(bending.sign.word, corner))
    expect drag(before, spots.map(spot => Spot { x: spot.x + dx, y: spot.y + dy }))
      == ways.map(way => way.corners())
  }
}

test "a drag can pick a way up partway along it" {
  bending = bend(jazz, [tail, from_tail])
  [apex, crossing] = on_jazz("16,-4 13,0") else panic("not two spots")
  way = bending.ways_on().first_where(it => it.corners() == points(back(peak)))
  var pull = Pull(bending, apex, held: way)
  laid = pull.move_to(bending, crossing)
  expect laid.map(it => it.corners()) == [points(back(peak))]
}
