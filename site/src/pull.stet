// Follows a pointer that's dragged along the glass. This is all in the scene's units.
//
// Each way on from the tip has a bead, which the pointer pulls along it as if on a wire. The way
// whose bead has kept closest to the pointer is laid once that bead nears its end.
import ./aim { leeway, nearest }
import ./bending { Bending }
import ./knobs { spots_after, track_of }
import ./picture { Spot }
import ./runs { Run }

// These two count a track's spots. A finger can wobble along all of a short run, so that's only
// laid once the finger has gone on along a longer one, or is lifted.
const short_run = 13

// A finger cuts corners, so a long run is laid this far before its end.
const shortfall = 6

// The share of a bead's straying that's still held against it after each step.
const memory = 0.9

// Some short runs in a row and then a long one, if there is one. `ends` has the bead's place at the
// end of each.
data Wire {
  ways: List<Run> = [],
  ends: List<Int> = [],
  track: List<Spot> = [],
  bead: Size = 0,
  strayed: F64 = 0.0,
}

pub type Pull { wires: List<Wire>, pointer: Spot }

// If the pointer came down on a way, that one is picked up there.
pub fn Pull.new(bending: Bending, pointer: Spot, held: Run? = none) -> Pull {
  var wires = wires_from(bending, Wire {})
  for edit wire in wires {
    if wire.ways[0] == held { wire.bead = nearest(wire.track[..wire.ends[0] + 1], pointer) }
  }

  Pull { wires, pointer }
}

fn wires_from(bending: Bending, so_far: Wire) -> List<Wire> {
  var wires = List<Wire>()
  for way in bending.ways_on() {
    track = track_of(bending.sign.word, way)
    var wire = copy so_far, then = copy bending
    wire.ways.push(way)
    wire.track.extend(track)
    wire.ends.push(wire.track.size - 1)
    _ = then.make(:lay(way))
    if track.size <= short_run and then.tip() is not none {
      wires.append(wires_from(then, wire))
    } else {
      wires.push(wire)
    }
  }

  wires
}

// A bead only passes glass that's near the pointer, so it can't jump to the far side of a loop.
fn Wire.slide(edit self, pointer: Spot) {
  var low = @bead, high = @bead
  while low > 0 and @track[low - 1].distance_to(pointer) <= leeway { low -= 1 }
  while @track.get(high + 1) is some(next) and next.distance_to(pointer) <= leeway { high += 1 }
  @bead = low + nearest(@track[low..high + 1], pointer)
  @strayed = memory * @strayed + min(@track[@bead].distance_to(pointer), leeway)
}

fn Wire.length_of(self, index: Size) -> Int {
  @ends[index] - if index == 0 { -1 } else { @ends[index - 1] }
}

// The ways that the bead has all but come to the end of.
fn Wire.passed(self) -> List<Run> {
  var count = 0
  while count < @ways.size and @bead >= @ends[count] - min(shortfall, @length_of(count) / 3) {
    count += 1
  }

  @ways[..count]
}

fn Pull.leader(self) -> Wire? {
  @wires
    .filter(wire => wire.track[wire.bead].distance_to(@pointer) <= leeway)
    .min_by(wire => wire.strayed)
}

// Returns the runs to lay, in order. A quick drag can pass several between two events.
pub fn Pull.move_to(edit self, bending: Bending, pointer: Spot) -> List<Run> {
  var ahead = copy bending, ways = List<Run>()
  for spot in spots_after(@pointer, pointer) {
    @pointer = spot
    for edit wire in @wires { wire.slide(spot) }
    leader = @leader() else continue
    if leader.passed() != leader.ways or leader.length_of(leader.ways.size - 1) <= short_run {
      continue
    }

    for way in leader.ways { _ = ahead.make(:lay(way)) }
    ways.extend(leader.ways)
    @wires = wires_from(ahead, Wire {})
  }

  ways
}

// The runs to lay if the pointer is lifted now.
pub fn Pull.lifted(self) -> List<Run> { @leader()?.passed() else [] }

// The glass that has been pulled from the tip, and isn't laid yet.
pub fn Pull.drawn_out(self) -> List<Spot> {
  leader = @leader() else return []
  leader.track[..leader.bead + 1]
}
