// The way that the saxophone's breath takes through a sign. Times are in seconds from the first
// note.
import ./picture { Spot, bell, place, spot_of }
import ./sign { Sign }

// The time that a breath takes to drift from the bell to its tube.
const flight_time = 0.6

// How fast it runs through the glass, in the sign's own units.
const speed = 250.0

// The saxophonist breathes in between tubes.
const rest_time = 0.25

// One breath, which lights one tube. The corners are in the scene's units.
pub data Phrase { corners: List<Spot>, starts: F64, enters: F64, ends: F64 }

pub fn phrases_for(sign: Sign) -> List<Phrase> {
  placement = place(sign.word)
  var phrases = List<Phrase>(), starts = 0.0
  for tube in sign.tubes {
    corners = tube.corners().map(corner => placement.in_scene(spot_of(corner)))
    enters = starts + flight_time
    ends = enters + length_of(corners) / placement.scale / speed
    phrases.push(Phrase { corners, starts, enters, ends })
    starts = ends + rest_time
  }

  phrases
}

// How much of the tube is lit, from 0 to 1.
pub fn Phrase.lit_share(self, time: F64) -> F64 {
  ((time - @enters) / (@ends - @enters)).clamp(0.0, 1.0)
}

// The front of the breath.
pub fn Phrase.head(self, time: F64) -> Spot {
  if time < @enters { return @in_flight(max(time - @starts, 0.0) / flight_time) }
  var left = @lit_share(time) * length_of(@corners)
  for i in 1..@corners.size {
    length = @corners[i - 1].distance_to(@corners[i])
    if left <= length { return @corners[i - 1].toward(@corners[i], left / length) }
    left -= length
  }

  @corners[@corners.size - 1]
}

pub data Puff { id: Int, spot: Spot, radius: F64 }

const puff_count = 28

// The stream from the bell to the tube. Each puff goes round and round, a little behind the last.
pub fn Phrase.puffs(self, time: F64) -> List<Puff> {
  var puffs = List<Puff>()
  for id in 0..puff_count {
    laps = (time - @starts) / flight_time - F64(id) / F64(puff_count)
    share = laps - laps.floor()
    has_run_out = time - share * flight_time > @ends - flight_time
    if laps < 0.0 or has_run_out { continue }
    spread = 4.0 * share * (1.0 - share)
    along = @in_flight(share)
    x = along.x + 9.0 * spread * (F64(id) * 2.4 + time * 3.0).sin()
    y = along.y + 9.0 * spread * (F64(id) * 1.7).cos()
    puffs.push(Puff { id, spot: Spot { x, y }, radius: 3.0 + spread * F64(4 + id % 4 * 2) })
  }

  puffs
}

// A curve that leaves the way that the bell points, and comes up to the tube's mouth.
fn Phrase.in_flight(self, share: F64) -> Spot {
  bend = Spot { x: bell.x + 60.0, y: bell.y - 90.0 }
  bell.toward(bend, share).toward(bend.toward(@corners[0], share), share)
}

fn length_of(corners: [Spot]) -> F64 {
  var length = 0.0
  for i in 1..corners.size { length += corners[i - 1].distance_to(corners[i]) }
  length
}
