// The glass bender knows the best way to hang any word.
//
// Tracing every arrangement would be too slow, so this counts loose ends instead, a letter at a
// time. Letters that touch make one piece of glass, which takes a tube for each pair of loose ends,
// or one tube if it has none.
import ./alphabet { Glyph, glyph_of, notch }
import ./sign { Height, Sign, reach }
import ./strokes { Point }

// A way to hang the first few letters. The piece that the last of them is in may still grow.
data Plan { heights: List<Height>, finished_tubes: Int, loose_ends: Int, nudges: Int }

fn Plan.tubes(self) -> Int { @finished_tubes + max(1, @loose_ends / 2) }

// Of the signs for this word that take the fewest tubes, returns one that's the fewest nudges away.
pub fn best_near(sign: Sign) -> Sign {
  claim result.word == sign.word

  var plans = first_plans(sign)
  for _ in 1..sign.word.size { plans = longer_plans(sign, plans) }
  best = plans.min_by(plan => (plan.tubes(), plan.nudges)) else panic("no plans")
  Sign(sign.word, best.heights)
}

pub data Hint { index: Size, height: Height }

// What the bender is pointing out: where a letter should go, or the way that one tube runs.
pub type Aid = nothing | hint(Hint) | tracing(Size)

// Returns a letter to move on the way to the fewest tubes, or none if the sign is already there.
pub fn hint_for(sign: Sign) -> Hint? {
  // A hint moves one of the sign's own letters, to where it hangs in the bender's sign.
  claim if result is some(hint) {
    hint.index < sign.word.size
      and hint.height != sign.heights[hint.index]
      and hint.height == best_near(sign).heights[hint.index]
  }

  claim (result is none) == (best_near(sign).heights == sign.heights)

  for index, height in best_near(sign).heights {
    if height != sign.heights[index] { return Hint { index, height } }
  }

  none
}

fn first_plans(sign: Sign) -> List<Plan> {
  loose_ends = count_loose_ends(glyph_of(sign.word[0]))
  var plans = List<Plan>()
  for height in -reach..=reach {
    nudges = (height - sign.heights[0]).abs()
    plans.push(Plan { heights: [height], finished_tubes: 0, loose_ends, nudges })
  }

  plans
}

// Plans that end at the same height with the same loose ends have the same future, so only the best
// of them is kept.
fn longer_plans(sign: Sign, plans: [Plan]) -> List<Plan> {
  var kept = Map<(Int, Int), Plan>()
  for plan in plans {
    for height in -reach..=reach {
      next = plan.extended(sign, height)
      edit rival = kept.get_or_insert((height, next.loose_ends), next)
      if (next.finished_tubes, next.nudges) < (rival.finished_tubes, rival.nudges) { rival = next }
    }
  }

  kept.values()
}

fn Plan.extended(self, sign: Sign, height: Height) -> Plan {
  index = @heights.size
  glyph = glyph_of(sign.word[index])
  joins = count_joins(glyph_of(sign.word[index - 1]), glyph, height - @heights[index - 1])
  (finished_tubes, left_over) = match joins {
    some(count) => (@finished_tubes, @loose_ends - 2 * count)
    none => (@tubes(), 0)
  }

  Plan {
    heights: @heights + [height],
    finished_tubes,
    loose_ends: left_over + count_loose_ends(glyph),
    nudges: @nudges + (height - sign.heights[index]).abs(),
  }
}

// Counts the loose ends that meet when `right` hangs `rise` notches above `left`. Returns none if
// the two letters don't touch at all.
fn count_joins(left: Glyph, right: Glyph, rise: Int) -> Int? {
  var joins: Int? = none
  for corner, strokes in left.corners {
    if corner.x != left.width { continue }
    facing = right.corners.get(Point { x: 0, y: corner.y + rise * notch }) else continue
    joins = (joins else 0) + Int(is_loose(strokes) and is_loose(facing))
  }

  joins
}

fn count_loose_ends(glyph: Glyph) -> Int { glyph.corners.count((_, strokes) => is_loose(strokes)) }

// A tube has to end wherever an odd number of strokes meet.
fn is_loose(strokes: Int) -> Bool { strokes % 2 == 1 }
