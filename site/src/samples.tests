// The signs that tests share, and names for their glass.
import random
import ./bender { best_near }
import ./bending { Bending, Move }
import ./sign { Height, Sign }
import ./strokes { Point }
import ./subjects { subjects }

// Heights for JAZZ, named by the tubes that it then takes.
pub const in_two = [0, 2, 1, -1]
pub const also_in_two = [-1, 1, 0, -2]
pub const in_three = [-1, 1, 0, 0]
pub const also_in_three = [-1, 1, 0, 1]

pub const jazz: Sign = Sign("JAZZ", [0, 2, 1, -1])
pub const jazz_in_three: Sign = Sign("JAZZ", [-1, 1, 0, 0])
pub const murmur: Sign = Sign("MURMUR", [2, -2, 2, 2, -2, 2])
pub const croon: Sign = Sign("CROON", [0, 1, -1, 0, 0])

// For tests that generate their signs.
pub type Letter = u8 where 'A' <= it <= 'Z'

pub fn sign_of(letters: [(Letter, Height)]) -> Sign {
  Sign(
    letters.map(((letter, _)) => "{Char(letter)}").join(""),
    letters.map(((_, height)) => height),
  )
}

// A move is written as the corners that it passes, which were worked out by hand. One corner alone
// is a start.
pub const hook = "0,6"
pub const left_foot = "10,4"
pub const left_crossing = "13,0"
pub const right_crossing = "19,0"
pub const right_foot = "22,4"
pub const tail = "42,8"

pub const from_hook = "0,6 2,8 6,8 8,6 8,0 10,0 13,0"
pub const from_tail = "42,8 41,10 32,10 42,2 33,2 32,4 31,6 22,6 32,-2 23,-2 22,0 19,0"
pub const up_left_leg = "10,4 13,0"
pub const up_right_leg = "22,4 19,0"
pub const bar = "13,0 19,0"
pub const peak = "13,0 16,-4 19,0"

// JAZZ in tubes of 15 and 7 strokes, which isn't how the bender does it.
pub const jazz_moves: List<Text> = [
  tail,
  from_tail,
  back(bar),
  peak,
  back(up_right_leg),
  left_foot,
  up_left_leg,
  back(from_hook),
]

// The same sign by a third route.
pub const other_moves: List<Text> = [
  hook,
  from_hook,
  back(up_left_leg),
  right_foot,
  up_right_leg,
  back(peak),
  bar,
  back(from_tail),
]

// The same word in three tubes, where the last Z touches nothing.
pub const jazz_in_three_moves: List<Text> = [
  "42,6", "42,6 41,8 32,8 42,0 33,0 32,2", "32,6", "32,6 31,8 22,8 32,0 23,0 22,2 19,2",
  "19,2 13,2", "13,2 16,-2 19,2", "19,2 22,6", "10,6", "10,6 13,2",
  "13,2 10,2 8,2 8,8 6,10 2,10 0,8",
]

pub const m_foot = "0,4"

pub const to_first_waist =
  "0,4 2,4 2,-4 7,2 12,-4 12,4 14,4 16,4 16,10 18,12 22,12 24,10 24,4 26,4 28,4 28,0"

pub const first_bowl = "28,0 28,-4 33,-4 36,-2 33,0 28,0"

pub const to_second_waist =
  "28,0 36,4 38,4 38,-4 43,2 48,-4 48,4 50,4 52,4 52,10 54,12 58,12 60,10 60,4 62,4 64,4 64,0"

pub const second_bowl = "64,0 64,-4 69,-4 72,-2 69,0 64,0"
pub const last_leg = "64,0 72,4"

pub const skipping_a_bowl: List<Text> = [
  m_foot,
  to_first_waist,
  to_second_waist,
  second_bowl,
  last_leg,
]

// CROON's second O, its N, and then the rest. Each loop can be turned round.
pub fn croon_moves(is_turned: Bool) -> List<Text> {
  [lone_o, first_o, bowl] = [
    "32,4 35,0 40,0 43,4 40,8 35,8 32,4",
    "21,6 24,2 29,2 32,6 29,10 24,10 21,6",
    "13,2 13,-2 18,-2 21,0 18,2 13,2",
  ].map(ring => if is_turned { back(ring) } else { "{ring}" }) else panic("not three loops")
  [
    "32,4",
    lone_o,
    "55,0",
    "55,0 53,0 53,8 45,0 45,8 43,8",
    "21,6",
    first_o,
    "21,6 13,2",
    bowl,
    "13,2 13,6 11,6 8,8 3,8 0,4 3,0 8,0 11,2",
  ]
}

pub fn back(run: Str) -> Text { run.words().list().reversed().join(" ") }

pub fn points(line: Str) -> List<Point> {
  line.words().list().map(corner => {
    (x, y) = corner.cut(',')
    Point { x: x.to_int() else panic("bad x"), y: y?.to_int() else panic("bad y") }
  })
}

// The corners of each tube that these moves lay.
pub fn tubes_laid_by(moves: [Text]) -> List<List<Point>> {
  var tubes = List<List<Point>>()
  for corners in moves.map(move => points(move)) {
    if corners.size == 1 { tubes.push(corners) } else { tubes[tubes.size - 1].extend(corners[1..]) }
  }

  tubes
}

pub fn move_of(bending: Bending, line: Str) -> Move {
  corners = points(line)
  if corners.size == 1 { return :start(corners[0]) }
  ways = bending.runs + bending.runs.map(run => run.reversed())
  :lay(ways.first_where(way => way.corners() == corners) else panic("no such run: {line}"))
}

pub fn bend(sign: Sign, moves: [Text]) -> Bending {
  var bending = Bending(sign)
  for move in moves {
    is_made = bending.make(move_of(bending, move))
    expect is_made
  }

  bending
}

// Each position of some random play, on each of a subject's words that can meet a budget.
pub fn positions(subject: Size) -> List<Bending> {
  var rng = random.new(subject), found = List<Bending>()
  for word in subjects[subject].words {
    var sign = Sign.level(word)
    for index in 0..word.size { sign = sign.with_letter_at(index, rng.below(5) - 2) }
    var bending = Bending(best_near(sign))
    while bending.sign.tubes.size <= 3 and bending.moves() is [_, ..] {
      found.push(copy bending)
      moves = bending.moves()
      _ = bending.make(moves[rng.below(moves.size)])
    }
  }

  found
}
