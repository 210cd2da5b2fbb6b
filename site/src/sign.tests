const capitals = "ABCDEFGHIJKLMNOPQRSTUVWXYZ"

test "each letter takes the tubes that its loose ends call for" {
  counts = capitals.chars.list().map(letter => "{Sign.level("{letter}").tubes.size}").join("")

  //                ABCDEFGHIJKLMNOPQRSTUVWXYZ
  expect counts == "21112213312111111112111221"
}

test "two ends that meet save a tube" {
  // The foot of the L ends 6 down, and the serif of the U is at the top.
  expect Sign.level("LU").tubes.size == 2 and Sign.level("LU").contacts().is_empty()
  expect Sign("LU", [1, -2]).tubes.size == 1
  expect Sign("LU", [1, -2]).contacts() == [Point { x: 10, y: 4 }]
}

test "an end that touches a corner saves nothing, unless the corner is a ring's" {
  expect Sign("LC", [1, 0]).contacts().size == 1 and Sign("LC", [1, 0]).tubes.size == 2
  expect Sign("LO", [1, 0]).tubes.size == 1
}

// Counts the points at which an odd number of strokes meet.
fn count_loose_ends(sign: Sign) -> Int {
  ends = ends_of(sign.strokes)
  Set.of(ends.filter(end => ends.count(other => other == end) % 2 == 1)).size
}

// This is the rule that How to play teaches, so if it has to change, so do the captions there.
test "one contact saves a tube just when two ends meet, or one letter has no loose ends" {
  left = Char(capitals[each(0..26)])
  for right in capitals.chars {
    letters = [Sign.level("{left}"), Sign.level("{right}")]
    for rise in -4..=4 {
      sign = Sign("{left}{right}", [-rise / 2, rise - rise / 2])
      if sign.contacts().size != 1 { continue }
      do_ends_meet = count_loose_ends(sign) < letters.sum(count_loose_ends)
      has_ring = letters.any(letter => count_loose_ends(letter) == 0)
      saved = letters.sum(letter => letter.tubes.size) - sign.tubes.size
      expect saved == Int(do_ends_meet or has_ring)
    }
  }
}

test "three contacts at once save three tubes" {
  expect Sign.level("EH").contacts().size == 3 and Sign.level("EH").tubes.size == 2
}

test "a letter stops at the frame, and the others stay put" {
  sign = Sign("JAZZ", [1, 0, -1, 2])
  expect sign.with_letter_at(1, 9).heights == [1, 2, -1, 2]
  expect sign.with_letter_at(3, -3).heights == [1, 0, -1, -2]
}

test "each letter fills its box, so it can only touch its neighbors" {
  glyph = glyph_of(capitals[each(0..26)])
  corners = ends_of(glyph.strokes)
  expect corners.all(corner => 0 <= corner.x <= glyph.width and 0 <= corner.y <= 8)
  for edge in [0, glyph.width] {
    expect corners.any(corner => corner.x == edge)
    expect corners.all(corner => corner.x != edge or corner.y % notch == 0)
  }
}

// The route only knows of strokes that share an end. If two crossed or overlapped anywhere else,
// the picture would show a contact that the count had missed.
test "strokes only ever touch at an end of both" {
  set_time_limit(120s)
  first = each(0..26)
  for second in 0..26 {
    for (left, right) in [
      (2, -2), (2, -1), (2, 0), (2, 1), (2, 2), (1, 2), (0, 2), (-1, 2), (-2, 2),
    ] {
      strokes = Sign("{Char(capitals[first])}{Char(capitals[second])}", [left, right]).strokes
      for i, stroke in strokes {
        expect stroke.a != stroke.b
        expect not strokes[..i].any(other => clash(stroke, other))
      }
    }
  }
}

expect clash(stroke_of(0, 0, 2, 2), stroke_of(0, 2, 2, 0))
expect clash(stroke_of(0, 0, 2, 0), stroke_of(1, 0, 1, 3))
expect clash(stroke_of(0, 0, 2, 0), stroke_of(2, 0, 0, 0))
expect not clash(stroke_of(0, 0, 2, 0), stroke_of(2, 0, 4, 0))

fn stroke_of(x1: Int, y1: Int, x2: Int, y2: Int) -> Stroke {
  Stroke { a: Point { x: x1, y: y1 }, b: Point { x: x2, y: y2 } }
}

fn clash(one: Stroke, other: Stroke) -> Bool {
  is_same = one == other or one == Stroke { a: other.b, b: other.a }
  do_cross = straddles(one, other) and straddles(other, one)
  is_same or do_cross or ends_inside(one, other) or ends_inside(other, one)
}

fn straddles(one: Stroke, other: Stroke) -> Bool { side(other, one.a) * side(other, one.b) < 0 }

fn ends_inside(one: Stroke, other: Stroke) -> Bool {
  [one.a, one.b].any(end => {
    along = (end.x - other.a.x) * (end.x - other.b.x) + (end.y - other.a.y) * (end.y - other.b.y)
    side(other, end) == 0 and along < 0
  })
}

fn side(line: Stroke, point: Point) -> Int {
  (line.b.x - line.a.x) * (point.y - line.a.y) - (line.b.y - line.a.y) * (point.x - line.a.x)
}
