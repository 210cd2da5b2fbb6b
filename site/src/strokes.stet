// The straight lines that a sign is drawn with. y grows downward, as it does on the screen.
import json { Json }

pub data Point { x: Int, y: Int }

Point is Json

// Strokes only ever meet at their ends, so a line that another one joins is written as two.
pub data Stroke { a: Point, b: Point }

pub fn Point.moved(self, offset: Point) -> Point { Point { x: @x + offset.x, y: @y + offset.y } }

pub fn Stroke.moved(self, offset: Point) -> Stroke {
  Stroke { a: @a.moved(offset), b: @b.moved(offset) }
}

// Returns the strokes of a line that's drawn through these corners without lifting the pen.
pub fn through(corners: [Point]) -> List<Stroke> {
  var strokes = List<Stroke>()
  for i in 1..corners.size { strokes.push(Stroke { a: corners[i - 1], b: corners[i] }) }
  strokes
}
