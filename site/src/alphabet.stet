// The angular capitals.
//
// Each is drawn in a box that it touches on both sides, but only at single points, and only a whole
// number of notches down. So two neighbors can meet, and can never cross or overlap. That's what
// the serifs are for: they hold a letter's stems away from the edge.
import ./strokes { Point, Stroke, through }

pub const letter_height = 8

// How far a letter moves when it's nudged once.
pub const notch = 2

pub type Word = Text where 1 <= it.size <= 7 and it.bytes.all(letter => letter is 'A'..='Z')

// `corners` has the number of strokes that meet at each point.
pub data Glyph { width: Int, strokes: List<Stroke>, corners: Map<Point, Int> }

// Each lists the corners that the pen passes, as x,y, and the pen is lifted at a semicolon. A point
// where two lines meet has to be a corner of both.
const drawings: List<Text> = [
  "0,8 3,4 6,0 9,4 12,8; 0,4 3,4 9,4 12,4",                            // A
  "0,4 2,4 7,4 10,2 7,0 2,0 2,4 2,8 7,8 10,6 7,4",                     // B
  "11,2 8,0 3,0 0,4 3,8 8,8 11,6",                                     // C
  "0,0 2,0 8,0 11,4 8,8 2,8 2,0",                                      // D
  "10,0 2,0 2,4 2,8 10,8; 0,4 2,4 10,4",                               // E
  "0,8 2,8 2,4 2,0 10,0; 0,4 2,4 10,4",                                // F
  "11,2 8,0 3,0 0,4 3,8 8,8 11,4 6,4",                                 // G
  "0,0 2,0 2,4 2,8 0,8; 12,0 10,0 10,4 10,8 12,8; 0,4 2,4 10,4 12,4",  // H
  "0,0 3,0 6,0; 3,0 3,8; 0,8 3,8 6,8",                                 // I
  "0,6 2,8 6,8 8,6 8,0 10,0",                                          // J
  "0,0 2,0 2,4 2,8 0,8; 10,0 2,4 10,8",                                // K
  "0,0 2,0 2,8 9,8 10,6",                                              // L
  "0,8 2,8 2,0 7,6 12,0 12,8 14,8",                                    // M
  "0,8 2,8 2,0 10,8 10,0 12,0",                                        // N
  "0,4 3,0 8,0 11,4 8,8 3,8 0,4",                                      // O
  "0,8 2,8 2,4 2,0 7,0 10,2 7,4 2,4 0,4",                              // P
  "8,8 3,8 0,4 3,0 8,0 11,4 8,8; 5,5 8,8 11,8",                        // Q
  "0,8 2,8 2,4 2,0 7,0 10,2 7,4 2,4 10,8",                             // R
  "10,2 7,0 3,0 0,2 3,4 7,4 10,6 7,8 3,8 0,6",                         // S
  "0,2 1,0 5,0 9,0 10,2; 5,0 5,8",                                     // T
  "0,0 2,0 2,6 4,8 8,8 10,6 10,0 12,0",                                // U
  "0,0 1,0 6,8 11,0 12,0",                                             // V
  "0,0 1,0 4,8 8,2 12,8 15,0 16,0",                                    // W
  "0,0 5,4 10,8; 0,8 5,4 10,0",                                        // X
  "0,0 5,4 10,0; 5,4 5,8",                                             // Y
  "0,2 1,0 10,0 0,8 9,8 10,6",                                         // Z
]

const glyphs: List<Glyph> = drawings.map(drawing => read_glyph(drawing))

pub fn glyph_of(letter: u8) -> read Glyph { glyphs[letter - 'A'] }

fn read_glyph(drawing: Str) -> Glyph {
  lines = drawing.split(';').list().map(line => line.words().list().map(read_point))
  strokes = lines.flat_map(line => through(line))
  var corners = Map<Point, Int>(), width = 0
  for stroke in strokes {
    for corner in [stroke.a, stroke.b] {
      corners.get_or_insert(corner, 0) += 1
      width = max(width, corner.x)
    }
  }

  Glyph { width, strokes, corners }
}

fn read_point(text: Str) -> Point {
  (x, y) = text.cut(',')
  Point { x: x.to_int() else panic("bad x"), y: y?.to_int() else panic("bad y") }
}
