// Where things go in the picture. A sign is drawn in units of its own, and then scaled to the
// board.
import ./alphabet { Word, letter_height, notch }
import ./sign { left_edge, reach }
import ./strokes { Point, Stroke }
import ./tube { Tube }

pub data Spot { x: F64, y: F64 }

// The letters' grid is taller than it's wide.
const grid_width = 5.0
const grid_height = 8.0

const bend_size = 3.5

pub const notch_height = F64(notch) * grid_height

// The top of a letter that's as high as it goes, and the room from there to the lowest foot.
pub const frame_top = -F64(reach) * notch_height
pub const frame_height = F64(letter_height + 2 * reach * notch) * grid_height

pub const scene_width = 800.0
pub const scene_height = 520.0

// Where the breath leaves the saxophone.
pub const bell = Spot { x: 144.0, y: 419.0 }

// The part of the scene that letters can be in.
const board_middle = Spot { x: 400.0, y: 186.0 }
const board_width = 670.0
pub const board_height = 264.0
pub const board_bottom = board_middle.y + board_height / 2.0

pub fn spot_of(point: Point) -> Spot {
  Spot { x: F64(point.x) * grid_width, y: F64(point.y) * grid_height }
}

pub fn letter_left(word: Word, index: Size) -> F64 { F64(left_edge(word, index)) * grid_width }

pub fn word_width(word: Word) -> F64 { letter_left(word, word.size) }

pub fn Spot.distance_to(self, other: Spot) -> F64 { (other.x - @x).hypot(other.y - @y) }

// The spot that's this share of the way to another.
pub fn Spot.toward(self, other: Spot, share: F64) -> Spot {
  Spot { x: @x + (other.x - @x) * share, y: @y + (other.y - @y) * share }
}

pub fn Spot.text(self) -> Text { "{@x.to_fixed(1)},{@y.to_fixed(1)}" }

// How a word's own units map to the scene's.
pub data Placement { origin: Spot, scale: F64 }

pub fn place(word: Word) -> Placement {
  scale = min(board_width / word_width(word), board_height / frame_height)
  x = board_middle.x - word_width(word) / 2.0 * scale
  y = board_middle.y - (frame_top + frame_height / 2.0) * scale
  Placement { origin: Spot { x, y }, scale }
}

pub fn Placement.in_scene(self, spot: Spot) -> Spot {
  Spot { x: @origin.x + spot.x * @scale, y: @origin.y + spot.y * @scale }
}

pub fn Placement.transform(self) -> Text { "translate({@origin.text()}) scale({@scale})" }

pub fn view_box(word: Word, margin: F64) -> Text {
  "{-margin} {frame_top - margin} {word_width(word) + 2.0 * margin} {frame_height + 2.0 * margin}"
}

pub fn strokes_path(strokes: [Stroke]) -> Text {
  strokes.map(stroke => "M{spot_of(stroke.a).text()} L{spot_of(stroke.b).text()}").join(" ")
}

// The corners are rounded as glass would be, which also shows how a tube turns where several meet.
pub fn tube_path(tube: Tube) -> Text {
  corners = tube.corners().map(spot_of)
  var path = "M{corners[0].text()}"
  for i in 1..corners.size - 1 {
    corner = corners[i]
    into = edge_of_bend(corner, corners[i - 1])
    out_of = edge_of_bend(corner, corners[i + 1])
    path.add(" L{into.text()} Q{corner.text()} {out_of.text()}")
  }

  "{path} L{spot_of(tube.end()).text()}"
}

fn edge_of_bend(corner: Spot, neighbor: Spot) -> Spot {
  corner.toward(neighbor, min(bend_size / corner.distance_to(neighbor), 0.5))
}
