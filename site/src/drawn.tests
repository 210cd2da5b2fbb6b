// Reads glass back from the page's SVG. It shares no code with picture.stet, which writes it.
import test_tabs { BrowserTab, css }
import ./alphabet { Word }
import ./sign { Height, Sign }

// A point in a sign's own units, of which a step of the letters' grid is 5 across and 8 down.
pub data Dot { x: F64, y: F64 }

pub fn dot(text: Str) -> Dot {
  (x, y) = text.cut(',')
  Dot {
    x: x.to_float() else panic("bad x in {text}"),
    y: y?.to_float() else panic("bad y in {text}"),
  }
}

pub fn dots(line: Str) -> List<Dot> { line.words().list().map(dot) }

pub fn center_of(tab: BrowserTab, circle: Str) -> Dot {
  dot(["cx", "cy"].map(name => tab.attribute(css(circle), name) else "").join(","))
}

// Returns the corners of a path that's one unbroken line, which runs straight from each corner to
// the next and is only rounded close to them. Returns none for any other path.
pub fn corners_of(path: Str) -> List<Dot>? {
  parts = path.words().list()
  if parts.size % 3 != 2 { return none }
  var corners: List<Dot> = [dot(try parts[0].strip_prefix("M"))]
  var pen = corners[0]
  for piece in parts[1..].chunks(3) {
    straight_to = dot(try piece[0].strip_prefix("L"))
    corner = if piece.size == 3 { dot(try piece[1].strip_prefix("Q")) } else { straight_to }
    previous = corners[corners.size - 1]
    if not (sets_out(previous, pen, corner) and sets_out(corner, straight_to, previous)) {
      return none
    }

    corners.push(corner)
    if piece.size == 3 { pen = dot(piece[2]) }
  }

  corners
}

// Whether `near` is a short way along the line from `from` to `to`, and no more than halfway. A
// path has one decimal place, hence the slack.
fn sets_out(from: Dot, near: Dot, to: Dot) -> Bool {
  (dx, dy) = (to.x - from.x, to.y - from.y)
  length = dx.hypot(dy)
  along = ((near.x - from.x) * dx + (near.y - from.y) * dy) / length
  aside = ((near.x - from.x) * dy - (near.y - from.y) * dx) / length
  aside.abs() < 0.1 and 0.0 <= along < min(3.5, length / 2.0) + 0.1
}

expect corners_of("M0,0 L17,0 Q20,0 20,3 L20,40") == dots("0,0 20,0 20,40")
expect corners_of("M0,0 M17,0 Q20,0 20,3 L20,40") is none
expect corners_of("M0,0 L17,0 Q20,0 20,3 L20,40 Z") is none
expect corners_of("M0,0 L10,0 Q20,0 20,3 L20,40") is none
expect corners_of("M0,0 L17,0 Q20,0 17,0 L20,40") is none

fn tube_at(tab: BrowserTab, selector: Str) -> List<Dot> {
  path = tab.attribute(css(selector), "d") else panic("no path at {selector}")
  corners_of(path) else panic("this isn't one unbroken tube: {path}")
}

// The corners of each tube that's drawn on the bench.
pub fn drawn_tubes(tab: BrowserTab) -> List<List<Dot>> {
  List.filled_by(tab.count(css(".stage .route .tube")), index => {
    tube_at(tab, ".stage .route .tube.gas-{index % 10}:nth-of-type({index + 1}) path:first-child")
  })
}

// The same for the tubes that have been laid by hand so far.
pub fn laid_tubes(tab: BrowserTab) -> List<List<Dot>> {
  List.filled_by(tab.count(css(".laid .tube")), index => tube_at(tab, ".laid .gas-{index} path"))
}

// The corners of each tube of the neon sign inside `holder`, which has to be lit from end to end in
// every layer.
pub fn glowing_tubes(tab: BrowserTab, holder: Str) -> List<List<Dot>> {
  tubes = List.filled_by(tab.count(css("{holder} .neon .unlit")), index => {
    tube_at(tab, "{holder} .neon .unlit:nth-of-type({index + 1})")
  })

  for layer in ["haze", "glow", "body", "core"] {
    expect tab.count(css("{holder} .{layer} path")) == tubes.size
    for index, tube in tubes {
      path = "{holder} .{layer} .gas-{index}"
      expect tab.is_visible(css(path)) and tube_at(tab, path) == tube
      expect tab.attribute(css(path), "pathLength") == "1"
      expect tab.attribute(css(path), "stroke-dasharray") == "1.000 2"
    }
  }

  tubes
}

// The same for a sign that's a picture of its own, which mustn't crop it.
pub fn portrait_tubes(tab: BrowserTab, holder: Str) -> List<List<Dot>> {
  box = tab.attribute(css("{holder} .portrait"), "viewBox") else panic("no viewBox")
  [left, top, width, height] =
    box.words().list().filter_map(it => it.to_float()) else panic("bad viewBox")
  tubes = glowing_tubes(tab, holder)
  for tube in tubes {
    expect tube.all(corner => left < corner.x < left + width and top < corner.y < top + height)
  }

  tubes
}

// The strokes of these lines, in an order and a direction that don't depend on how they were drawn.
pub fn strokes_in(lines: [List<Dot>]) -> List<List<Text>> {
  var strokes = List<List<Text>>()
  for line in lines {
    for i in 1..line.size {
      strokes.push(line[i - 1..i + 1].map(end => "{end.x},{end.y}").sorted())
    }
  }

  strokes.sorted()
}

// The strokes that this word has when it hangs at these heights, listed as `strokes_in` lists them.
pub fn strokes_of(word: Word, heights: [Height]) -> List<List<Text>> {
  strokes_in(Sign(word, heights).strokes.map(stroke => {
    [stroke.a, stroke.b].map(end => Dot { x: F64(5 * end.x), y: F64(8 * end.y) })
  }))
}

// Each piece of glass takes a tube for every two points where an odd number of strokes meet, or one
// tube if it has none.
pub fn fewest_by_euler(strokes: [List<Text>]) -> Int {
  var pieces = List<List<Text>>()
  for ends in strokes {
    touched = pieces.filter(piece => ends.any(end => piece.has(end)))
    pieces.retain(piece => not touched.has(piece))
    pieces.push(touched.flat_map(piece => piece) + ends)
  }

  pieces.sum(ends => {
    odd_points = Set.of(ends.filter(end => ends.count(other => other == end) % 2 == 1))
    max(1, odd_points.size / 2)
  })
}

// The breath is drawn in the scene's units, and this gives its front in the sign's.
pub fn head_of_breath(tab: BrowserTab) -> Dot {
  transform = tab.attribute(css(".stage g[transform]:has(> .neon)"), "transform") else ""
  ["translate", moved, "scale", scaled] =
    transform.replace("(", " ").replace(")", " ").words().list() else panic("bad transform")
  (origin, scale) = (dot(moved), scaled.to_float() else panic("bad scale"))
  head = center_of(tab, ".breath .head")
  Dot { x: (head.x - origin.x) / scale, y: (head.y - origin.y) / scale }
}

pub fn distance(from: Dot, to: Dot) -> F64 { (to.x - from.x).hypot(to.y - from.y) }
