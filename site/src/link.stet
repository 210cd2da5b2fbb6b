// How a sign is written in a link, and read back.
import ./alphabet { Word }
import ./night { Night, NightNumber }
import ./notation { Route, route_of, sent_along }
import ./sign { Height, Sign }
import ./strokes { Point }

part proofs/reading_back

// What an address says of a sign. Anyone may have written it, and a part that's missing is empty.
pub data Link { word: Text, hang: Text, route: Text }

pub fn link_for(sign: Sign) -> Link {
  Link {
    word: sign.word,
    hang: write_heights(sign.heights),
    route: write_route(route_of(sign.tubes)),
  }
}

// No part of a link from `link_for` needs escaping.
pub fn Link.query(self, night: NightNumber) -> Text {
  "?night={night}&word={@word}&hang={@hang}&route={@route}"
}

// The link's sign, or none if the night can't show it.
pub fn Link.sign(self, night: Night) -> Sign? {
  claim if result is some(sign) { night.accepts(sign) and not sign.is_by_hand }

  // Its tubes are the very ones in the link, or else the bender's.
  claim if result is some(sign) {
    read_route(@route) == route_of(sign.tubes) or sign.tubes == Sign(sign.word, sign.heights).tubes
  }

  word = try Word.of(@word)
  heights = try read_heights(@hang)
  if heights.size != word.size { return none }
  sign = sent_along(Sign(word, heights), read_route(@route))
  if night.accepts(sign) { sign } else { none }
}

// A shared sign's link is never refused, and never opens another word or other heights.
pub proof fn opens_as_shared(night: Night, sign: Sign) {
  claim if night.accepts(sign) and link_for(sign).sign(night) returns opened {
    opened is some(it) and it.word == sign.word and it.heights == sign.heights
  }

  // It has the route that was shared, unless that's taken not to fit. link.tests finds that it
  // always does.
  claim if link_for(sign).sign(night) returns opened {
    if opened is some(it) {
      route_of(it.tubes) == route_of(sign.tubes) or it.tubes == Sign(it.word, it.heights).tubes
    }
  }

  heights_read_back(sign.heights)
  if sign.tubes.size > 0 { route_reads_back(route_of(sign.tubes)) }
}

fn write_heights(heights: [Height]) -> Text { heights.map(height => "{height}").join(",") }

fn read_heights(text: Str) -> List<Height>? {
  read_list(text, ',', part => Height.of(try part.to_int()))
}

// As in "0,6.2,8_10,4.13,0", which has two tubes of two corners each.
fn write_route(route: Route) -> Text { route.map(write_tube).join("_") }
fn write_tube(corners: [Point]) -> Text { corners.map(write_corner).join(".") }
fn write_corner(corner: Point) -> Text { "{corner.x},{corner.y}" }

fn read_route(text: Str) -> Route? { read_list(text, '_', read_tube) }
fn read_tube(text: Str) -> List<Point>? { read_list(text, '.', read_corner) }

fn read_corner(text: Str) -> Point? {
  (x, y) = text.cut(',')
  Point { x: try x.to_int(), y: try y?.to_int() }
}

// Returns none unless every part can be read.
fn read_list<T: Owned>(text: Str, separator: u8, read_part: fn(Str) -> T?) -> List<T>? {
  parts = text.split(separator).list()
  items = parts.filter_map(part => read_part(part))
  if items.size == parts.size { items } else { none }
}
