// How a sign is written in a link, and read back.
import ./alphabet { Word }
import ./night { Night, NightNumber }
import ./notation { Route, route_of, sent_along }
import ./sign { Height, Sign }
import ./strokes { Point }

// What an address says of a sign. Anyone may have written it, and a part that's missing is empty.
pub data Link { word: Text, hang: Text, route: Text }

pub fn link_for(sign: Sign) -> Link {
  Link { word: sign.word, hang: write_heights(sign.heights), route: write_route(sign) }
}

// No part of a link from `link_for` needs escaping.
pub fn Link.query(self, night: NightNumber) -> Text {
  "?night={night}&word={@word}&hang={@hang}&route={@route}"
}

// The link's sign, or none if the night can't show it.
pub fn Link.sign(self, night: Night) -> Sign? {
  claim if result is some(sign) { night.accepts(sign) and not sign.is_by_hand }

  // Its tubes are the very ones in the link, or else the bender's.
  claim if result is some(sign) {
    read_route(@route) == route_of(sign.tubes) or sign.tubes == Sign(sign.word, sign.heights).tubes
  }

  word = try Word.of(@word)
  heights = try read_heights(@hang)
  if heights.size != word.size { return none }
  sign = sent_along(Sign(word, heights), read_route(@route))
  if night.accepts(sign) { sign } else { none }
}

// A shared sign's link is never refused, and never opens another word or other heights.
pub proof fn opens_as_shared(night: Night, sign: Sign) {
  claim if night.accepts(sign) and link_for(sign).sign(night) returns opened {
    opened is some(it) and it.word == sign.word and it.heights == sign.heights
  }

  heights_read_back(sign.heights)
}

proof fn heights_read_back(heights: [Height]) {
  require heights.size > 0
  claim write_heights(heights).parts(',') == heights.map(height => signed_decimal(height))
  claim read_heights(write_heights(heights)) == heights
}

fn write_heights(heights: [Height]) -> Text { heights.map(height => "{height}").join(",") }

fn read_heights(text: Str) -> List<Height>? {
  parts = text.split(',').list()
  heights = parts.filter_map(part => Height.of(try part.to_int()))
  if heights.size == parts.size { heights } else { none }
}

// As in "0,6.2,8_10,4.13,0", which has two tubes of two corners each.
fn write_route(sign: Sign) -> Text {
  route_of(sign.tubes).map(tube => tube.map(it => "{it.x},{it.y}").join(".")).join("_")
}

fn read_route(text: Str) -> Route? {
  var route = List<List<Point>>()
  for tube in text.split('_') {
    var corners = List<Point>()
    for corner in tube.split('.') {
      (x, y) = corner.cut(',')
      corners.push(Point { x: try x.to_int(), y: try y?.to_int() })
    }

    route.push(corners)
  }

  route
}
