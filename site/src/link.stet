// How a sign is written in a link, and read back.
import ./alphabet { Word }
import ./night { Night, NightNumber }
import ./notation { Route, route_of, sent_along }
import ./sign { Height, Sign }
import ./strokes { Point }

// What an address says of a sign. Anyone may have written it, and a part that's missing is empty.
pub data Link { word: Text, hang: Text, route: Text }

pub fn link_for(sign: Sign) -> Link {
  Link { word: sign.word, hang: write_heights(sign.heights), route: write_route(sign) }
}

// No part of a link from `link_for` needs escaping.
pub fn Link.query(self, night: NightNumber) -> Text {
  "?night={night}&word={@word}&hang={@hang}&route={@route}"
}

// The link's sign, or none if the night can't show it.
pub fn Link.sign(self, night: Night) -> Sign? {
  claim if result is some(sign) { night.accepts(sign) and not sign.is_by_hand }

  word = try Word.of(@word)
  heights = try read_heights(@hang)
  if heights.size != word.size { return none }
  sign = sent_along(Sign(word, heights), read_route(@route))
  if night.accepts(sign) { sign } else { none }
}

fn write_heights(heights: [Height]) -> Text { heights.map(height => "{height}").join(",") }

fn read_heights(text: Str) -> List<Height>? {
  var heights = List<Height>()
  for part in text.split(',') { heights.push(try Height.of(try part.to_int())) }
  heights
}

// As in "0,6.2,8_10,4.13,0", which has two tubes of two corners each.
fn write_route(sign: Sign) -> Text {
  route_of(sign.tubes).map(tube => tube.map(it => "{it.x},{it.y}").join(".")).join("_")
}

fn read_route(text: Str) -> Route? {
  var route = List<List<Point>>()
  for tube in text.split('_') {
    var corners = List<Point>()
    for corner in tube.split('.') {
      (x, y) = corner.cut(',')
      corners.push(Point { x: try x.to_int(), y: try y?.to_int() })
    }

    route.push(corners)
  }

  route
}
