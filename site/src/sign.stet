// A sign is a word whose letters each hang at some height, and the tubes that it takes.
import ./alphabet { Word, glyph_of, notch }
import ./route { covers, is_fewest, trace }
import ./strokes { Point, Stroke }
import ./tube { Tube }

// The frame lets a letter go this many notches above or below the line.
pub const reach = 2

pub type Height = Int where -reach <= it <= reach

pub type Sign {
  pub readonly word: Word,
  pub readonly heights: List<Height>,
  pub readonly strokes: List<Stroke>,
  pub readonly tubes: List<Tube>,
  // Whether the tubes are the player's, and not the bender's or a friend's.
  pub readonly is_by_hand: Bool = false,
}
  claim @heights.size == @word.size
  claim @strokes == set_letters(@word, @heights)
  // The tubes cover every stroke exactly once, and no fewer could.
  claim covers(@tubes, @strokes)
  claim is_fewest(@tubes, @strokes)

pub fn Sign.new(word: Word, heights: [Height]) -> Sign {
  require heights.size == word.size
  claim result.word == word and result.heights == heights
  claim not result.is_by_hand

  strokes = set_letters(word, heights)
  Sign { word, heights, strokes, tubes: trace(strokes) }
}

pub fn Sign.level(word: Word) -> Sign {
  claim result.word == word
  claim every height in result.heights { height == 0 }

  Sign(word, List.filled(word.size, Height(0)))
}

// The same sign, with tubes that were laid by hand.
pub fn Sign.bent(self, tubes: [Tube]) -> Sign {
  proved require covers(tubes, @strokes) and tubes.size <= @tubes.size

  Sign { ..self, tubes, is_by_hand: true }
}

// The same tubes, for someone who didn't lay them.
pub fn Sign.passed_on(self) -> Sign { Sign { ..self, is_by_hand: false } }

pub fn Sign.is_level(self) -> Bool { @heights.all(height => height == 0) }

// Returns the sign with one letter moved as near to this height as the frame allows.
pub fn Sign.with_letter_at(self, index: Size, height: Int) -> Sign {
  require index < @word.size
  claim result.word == @word
  claim result.heights == @heights.with_item_at(index, height.clamp(-reach, reach))

  var heights = copy @heights
  heights[index] = height.clamp(-reach, reach)
  Sign(@word, heights)
}

// The points at which a letter touches the next one.
pub fn Sign.contacts(self) -> List<Point> {
  var contacts = List<Point>()
  for index in 1..@word.size {
    before = Set.of(ends_of(set_letter(@word, index - 1, @heights[index - 1])))
    for point in Set.of(ends_of(set_letter(@word, index, @heights[index]))) {
      if before.has(point) { contacts.push(point) }
    }
  }

  contacts
}

// Where a letter's box begins. One past the last letter, that's the width of the word.
pub fn left_edge(word: Word, index: Size) -> Int {
  word.bytes[..index].sum(letter => glyph_of(letter).width)
}

fn set_letters(word: Word, heights: [Height]) -> List<Stroke> {
  var strokes = List<Stroke>()
  for index, height in heights { strokes.append(set_letter(word, index, height)) }
  strokes
}

fn set_letter(word: Word, index: Size, height: Height) -> List<Stroke> {
  corner = Point { x: left_edge(word, index), y: -height * notch }
  glyph_of(word[index]).strokes.map(stroke => stroke.moved(corner))
}

fn ends_of(strokes: [Stroke]) -> List<Point> { strokes.flat_map(stroke => [stroke.a, stroke.b]) }
