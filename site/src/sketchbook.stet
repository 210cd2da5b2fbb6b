// The signs that someone is still working on, which are kept between visits.
import json { Json }
import ./alphabet { Word }
import ./night { NightNumber }
import ./notation { Route }
import ./salvage { sound_entries }
import ./sign { Height, Sign }

// Only a sketch of some bending has a route.
pub data Sketch { night: NightNumber, word: Word, heights: List<Height>, route: Route? = none }
  where heights.size == word.size

Sketch is Json

pub fn Sketch.sign(self) -> Sign { Sign(@word, @heights) }

pub data Sketchbook { entries: List<Sketch> = [] }

Sketchbook is Json

pub fn read_sketchbook(text: Str) -> Sketchbook? {
  json.decode_saved<Sketchbook>(text) catch _ {
    Sketchbook { entries: try sound_entries(text, json.try_decode<Sketch>) }
  }
}

pub fn Sketchbook.find(self, night: NightNumber, word: Str) -> Sketch? {
  claim result == @entries.filter(sketch => sketch.night == night and sketch.word == word).last()

  @entries.last_where(sketch => sketch.night == night and sketch.word == word)
}

pub fn Sketchbook.keep(edit self, sketch: Sketch) {
  claim @find(sketch.night, sketch.word) == sketch

  // Work on one word never costs the work on another, or on the same word for another night.
  claim every other in old @entries {
    if other.night != sketch.night or other.word != sketch.word { @entries.has(other) }
  }

  @discard(sketch.night, sketch.word)
  @entries.push(sketch)
}

pub fn Sketchbook.discard(edit self, night: NightNumber, word: Str) {
  claim @entries == (old @entries).filter(other => other.night != night or other.word != word)

  @entries.retain(sketch => not (sketch.night == night and sketch.word == word))
}

// Ends the work that this sign finishes. Another tab may have hung the word some other way since.
pub fn Sketchbook.finish(edit self, night: NightNumber, word: Str, heights: [Height]) {
  // A sketch stays just if it's for another night, of another word or at other heights.
  claim every other: Sketch {
    @entries.has(other)
      == ((old @entries).has(other)
        and (other.night != night or other.word != word or other.heights != heights))
  }

  @entries.retain(it => not (it.night == night and it.word == word and it.heights == heights))
}
