// The tune is read off the sign: the higher the breath is in the glass, the higher the note.
import ./picture { board_bottom, board_height }
import ./solo { Phrase }

// Times are in seconds, and the pitch is a MIDI note.
pub data Note { starts: F64, length: F64, pitch: Int }

// Two octaves of the blues scale, from the C below middle C.
const scale = [48, 51, 53, 54, 55, 58, 60, 63, 65, 66, 67, 70, 72]
const home = 60

// Eighth notes swing, so the first of each pair is the longer.
const eighths = [0.21, 0.12]

const last_note_length = 1.4

pub fn melody_for(phrases: [Phrase]) -> List<Note> {
  var notes = phrases.flat_map(phrase => notes_for(phrase))
  if phrases.last() is some(last) {
    notes.push(Note { starts: last.ends, length: last_note_length, pitch: home })
  }

  notes
}

// A note is held for as long as the breath stays at its height.
fn notes_for(phrase: Phrase) -> List<Note> {
  var notes = List<Note>(), starts = phrase.starts, beat = 0
  while starts < phrase.ends {
    length = min(eighths[beat % 2], phrase.ends - starts)
    pitch = pitch_at(phrase.head(starts).y)
    if notes.last()?.pitch == pitch {
      notes[notes.size - 1].length += length
    } else {
      notes.push(Note { starts, length, pitch })
    }

    starts += eighths[beat % 2]
    beat += 1
  }

  notes
}

fn pitch_at(y: F64) -> Int {
  degree = (board_bottom - y) / board_height * F64(scale.size - 1)
  scale[degree.round().to_int_clamped(0, scale.size - 1)]
}
