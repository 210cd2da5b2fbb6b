import ./sign { Sign }
import ./solo { phrases_for }

fn pitches_in_glass(sign: Sign) -> List<Int> {
  phrases = phrases_for(sign)
  notes = melody_for(phrases).filter(note => phrases[0].enters <= note.starts < phrases[0].ends)
  notes.map(note => note.pitch)
}

test "a V falls and rises again, and sounds higher when it hangs higher" {
  high = pitches_in_glass(Sign("V", [2]))
  bottom = high.min() else panic("no notes")
  expect high[0] > bottom and high[high.size - 1] > bottom
  expect bottom >= 60 and pitches_in_glass(Sign("V", [-2])).all(pitch => pitch <= 60)
}

test "the notes never overlap, and the tune ends at home" {
  notes = melody_for(phrases_for(Sign("BLUES", [0, 1, -2, 0, -1])))
  for i in 1..notes.size {
    expect notes[i - 1].starts + notes[i - 1].length < notes[i].starts + 1e-6
  }

  expect notes.all(note => note.length > 0.0) and notes.last()?.pitch == 60
}
