import ./drawn { Dot, corners_of, fewest_by_euler, strokes_in, strokes_of }
import ./samples { Letter, sign_of }
import ./sign { Height, Sign }
import ./subjects { subjects }

// The L's corners are at 0,0 10,0 10,64 45,64 and 50,48. Each bend begins 3.5 before its corner.
test "a tube is one line, with a bend at each corner" {
  expect tube_path(Sign.level("L").tubes[0])
    == "M0.0,0.0 L6.5,0.0 Q10.0,0.0 10.0,3.5 L10.0,60.5 Q10.0,64.0 13.5,64.0 L41.5,64.0 Q45.0,64.0 46.0,60.7 L50.0,48.0"
}

test "every tube of every letter is drawn unbroken, through its own corners" {
  letter = "ABCDEFGHIJKLMNOPQRSTUVWXYZ"[each(0..26)]
  for tube in Sign("{Char(letter)}", [1]).tubes {
    expect corners_of(tube_path(tube))
      == tube.corners().map(it => Dot { x: F64(5 * it.x), y: F64(8 * it.y) })
  }
}

test "any sign's paths cover each stroke once, and are as many as Euler's rule gives" (
  letters: [(Letter, Height); 7],
) {
  sign = sign_of(letters)
  lines = sign.tubes.map(tube => corners_of(tube_path(tube)) else panic("a broken tube"))
  expect strokes_in(lines) == strokes_of(sign.word, sign.heights)
  expect lines.size == fewest_by_euler(strokes_in(lines))
}

test "a bare letter has a line for each stroke" {
  expect strokes_path(Sign.level("Y").strokes)
    == "M0.0,0.0 L25.0,32.0 M25.0,32.0 L50.0,0.0 M25.0,32.0 L25.0,64.0"
}

// The board that street.stet draws runs from 36,18 to 764,354.
test "every listed word stays on the board, with its letters as high or as low as they go" {
  for word in subjects.flat_map(subject => subject.words) {
    for height in [Height(-2), 2] {
      for tube in Sign(word, List.filled(word.size, height)).tubes {
        spots = tube.corners().map(corner => place(word).in_scene(spot_of(corner)))
        expect spots.all(spot => 36.0 < spot.x < 764.0 and 18.0 < spot.y < 354.0)
      }
    }
  }
}
