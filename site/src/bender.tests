import ./samples { Letter, sign_of }
import ./subjects { subjects }

fn every_arrangement(size: Int) -> List<List<Height>> {
  if size == 0 { return [[]] }
  var all = List<List<Height>>()
  for shorter in every_arrangement(size - 1) {
    for height in -2..=2 { all.push(shorter + [height]) }
  }

  all
}

// The tubes that `to` takes, and the nudges that it is from `from`.
fn effort(from: Sign, to: Sign) -> (Int, Int) {
  var nudges = 0
  for i, height in from.heights { nudges += (height - to.heights[i]).abs() }
  (to.tubes.size, nudges)
}

fn is_truly_best(sign: Sign) -> Bool {
  efforts = every_arrangement(sign.word.size).map(heights => effort(sign, Sign(sign.word, heights)))
  effort(sign, best_near(sign)) == efforts.min()
}

expect best_near(Sign.level("JAZZ")).tubes.size == 2
expect best_near(Sign.level("OWL")).tubes.size == 1
expect best_near(Sign.level("H")).tubes.size == 3

test "the best sign is the one that tracing every arrangement finds" (
  first: (Letter, Height),
  second: (Letter, Height),
  third: (Letter, Height),
) {
  set_time_limit(120s)
  expect is_truly_best(sign_of([first, second, third]))
}

test "that holds where the frame gets in the way, and where letters close into rings" {
  set_time_limit(120s)
  expect is_truly_best(Sign.level(each("SKUNK", "LULU", "CPOO", "OCXP", "MOON", "BLUES")))
}

test "following the hints leads to the best sign" (letters: [(Letter, Height); 6]) {
  var sign = sign_of(letters)
  (fewest, nudges) = effort(sign, best_near(sign))
  for _ in 0..nudges {
    hint = hint_for(sign) else break
    sign = sign.with_letter_at(hint.index, hint.height)
  }

  expect hint_for(sign) is none and sign.tubes.size == fewest
}

// That a level start gives the true best is the next test. A player asks for hints from anywhere.
test "a listed word's best doesn't depend on where its letters start" (
  subject: u8,
  heights: [Height; 7],
) {
  set_time_limit(120s)
  for word in subjects[Int(subject) % subjects.size].words {
    expect best_near(Sign(word, heights[..word.size])).tubes.size
      == best_near(Sign.level(word)).tubes.size
  }
}

// The page tells people that a word can't take fewer, so this traces every arrangement.
test "the bender knows the true best of every listed word" {
  set_time_limit(240s)
  for word in subjects[each(0..subjects.size)].words { expect is_truly_best(Sign.level(word)) }
}
