import random
import ./bender { best_near }
import ./bending { Bending }
import ./coach { cue_for }
import ./samples { bend, croon, croon_moves, jazz, jazz_in_three, jazz_in_three_moves, jazz_moves }

const first_night: Night = Night(1)

fn by_hand(sign: Sign, moves: [Text]) -> Sign {
  bend(sign, moves).finished() else panic("unfinished")
}

test "a link has the night, the word, the heights and each tube's corners" {
  expect link_for(by_hand(jazz, jazz_moves)).query(1)
    == "?night=1&word=JAZZ&hang=0,2,1,-1&route="
      + "42,8.41,10.32,10.42,2.33,2.32,4.31,6.22,6.32,-2.23,-2.22,0.19,0.13,0.16,-4.19,0.22,4"
      + "_10,4.13,0.10,0.8,0.8,6.6,8.2,8.0,6"
}

test "a link keeps the way round each loop" {
  sign = by_hand(croon, croon_moves(each(false, true)))
  expect link_for(sign).sign(first_night)?.tubes == sign.tubes
}

// Makes random moves, and takes back any from which the sign can't be finished.
fn bent_at_random(sign: Sign, edit rng: random.Rng) -> Sign {
  var bending = Bending(sign)
  loop {
    if bending.finished() is some(bent) { return bent }
    moves = bending.moves()
    var next = copy bending
    _ = next.make(moves[rng.below(moves.size)])
    if next.bare.is_empty() or cue_for(next) is :make(_) { bending = next }
  }
}

test "each night's signs open from their links, by the bender's route or by any other" {
  set_time_limit(120s)
  night = Night(each(1..=60))
  var rng = random.new(night.number)
  for choice in night.possible() {
    heights = List.filled_by(choice.word.size, _ => Height(rng.below(5) - 2))
    benders = best_near(Sign(choice.word, heights))
    for sign in [benders, bent_at_random(benders, edit rng), bent_at_random(benders, edit rng)] {
      opened = link_for(sign).sign(night) else panic("the link was refused")
      expect opened.word == sign.word and opened.heights == sign.heights
      expect opened.tubes == sign.tubes and not opened.is_by_hand
    }
  }
}

test "a link is refused for its word, its heights or its count" {
  (word, hang) = each(
    ("LOON", "0,-1,-1,-2"),
    ("jazz", "0,2,1,-1"),
    ("", "0,2,1,-1"),
    ("JAZZJAZZ", "0,2,1,-1,0,2,1,-1"),
    ("JAZZ", ""),
    ("JAZZ", "0,2,1"),
    ("JAZZ", "0,2,1,-1,0"),
    ("JAZZ", "0,2,1,-1,"),
    ("JAZZ", "0,2,x,1,-1"),
    ("JAZZ", "0,2,1.0,-1"),
    ("JAZZ", "0,3,1,-1"),
    ("JAZZ", "-1,1,0,-3"),
    ("JAZZ", "0,2,1,99999999999999999999"),
    ("JAZZ", "0,0,0,0"),
  )
  expect Link { ..link_for(jazz), word, hang }.sign(first_night) is none
}

test "a route that's cut short anywhere, or is another sign's, gives way to the bender's" {
  link = link_for(by_hand(jazz, jazz_moves))
  other = link_for(by_hand(jazz_in_three, jazz_in_three_moves))
  cut_short = List.filled_by(link.route.size, size => "{link.route.first_bytes(size)}")
  for route in cut_short + [other.route, "nonsense", "{link.route}_", "{link.route}_{link.route}"] {
    expect Link { ..link, route }.sign(first_night) == jazz
  }
}

test "any other text for a route gives the bender's" (route: Text) {
  expect Link { ..link_for(jazz), route }.sign(first_night) == jazz
}
