// Puts bending into words, so that it can be followed without seeing the sign.
import ./alphabet { glyph_of, notch }
import ./bending { Bending, Move }
import ./coach { Cue }
import ./runs { Run }
import ./sign { Sign, left_edge }
import ./strokes { Point }

// What has just happened.
pub type News = begun | made(Move) | undone(Run) | started_over | hinted(Cue)

const ordinals = ["first", "second", "third", "fourth", "fifth", "sixth", "seventh"]

// Such as "the second Z’s lower right end". Where two letters meet, it's named for the later.
fn name_joint(sign: Sign, joint: Point) -> Text {
  var index = sign.word.size - 1
  while not glyph_of(sign.word[index]).corners.has(within(sign, index, joint)) { index -= 1 }
  letter = sign.word[index]
  which = if sign.word.bytes.count(it => it == letter) == 1 {
    ""
  } else {
    "{ordinals[sign.word.bytes[..index].count(it => it == letter)]} "
  }

  Point { x: across, y: down } = within(sign, index, joint)
  column = by_sign(2 * across - glyph_of(letter).width, "left", "center", "right")
  strokes = sign.strokes.count(stroke => stroke.a == joint or stroke.b == joint)
  "the {which}{Char(letter)}’s {name_row(down)} {column} {name_kind(strokes, across)}"
}

// The point, as measured from the top left corner of a letter.
fn within(sign: Sign, index: Size, point: Point) -> Point {
  point.moved(Point { x: -left_edge(sign.word, index), y: sign.heights[index] * notch })
}

table name_row(down: Int) -> Str {
  0     => "top"
  1..=3 => "upper"
  4     => "middle"
  5..=7 => "lower"
  else  => "bottom"
}

table name_kind(strokes: Int, across: Int) -> Str {
  1 | _ => "end"
  2 | _ => "corner"
  _ | 0 => "contact"
  3 | _ => "fork"
  _ | _ => "crossing"
}

fn by_sign(number: Int, below: Str, zero: Str, above: Str) -> Text {
  if number < 0 { below } else if number == 0 { zero } else { above }
}

// Such as "up and right, 2 strokes, to the A’s middle right crossing".
fn name_way(sign: Sign, way: Run) -> Text {
  (from, to) = (way.start(), way.steps[0].to())
  heading = [by_sign(to.y - from.y, "up", "", "down"), by_sign(to.x - from.x, "left", "", "right")]
  goal = if way.is_ring() { "round the loop" } else { "to {name_joint(sign, way.end())}" }
  length = way.steps.size.with_noun("stroke", "strokes")
  "{heading.filter(it => it != "").join(" and ")}, {length}, {goal}"
}

pub fn name_move(sign: Sign, move: Move) -> Text {
  match move {
    :start(joint) => "Start at {name_joint(sign, joint)}"
    :lay(way) => "Go {name_way(sign, way)}"
  }
}

pub fn count_runs(count: Int) -> Text { count.with_noun("run", "runs") }

pub fn name_tube(bending: Bending) -> Text {
  "Tube {bending.tube_number()} of {bending.sign.tubes.size}"
}

// What the picture and the tally show, for a screen reader.
pub fn recount(bending: Bending, news: News) -> Text {
  sign = bending.sign
  tip = bending.tip().map(joint => " The tip is at {name_joint(sign, joint)}.") else ""
  ending = if tip.is_empty() { " Tube {bending.tubes.size} ends." } else { "" }
  step = match news {
    :begun => "Bending {sign.word}.{tip}"
    :made(:start(joint)) => "Started at {name_joint(sign, joint)}."
    :made(:lay(way)) => "Laid {name_way(sign, way)}.{ending}"
    :undone(way) => "Took back the run from {name_joint(sign, way.start())}."
    :started_over => "Took back everything."
    :hinted(_) => return "Hint:"
  }

  "{step} {name_tube(bending)}, {count_runs(bending.bare.size)} bare."
}

// What to do next. Unless a hint was asked for, this knows nothing of dead ends that lie ahead.
pub fn prompt(bending: Bending, news: News) -> Text {
  match news {
    :hinted(:make(move)) => "{name_move(bending.sign, move)}."
    :hinted(:take_back(count)) => "There’s no finishing from here. Take back {count_runs(count)}."
    else => if bending.is_out_of_tubes() {
      "You’re out of tubes, with {count_runs(bending.bare.size)} bare. Undo, or start over."
    } else if bending.start is not none {
      "Follow an arrow, or pick another start."
    } else if bending.tip() is not none {
      "Follow an arrow from the tip."
    } else {
      "Pick a ringed joint to start tube {bending.tube_number()}."
    }
  }
}
