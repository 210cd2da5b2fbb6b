import ./samples { bend, jazz, jazz_moves, positions }
import ./subjects { subjects }

fn names(bending: Bending) -> List<Text> { bending.moves().map(it => name_move(bending.sign, it)) }

test "a joint is named by its letter and its place, and a way by where it goes" {
  expect names(Bending(jazz)) == [
    "Start at the J’s lower left end",
    "Start at the A’s bottom left end",
    "Start at the A’s middle left crossing",
    "Start at the A’s middle right crossing",
    "Start at the A’s bottom right end",
    "Start at the second Z’s lower right end",
  ]
  expect names(bend(jazz, jazz_moves[..2])) == [
    "Go down and right, 1 stroke, to the A’s bottom right end",
    "Go up and left, 2 strokes, to the A’s middle left crossing",
    "Go left, 1 stroke, to the A’s middle left crossing",
  ]
}

test "no two moves that are on offer have the same name" {
  for bending in positions(each(0..subjects.size)) {
    all = names(bending)
    expect all.filter(name => all.count(other => other == name) > 1) == []
  }
}
