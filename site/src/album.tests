fn jazz(night: NightNumber, heights: [Height]) -> Entry {
  Entry { night, word: "JAZZ", heights, is_lit: true }
}

const with_three: Entry = jazz(1, [0, 2, 1, 1])
const with_two: Entry = jazz(1, [0, 2, 1, -1])

test "a word keeps its best sign, whichever came first" {
  var album = Album {}
  for entry in each([with_three, with_two], [with_two, with_three]) { album.keep(entry) }
  expect album.entries == [with_two]
}

test "the same word on another night is another sign" {
  var album = Album { entries: [with_two] }
  album.keep(jazz(13, [0, 2, 1, 1]))
  expect album.find(1, "JAZZ") == with_two and album.find(13, "JAZZ") == jazz(13, [0, 2, 1, 1])
  expect album.find(2, "JAZZ") is none
}

test "of two signs that take as many tubes, the later is kept, and becomes the newest" {
  elsewhere = jazz(13, [0, 2, 1, 1])
  lower = jazz(1, [-1, 1, 0, 0])
  var album = Album { entries: [with_three, elsewhere] }
  expect album.latest_night() == 13
  album.keep(lower)
  expect album.entries == [elsewhere, lower] and album.latest_night() == 1
}
