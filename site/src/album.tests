import ./samples { jazz_in_three_moves, jazz_moves, tubes_laid_by }
import ./save_helpers { entry_text, save_text }

fn jazz(night: NightNumber, heights: [Height]) -> Entry {
  Entry { night, word: "JAZZ", heights, is_lit: true }
}

const with_three: Entry = jazz(1, [0, 2, 1, 1])
const with_two: Entry = jazz(1, [0, 2, 1, -1])

test "a word keeps its best sign, whichever came first" {
  var album = Album {}
  for entry in each([with_three, with_two], [with_two, with_three]) { album.keep(entry) }
  expect album.entries == [with_two]
}

test "the same word on another night is another sign" {
  var album = Album { entries: [with_two] }
  album.keep(jazz(13, [0, 2, 1, 1]))
  expect album.find(1, "JAZZ") == with_two and album.find(13, "JAZZ") == jazz(13, [0, 2, 1, 1])
  expect album.find(2, "JAZZ") is none
}

test "of two signs that take as many tubes, the later is kept, and becomes the newest" {
  elsewhere = jazz(13, [0, 2, 1, 1])
  lower = jazz(1, [-1, 1, 0, 0])
  var album = Album { entries: [with_three, elsewhere] }
  expect album.latest_night() == 13
  album.keep(lower)
  expect album.entries == [elsewhere, lower] and album.latest_night() == 1
}

fn three_by_hand() -> Entry {
  Entry { ..jazz(1, [-1, 1, 0, 0]), route: tubes_laid_by(jazz_in_three_moves) }
}

test "fewer tubes win, then a sign that's bent by hand, and then the newer" {
  turned = tubes_laid_by(jazz_in_three_moves).map(tube => tube.reversed())

  // Each has its place, and the last has a route that's another sign's.
  ranked = [
    (1, Entry { ..with_two, route: tubes_laid_by(jazz_moves) }),
    (2, with_two),
    (2, Entry { ..with_two, sent_route: tubes_laid_by(jazz_moves) }),
    (3, three_by_hand()),
    (3, Entry { ..three_by_hand(), route: turned }),
    (4, with_three),
    (4, Entry { ..three_by_hand(), route: none, sent_route: turned }),
    (4, Entry { ..three_by_hand(), is_lit: false }),
    (4, Entry { ..with_three, route: turned }),
  ]
  for (first_place, first) in ranked {
    for (second_place, second) in ranked {
      var album = Album { entries: [copy first] }
      album.keep(second)
      expect album.entries == [if first_place < second_place { first } else { second }]
    }
  }
}

test "a sign outlasts a route that can't be read, and so does its neighbor's route" {
  damaged = each(`"tail"`, "7", "[7]", `[[{"x":1}]]`, `[[{"x":1e99,"y":0}]]`, `{}`, "null")
  entry = entry_text(1, "JAZZ", [0, 2, 1, -1], more: `,"route":` + damaged)
  album = read_album(save_text([entry, json.encode(three_by_hand())]))
  expect album == Album { entries: [with_two, three_by_hand()] }
}

test "a sign is read back with its route, and is only by hand if it was saved so" {
  bent = bent_along(samples.jazz, tubes_laid_by(jazz_moves))
  sign = each(samples.jazz, bent, bent.passed_on())
  album = read_album(json.encode(Album { entries: [entry_of(1, sign, is_lit: true)] }))
  expect album?.find(1, "JAZZ")?.sign() == sign
}

test "a friend's route that's damaged, or is another sign's, is dropped and the sign is kept" {
  damaged = each(`"tail"`, "[7]", "[[]]", "[]", json.encode(tubes_laid_by(jazz_in_three_moves)))
  entry = entry_text(1, "JAZZ", [0, 2, 1, -1], more: `,"sent_route":` + damaged)
  expect read_album(save_text([entry]))?.find(1, "JAZZ")?.sign() == samples.jazz
}
