// Bending with a mouse or a finger.
import test_tabs { BrowserTab, css, wait }
import ./drag_helpers { Pointer }
import ./drawn { glowing_tubes, laid_tubes }
import ./bending_helpers {
  cards, drawing_of, hang_sign, is_tip_at, labels, open_to_bend, press_knobs, progress,
}
import ./helpers { heights, open_quiet_tab }
import ./knobs { spot_in_scene }
import ./picture { Spot }
import ./samples {
  bar, croon, croon_moves, from_hook, jazz, jazz_moves, left_crossing, points, tubes_laid_by,
}
import ./save_helpers { all_saved }
import ./sign { Sign }

with test_tabs

fn picture() -> Text { css(".jig > svg") }

// From the scene's units to pixels from the picture's corner.
fn pixels(tab: BrowserTab, spot: Spot) -> (F64, F64) {
  scale = tab.bounding_box(picture()).width / 800.0
  (spot.x * scale, spot.y * scale)
}

fn put_down(tab: BrowserTab, pointer: Pointer, spot: Spot) {
  (x, y) = pixels(tab, spot)
  pointer.down(tab, css(".jig"), x, y)
}

// The picture takes its points in the scene's own units.
fn slide(tab: BrowserTab, pointer: Pointer, spots: [Spot]) {
  for spot in spots { pointer.move_to(tab, picture(), spot.x, spot.y) }
}

fn spots_of(sign: Sign, move: Str) -> List<Spot> {
  points(move).map(it => spot_in_scene(sign.word, it))
}

// Presses a start's joint, or the middle of one of a run's early strokes.
fn press_glass(tab: BrowserTab, pointer: Pointer, sign: Sign, move: Str) {
  spots = spots_of(sign, move)
  at = (spots.size - 1) / 3
  put_down(tab, pointer, spots[at].toward(spots[min(at + 1, spots.size - 1)], 0.5))
  pointer.up(tab)
}

fn expect_lit(tab: BrowserTab, sign: Sign, moves: [Text]) {
  wait(12s)
  expect glowing_tubes(tab, ".stage") == drawing_of(moves)
  expect heights(tab) == sign.heights.map(height => Int(height))
}

test "a sign can be bent with a drag for each tube" {
  set_time_limit(240s)
  pointer = each(Pointer.mouse, Pointer.finger)
  (sign, moves) = each((jazz, jazz_moves), (croon, croon_moves(pointer is :finger)))
  tab = if pointer is :finger { open_to_bend(sign, phone: (390, 844)) } else { open_to_bend(sign) }
  for tube in tubes_laid_by(moves) {
    spots = tube.map(corner => spot_in_scene(sign.word, corner))
    put_down(tab, pointer, spots[0])
    slide(tab, pointer, spots[1..])
    pointer.up(tab)
  }

  expect_lit(tab, sign, moves)
}

test "a sign can be bent by taps on a phone, on its glass or on its knobs" {
  set_time_limit(240s)
  (width, height) = each((390, 844), (667, 375))
  tab = open_to_bend(jazz, phone: (width, height))
  if each(true, false) {
    for move in jazz_moves { press_glass(tab, :finger, jazz, move) }
  } else {
    for label in labels(jazz, jazz_moves) {
      expect tab.bounding_boxes(css(".knob")).all(box => min(box.width, box.height) >= 38.0)
      tab.tap(label)
    }
  }

  expect_lit(tab, jazz, jazz_moves)
}

test "a click on either side of a loop goes round it that way" {
  set_time_limit(240s)
  moves = croon_moves(each(false, true))
  tab = open_to_bend(croon)
  for move in moves { press_glass(tab, :mouse, croon, move) }
  expect_lit(tab, croon, moves)
}

test "a click on laid glass, or on a run that's away from the tip, changes nothing" {
  set_time_limit(120s)
  tab = open_to_bend(jazz)
  press_knobs(tab, jazz, [left_crossing, bar])
  before = tab.screen()
  for move in [bar, from_hook] { press_glass(tab, :mouse, jazz, move) }
  expect tab.screen() == before and laid_tubes(tab) == drawing_of([left_crossing, bar])
}

test "a drag ignores a second finger, and keeps its whole runs if it's interrupted" {
  set_time_limit(120s)
  tab = open_to_bend(jazz, phone: (390, 844))
  spots = spots_of(jazz, "{from_hook} 16,-4")
  put_down(tab, :finger, spots[0])
  put_down(tab, :second_finger, spots_of(jazz, samples.tail)[0])
  Pointer.second_finger.up(tab)
  slide(tab, :finger, spots[1..])
  expect tab.count(css(".jig polyline")) == 1
  tab.cancel_touch()
  expect progress(tab) == "Tube 1 of 2, 5 runs bare" and tab.count(css(".jig polyline")) == 0
}

const duo: Sign = Sign("DUO", [1, 0, 2])

// The last run is the D's serif, which is so short that its arrow stands where the D's own will be.
const duo_moves: List<Text> = [
  "11,0",
  "11,0 13,0 13,6 15,8 19,8 21,6 21,0 23,0",
  "23,0 26,-4 31,-4 34,0 31,4 26,4 23,0",
  "2,-2",
  "2,-2 8,-2 11,2 8,6 2,6 2,-2",
  "2,-2 0,-2",
]

// In pixels from the picture's corner.
fn middle_of(tab: BrowserTab, target: Str) -> (F64, F64) {
  (box, stage) = (tab.bounding_box(target), tab.bounding_box(css(".stage")))
  (box.x + box.width / 2.0 - stage.x, box.y + box.height / 2.0 - stage.y)
}

test "the tap that lays the last run lights the sign, even if the finger slips" {
  set_time_limit(240s)
  (width, height) = each((390, 844), (667, 375))
  slip = each(0.0, 6.0, 8.0, 14.0)
  tab = open_to_bend(duo, night: 83, phone: (width, height))
  press_knobs(tab, duo, duo_moves[..5])
  (x, y) = middle_of(tab, css(".knob .arrow"))
  tab.finger_down(css(".stage"), x, y)
  tab.finger_move(css(".stage"), x - slip, y)
  tab.finger_up()
  wait(1s)
  expect heights(tab) == [1, 0, 2] and tab.count(css(".breath")) == 1
  expect_lit(tab, duo, duo_moves)
  reloaded = open_quiet_tab("/?night=83")
  expect_lit(reloaded, duo, duo_moves)
  expect cards(reloaded) == ["DUO Night 83 · 2 tubes · by hand"]
  tab.tap("Raise letter 1, D")
  expect heights(tab) == [2, 0, 2]
}

// A key ends the bending here, so that the finger can be over any of the controls that come back.
test "a touch that came down on the glass does nothing to what's under it once the bending ends" {
  set_time_limit(240s)
  is_finished = each(true, false)
  tab = open_to_bend(duo, night: 83, phone: (390, 844))
  tab.press("escape")
  controls = [
    "Raise letter 1, D",
    "Lower letter 1, D",
    "Height of letter 2, U",
    "Raise letter 2, U",
    "Lower letter 3, O",
  ]
  for (x, y) in controls.map(control => middle_of(tab, control)) {
    tab.press("b")
    if progress(tab) != "Tube 2 of 2, 1 run bare" { press_knobs(tab, duo, duo_moves[..5]) }
    tab.finger_down(css(".stage"), x, y)
    if is_finished { press_knobs(tab, duo, duo_moves[5..]) } else { tab.press("escape") }
    before = all_saved(tab)
    tab.finger_up()
    expect heights(tab) == [1, 0, 2] and all_saved(tab) == before
    expect tab.is_focused(if is_finished { "Play again" } else { "Bend it" })
  }
}

test "a tap by a joint starts there, and one on a ring that stands aside starts at the ring's" {
  set_time_limit(120s)
  bossa = Sign("BOSSA", [-1, -2, -2, 0, 1])
  tab = open_to_bend(bossa, night: 6, phone: (390, 844))
  foot = pixels(tab, spots_of(bossa, "53,6")[0])
  taps =
    [(0.0, 0.0), (2.0, -2.0), (5.0, 0.0), (0.0, -5.0)].map(((x, y)) => (foot.0 + x, foot.1 + y))
  ring = middle_of(tab, css(`[aria-label="Start at the A’s middle right end"] .ring`))
  for (x, y) in taps + [ring] {
    tab.finger_down(css(".stage"), x, y)
    tab.finger_up()
    expect is_tip_at(tab, if (x, y) == ring { "53,2" } else { "53,6" })
    tab.tap("Start over")
  }
}
