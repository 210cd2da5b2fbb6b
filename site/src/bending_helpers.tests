// The ways that page tests bend the glass, and read it back. Moves are written as in samples.tests.
import test_tabs { BrowserTab, css, wait }
import ./directions { name_move }
import ./drawn { Dot, center_of, distance, glowing_tubes, head_of_breath }
import ./helpers { choose, hang, is_glowing, open_quiet_tab }
import ./samples { bend, move_of, tubes_laid_by }
import ./sign { Sign }

pub fn hang_sign(tab: BrowserTab, sign: Sign) {
  choose(tab, sign.word)
  hang(tab, sign.heights.map(height => Int(height)))
}

// `phone` is the size of a touch screen.
pub fn open_to_bend(sign: Sign, night: Int = 1, phone: (Int, Int)? = none) -> BrowserTab {
  tab = open_quiet_tab("/?night={night}", size: phone, has_touch: phone is not none)
  hang_sign(tab, sign)
  if phone is none { tab.click("Bend it") } else { tab.tap("Bend it") }
  tab
}

// The label of each move's knob.
pub fn labels(sign: Sign, moves: [Text]) -> List<Text> {
  bending = bend(sign, [])
  moves.map(move => name_move(sign, move_of(bending, move)))
}

pub fn press_knobs(tab: BrowserTab, sign: Sign, moves: [Text]) {
  for label in labels(sign, moves) { tab.press_in(label, "enter") }
}

pub fn bend_by_hand(tab: BrowserTab, sign: Sign, moves: [Text]) {
  hang_sign(tab, sign)
  tab.click("Bend it")
  press_knobs(tab, sign, moves)
}

// What the page should draw for these moves.
pub fn drawing_of(moves: [Text]) -> List<List<Dot>> {
  tubes_laid_by(moves).map(tube => tube.map(it => Dot { x: F64(5 * it.x), y: F64(8 * it.y) }))
}

pub fn is_tip_at(tab: BrowserTab, joint: Str) -> Bool {
  center_of(tab, ".flame") == drawing_of([joint])[0][0]
}

pub fn progress(tab: BrowserTab) -> Text {
  tab.texts(css(".progress :is(.count, small)")).join(", ")
}

pub fn prompt(tab: BrowserTab) -> Text { tab.texts(css(".prompt")).join("") }

// What the rack says of each tube.
pub fn traced_sizes(tab: BrowserTab) -> List<Int> {
  List.filled_by(tab.count(css("button.rod")), index => {
    tab.click("Trace tube {index + 1}")
    said = helpers.advice(tab).strip_prefix("Tube {index + 1} covers ")?.cut(' ').0.to_int()
    tab.click("Trace tube {index + 1}")
    said else panic("the rack says nothing of this tube")
  })
}

pub fn cards(tab: BrowserTab) -> List<Text> { tab.texts(css(".caption")) }

// Watches a solo that has just begun. The breath goes 25 units in a frame, so it's seen that near
// to each corner.
pub fn expect_solo_along(tab: BrowserTab, moves: [Text]) {
  var to_pass: List<Dot> = drawing_of(moves).flat_map(tube => tube).reversed()
  for _ in 0..120 {
    wait(100ms)
    if tab.count(css(".breath")) == 0 or tab.count(css(".stage .core path")) == 0 { continue }
    head = head_of_breath(tab)
    while to_pass.last() is some(next) and distance(head, next) <= 26.0 { _ = to_pass.pop() }
  }

  expect to_pass == [] and is_glowing(tab) and glowing_tubes(tab, ".stage") == drawing_of(moves)
}
