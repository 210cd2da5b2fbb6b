// The ways that page tests bend the glass, and read it back. Moves are written as in samples.tests.
import test_tabs { BrowserTab, css }
import ./directions { name_move }
import ./drawn { Dot, center_of }
import ./helpers { choose, hang, open_quiet_tab }
import ./samples { bend, move_of, tubes_laid_by }
import ./sign { Sign }

pub fn hang_sign(tab: BrowserTab, sign: Sign) {
  choose(tab, sign.word)
  hang(tab, sign.heights.map(height => Int(height)))
}

pub fn open_to_bend(sign: Sign) -> BrowserTab {
  tab = open_quiet_tab()
  hang_sign(tab, sign)
  tab.click("Bend it")
  tab
}

// The label of each move's knob.
pub fn labels(sign: Sign, moves: [Text]) -> List<Text> {
  bending = bend(sign, [])
  moves.map(move => name_move(sign, move_of(bending, move)))
}

pub fn press_knobs(tab: BrowserTab, sign: Sign, moves: [Text]) {
  for label in labels(sign, moves) { tab.press_in(label, "enter") }
}

pub fn bend_by_hand(tab: BrowserTab, sign: Sign, moves: [Text]) {
  hang_sign(tab, sign)
  tab.click("Bend it")
  press_knobs(tab, sign, moves)
}

// What the page should draw for these moves.
pub fn drawing_of(moves: [Text]) -> List<List<Dot>> {
  tubes_laid_by(moves).map(tube => tube.map(it => Dot { x: F64(5 * it.x), y: F64(8 * it.y) }))
}

pub fn is_tip_at(tab: BrowserTab, joint: Str) -> Bool {
  center_of(tab, ".flame") == drawing_of([joint])[0][0]
}

pub fn progress(tab: BrowserTab) -> Text {
  tab.texts(css(".progress :is(.count, small)")).join(", ")
}

pub fn prompt(tab: BrowserTab) -> Text { tab.texts(css(".prompt")).join("") }

// What the rack says of each tube.
pub fn traced_sizes(tab: BrowserTab) -> List<Int> {
  List.filled_by(tab.count(css("button.rod")), index => {
    tab.click("Trace tube {index + 1}")
    said = helpers.advice(tab).strip_prefix("Tube {index + 1} covers ")?.cut(' ').0.to_int()
    tab.click("Trace tube {index + 1}")
    said else panic("the rack says nothing of this tube")
  })
}
