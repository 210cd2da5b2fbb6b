// What an older page does to work that was saved after it loaded.
import json
import test_tabs { BrowserTab, css, wait }
import ./bending_helpers { cards, press_knobs, progress }
import ./drag_helpers { Pointer, drag }
import ./helpers { choose, hang, heights, is_glowing, light_word, open_quiet_tab }
import ./notation { Route }
import ./samples { also_in_three, in_three, in_two, jazz, jazz_moves, left_foot, tubes_laid_by }
import ./save_helpers { all_saved }
import ./sign { Height }
import ./sketchbook { Sketch, Sketchbook }

with test_tabs

const link_to_two = "/?night=1&word=JAZZ&hang=0,2,1,-1"

fn reopen_jazz(tab: BrowserTab) {
  tab.reload()
  choose(tab, "JAZZ")
}

test "Play again leaves a better sign that a link brought to another tab" {
  tab = open_quiet_tab()
  light_word(tab, "JAZZ", in_three)
  wait(10s)
  open_quiet_tab(link_to_two).close()
  tab.click("Play again")
  expect tab.count(css(".breath")) == 1 and tab.count(css("dialog")) == 0
  reopen_jazz(tab)
  expect heights(tab) == in_two and not is_glowing(tab) and cards(tab) == ["JAZZ Night 1 · 3 tubes"]
  tab.click("Light it")
  tab.reload()
  expect heights(tab) == in_two and is_glowing(tab) and cards(tab) == ["JAZZ Night 1 · 2 tubes"]
}

fn lay_three_runs_in_another_tab() {
  other = open_quiet_tab(link_to_two)
  other.click("Bend it")
  press_knobs(other, jazz, jazz_moves[..4])
  other.close()
}

fn expect_bare_runs(tab: BrowserTab, bare: Int) {
  reopen_jazz(tab)
  expect heights(tab) == in_two
  tab.click("Bend it")
  expect progress(tab) == "Tube 1 of 2, {bare} runs bare"
}

test "a drag that's undone leaves the sign and the bending that another tab saved" {
  set_time_limit(120s)
  pointer = each(Pointer.mouse, Pointer.finger)
  tab = open_quiet_tab()
  choose(tab, "JAZZ")
  lay_three_runs_in_another_tab()
  hold = drag(tab, pointer, [1])
  expect heights(tab) == [1, 0, 0, 0]
  hold.undo()
  expect_bare_runs(tab, 3)
}

test "a letter that's let go somewhere new replaces what another tab saved" {
  set_time_limit(120s)
  tab = open_quiet_tab()
  choose(tab, "JAZZ")
  lay_three_runs_in_another_tab()
  drag(tab, :mouse, [1]).let_go()
  reopen_jazz(tab)
  expect heights(tab) == [1, 0, 0, 0]
}

test "Start over leaves another tab's bending while it's disabled, and clears it once it isn't" {
  set_time_limit(120s)
  tab = open_quiet_tab(link_to_two)
  tab.click("Bend it")
  lay_three_runs_in_another_tab()
  for button in ["Start over", "Undo"] {
    expect tab.attribute(button, "aria-disabled") == "true"
    tab.press_in(button, "enter")
  }

  expect_bare_runs(tab, 3)
  tab.click("Start over")
  expect progress(tab) == "Tube 1 of 2, 6 runs bare"
  expect_bare_runs(tab, 6)
}

// The ways that another page can leave a word unfinished. Bending is alone once its sign is lit.
table Newer    | is_hung: Bool | is_bent: Bool {
  hung         | true          | false
  hung_to_bend | true          | true
  lit_to_bend  | false         | true
}

// The same heights on another night, and another word, are there to be left alone too.
fn sketches_of(hung: [Int], has_jazz: Bool, route: Route? = none) -> Text {
  sketch = Sketch { night: 1, word: "JAZZ", heights: hung.map(height => Height(height)), route }
  var entries: List<Sketch> = [Sketch { ..sketch, night: 25 }, Sketch { ..sketch, word: "TUNE" }]
  if has_jazz { entries.push(sketch) }
  json.encode(Sketchbook { entries })
}

// An open tab hears of the save, and a page that Back will bring up may not.
fn save_newer(tab: BrowserTab, newer: Newer, hung: [Int], is_heard: Bool) {
  bendings = sketches_of(hung, newer.is_bent, route: tubes_laid_by([left_foot]))
  tab.store(:local, "sketches", sketches_of(hung, newer.is_hung), is_heard: is_heard)
  tab.store(:local, "bendings", bendings, is_heard: is_heard)
}

test "lighting a sign ends the unfinished work at its very heights, and no other" {
  set_time_limit(120s)
  hung = each(in_three, in_two, also_in_three, [0, 0, 0, 0])
  newer = Newer.all[each(0..Newer.all.size)]
  tab = open_quiet_tab()
  choose(tab, "JAZZ")
  hang(tab, in_three)
  for button in ["Light it", "Play again"] {
    for is_heard in [true, false] {
      if button == "Light it" { tab.click("Trace tube 1") }
      save_newer(tab, newer, hung, is_heard)
      bendings = tab.stored(:local, "bendings")
      tab.click(button)
      expect tab.stored(:local, "sketches") == sketches_of(hung, newer.is_hung and hung != in_three)
      expect tab.stored(:local, "bendings") == bendings
    }
  }

  reopen_jazz(tab)
  expect heights(tab) == hung
}

// All that a player can do without letting a letter go somewhere new, lighting or bending.
type Idling =
  | an_undone_drag
  | an_interrupted_drag
  | a_nudge_in_an_undone_drag
  | a_drag_there_and_back
  | each_disabled_button
  | a_look_at_bending
  | a_look_at_a_tube
  | another_word
  | another_night

fn idle(tab: BrowserTab, idling: Idling) {
  match idling {
    :an_undone_drag | :a_nudge_in_an_undone_drag => {
      hold = drag(tab, :mouse, [2, -1])
      if idling is :a_nudge_in_an_undone_drag { tab.press("down") }
      hold.undo()
    }
    :an_interrupted_drag => drag(tab, :finger, [1]).undo()
    :a_drag_there_and_back => drag(tab, :mouse, [1, 0]).let_go()
    :each_disabled_button => press_disabled_buttons(tab)
    :a_look_at_bending => {
      for key in ["b", "h"] { tab.press(key) }
      press_disabled_buttons(tab)
      for key in ["u", "escape"] { tab.press(key) }
    }
    :a_look_at_a_tube => for _ in 0..2 { tab.press_in(css(".rack .gas-0"), "enter") }
    :another_word => for word in ["TUNE", "JAZZ"] { choose(tab, word) }
    :another_night => for arrow in ["The night after", "The night before"] { tab.click(arrow) }
  }
}

// A browser never presses one that's truly disabled, but these only say that they are.
fn press_disabled_buttons(tab: BrowserTab) {
  for label in tab.texts(css("button[aria-disabled=true]")) { tab.press_in(label, "enter") }
}

test "whatever leaves the letters and the bending as they were leaves all that's saved as it was" {
  set_time_limit(240s)
  (shown, is_lit) = each(([0, 0, 0, 0], false), (in_three, false), (in_three, true))
  (newer, is_heard) =
    each((Newer.hung_to_bend, true), (Newer.hung_to_bend, false), (Newer.lit_to_bend, true))
  tab = open_quiet_tab()
  choose(tab, "JAZZ")
  hang(tab, shown)
  if is_lit { tab.click("Light it") }
  save_newer(tab, newer, in_two, is_heard)
  before = all_saved(tab)
  for idling in Idling.all {
    idle(tab, idling)
    expect (idling, all_saved(tab)) == (idling, before)
  }
}

test "a nudge replaces its word's sign and bending, even if the page hasn't heard of them" {
  tab = open_quiet_tab()
  choose(tab, "JAZZ")
  save_newer(tab, :hung_to_bend, in_two, is_heard: false)
  tab.click("Raise letter 1, J")
  expect tab.stored(:local, "bendings")
    == sketches_of(in_two, false, route: tubes_laid_by([left_foot]))
  reopen_jazz(tab)
  expect heights(tab) == [1, 0, 0, 0]
}

test "the last run replaces the heights that another tab saved, and ends the bending" {
  set_time_limit(120s)
  tab = open_quiet_tab("/?night=1&word=JAZZ&hang=-1,1,0,0")
  tab.click("Bend it")
  while not progress(tab).ends_with(" 1 run bare") { follow_hint(tab) }

  // The last tube's start saves these heights again, unless it's picked before the other tab's
  // move.
  is_started_first = each(false, true)
  if is_started_first { follow_hint(tab) }
  other = open_quiet_tab()
  choose(other, "JAZZ")
  other.click("Level")
  other.close()
  if not is_started_first { follow_hint(tab) }
  follow_hint(tab)
  reopen_jazz(tab)
  expect heights(tab) == in_three and is_glowing(tab)
  expect cards(tab) == ["JAZZ Night 1 · 3 tubes · by hand"]
  tab.click("Bend it")
  expect progress(tab) == "Tube 1 of 3, 7 runs bare"
}

fn follow_hint(tab: BrowserTab) {
  for key in ["h", "enter"] { tab.press(key) }
}
