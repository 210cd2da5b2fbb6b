// Dragging the letters, by mouse and by touch.
import test_tabs { BrowserTab, css, open_tab, wait }
import ./bending_helpers { progress }
import ./drag_helpers { Hold, Pointer, drag, hold_letter }
import ./helpers { advice, choose, hang, heights, is_dark, is_glowing, light_word, open_quiet_tab }
import ./samples { also_in_two, in_two }
import ./save_helpers { entry_text, store_album }

with test_tabs

test "a letter follows a drag, and stays where it's let go" {
  tab = open_tab("/")
  hold = hold_letter(tab, :mouse, rail: "Height of letter 2, L")
  hold.pull_to(0.9)
  expect heights(tab) == [0, 1, 0, 0, 0]
  hold.pull_to(-5.0)
  hold.let_go()
  hold.pull_to(3.0)
  expect heights(tab) == [0, -2, 0, 0, 0]
}

test "two fingers move two letters, and a canceled touch puts its letter back" {
  tab = open_quiet_tab(has_touch: true)
  left = hold_letter(tab, :finger, rail: "Height of letter 1, B")
  right = hold_letter(tab, :second_finger, rail: "Height of letter 4, E")
  left.pull_to(2.0)
  right.pull_to(-1.0)
  expect heights(tab) == [2, 0, 0, -1, 0]
  right.let_go()
  left.undo()
  expect heights(tab) == [0, 0, 0, -1, 0]
}

test "a second finger that brushes a held letter doesn't end the drag" {
  tab = open_quiet_tab(has_touch: true)
  hold = hold_letter(tab, :finger)
  hold_letter(tab, :second_finger, x: 40.0, rise: -3.0).let_go()
  hold.pull_to(2.0)
  expect heights(tab) == [2, 0, 0, 0, 0]
}

test "a letter obeys only the finger that took hold of it, whatever another does and when" {
  set_time_limit(120s)
  (lands_at, lifts_at) = each((0, 0), (0, 2), (1, 1), (1, 9), (2, 9))
  is_canceled = each(false, true)
  tab = open_quiet_tab(has_touch: true)
  hold = hold_letter(tab, :finger)
  var other: Hold? = none
  for step, height in [1, -1, 2] {
    if step == lands_at { other = hold_letter(tab, :second_finger, x: 60.0) }
    hold.pull_to(F64(height))
    if other is some(brushing) { brushing.pull_to(-3.0) }
    if step == lifts_at and other.take() is some(brushing) { brushing.let_go() }
    expect heights(tab) == [height, 0, 0, 0, 0]
  }

  if is_canceled { hold.undo() } else { hold.let_go() }
  expect heights(tab) == [if is_canceled { 0 } else { 2 }, 0, 0, 0, 0]
}

test "Escape gives up a drag, and the letter no longer follows" {
  tab = open_tab("/")
  hold = drag(tab, :mouse, [2], rail: "Height of letter 2, L")
  expect heights(tab) == [0, 2, 0, 0, 0]
  tab.press("escape")
  hold.pull_to(-2.0)
  hold.let_go()
  expect heights(tab) == [0, 0, 0, 0, 0]
}

test "undoing a drag makes a lit sign glow again at once, with no solo" {
  set_time_limit(120s)
  pointer = each(Pointer.mouse, Pointer.finger)
  tab = open_quiet_tab()
  light_word(tab, "JAZZ", in_two)
  wait(10s)
  hold = drag(tab, pointer, [2])
  expect is_dark(tab) and tab.texts(css(".count")) == ["3 tubes"]
  hold.undo()
  expect heights(tab) == in_two and is_glowing(tab) and tab.count(css(".breath")) == 0
  expect advice(tab) == "JAZZ is lit with 2 tubes, and 1 to spare. The club is open!"
}

test "undoing a drag doesn't light a sign that was never lit" {
  tab = open_quiet_tab()
  choose(tab, "JAZZ")
  hang(tab, in_two)
  drag(tab, :mouse, [2]).undo()
  expect heights(tab) == in_two and is_dark(tab) and tab.is_enabled("Light it")
  expect tab.is_visible("Each sign that you light will hang here.")
}

// How JAZZ came to hang at its best on night 1, and whether that sign has been lit for that night.
table Past              | was_lit: Bool {
  in_its_solo           | true
  lit_before_a_reload   | true
  slid_back_by_hand     | true
  being_traced          | true
  lit_in_another_tab    | true
  tied_by_a_later_sign  | true
  tied_before_a_trip    | true
  saved_as_unlit        | false
  only_another_sign_lit | false
  lit_for_another_night | false
}

fn open_after(past: Past) -> BrowserTab {
  tab = open_quiet_tab(if past is :lit_for_another_night { "/?night=25" } else { "/?night=1" })
  match past {
    :lit_in_another_tab => {
      other = open_quiet_tab()
      light_word(other, "JAZZ", in_two)
      other.close()
    }
    :saved_as_unlit => store_album(tab, [entry_text(1, "JAZZ", in_two, is_lit: false)])
    :only_another_sign_lit => light_word(tab, "JAZZ", also_in_two)
    else => light_word(tab, "JAZZ", in_two)
  }

  match past {
    :lit_before_a_reload | :saved_as_unlit => tab.reload()
    :slid_back_by_hand => tab.click("Level")
    :being_traced => tab.click("Trace tube 1")
    :tied_by_a_later_sign => light_word(tab, "JAZZ", also_in_two)
    :tied_before_a_trip => {
      light_word(tab, "JAZZ", also_in_two)
      tab.click("The night after")
      tab.back()
    }
    :lit_for_another_night => for _ in 0..24 { tab.click("The night before") }
    else => {}
  }

  choose(tab, "JAZZ")
  hang(tab, in_two)
  tab
}

test "after a drag is undone, a sign glows just if it has been lit for this night" {
  set_time_limit(120s)
  past = Past.all[each(0..Past.all.size)]

  // The touch has wandered back to where it began, so undoing it moves nothing.
  (pointer, path) = each((Pointer.mouse, [-1, 2]), (Pointer.finger, [1, 0]))
  tab = open_after(past)
  hold = drag(tab, pointer, path)
  expect is_dark(tab)
  hold.undo()
  expect heights(tab) == in_two and tab.count(css(".breath")) == 0
  expect if past.was_lit { is_glowing(tab) } else { is_dark(tab) }
}

test "a letter that's slid back by hand leaves its sign dark, even after an Escape" {
  tab = open_quiet_tab()
  light_word(tab, "JAZZ", in_two)
  drag(tab, :mouse, [2, 0]).let_go()
  tab.press("escape")
  expect heights(tab) == in_two and is_dark(tab) and tab.is_enabled("Light it")
}

test "undoing a press that moved nothing doesn't cut the solo short" {
  tab = open_quiet_tab()
  light_word(tab, "JAZZ", in_two)
  drag(tab, :mouse, []).undo()
  expect tab.count(css(".breath")) == 1
}

test "an interrupted touch with two letters held relights the sign, unless one was let go" {
  set_time_limit(120s)
  is_let_go = each(false, true)
  tab = open_quiet_tab()
  light_word(tab, "JAZZ", in_two)
  first = drag(tab, :finger, [2])
  last = drag(tab, :second_finger, [2], rail: "Height of letter 4, Z")
  if is_let_go { last.let_go() }
  first.undo()
  expect heights(tab) == if is_let_go { [0, 2, 1, 1] } else { in_two }
  expect if is_let_go { is_dark(tab) } else { is_glowing(tab) }
}

test "a reload in the middle of a drag leaves the letters where they are" {
  set_time_limit(120s)
  tab = open_quiet_tab()
  drag(tab, :mouse, [2])
  tab.reload()
  expect heights(tab) == [2, 0, 0, 0, 0]
}

test "a drag that finds a hopeless word's best crosses it off, and can still be undone for good" {
  set_time_limit(120s)
  tab = open_quiet_tab()
  choose(tab, "SWING")
  drag(tab, :mouse, [1]).undo()
  tab.reload()
  choose(tab, "SWING")
  expect heights(tab) == [0, 0, 0, 0, 0] and tab.texts(css(".hopeless")) == ["SWING needs 4"]
}

test "a sign that's lit in the middle of a drag is finished with once it's let go" {
  set_time_limit(120s)
  tab = open_quiet_tab()
  light_word(tab, "JAZZ", in_two)
  hold = drag(tab, :mouse, [2])
  tab.press("l")
  hold.let_go()
  expect heights(tab) == [2, 2, 1, -1] and tab.count(css(".breath")) == 1
  tab.reload()
  expect heights(tab) == in_two
}

test "bending that's begun in the middle of a drag leaves the letter where it's held, and saves it" {
  set_time_limit(120s)
  tab = open_quiet_tab("/?night=1&word=JAZZ&hang=0,2,1,-1")
  hold = drag(tab, :mouse, [1])
  tab.press("b")
  expect progress(tab).starts_with("Tube 1 of 3,")
  hold.let_go()
  tab.press("escape")
  expect heights(tab) == [1, 2, 1, -1]
  other = open_quiet_tab()
  choose(other, "JAZZ")
  expect heights(other) == [1, 2, 1, -1]
}
