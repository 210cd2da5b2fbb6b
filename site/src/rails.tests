import test_tabs { BrowserTab, css, wait }
import ./bending_helpers { progress }
import ./helpers {
  Undoing, advice, choose, drag, hang, heights, is_dark, is_glowing, light_word, open_quiet_tab,
  undo,
}

with test_tabs

const best = [0, 2, 1, -1]

test "undoing a drag makes a lit sign glow again at once, with no solo" {
  set_time_limit(120s)
  undoing = each(Undoing.escape, Undoing.interrupted_touch)
  tab = open_quiet_tab()
  light_word(tab, "JAZZ", best)
  wait(10s)
  drag(tab, undoing, [2])
  expect is_dark(tab) and tab.texts(css(".count")) == ["3 tubes"]
  undo(tab, undoing)
  expect heights(tab) == best and is_glowing(tab) and tab.count(css(".breath")) == 0
  expect advice(tab) == "JAZZ is lit with 2 tubes, and 1 to spare. The club is open!"
}

test "undoing a drag doesn't light a sign that was never lit" {
  tab = open_quiet_tab()
  choose(tab, "JAZZ")
  hang(tab, best)
  drag(tab, :escape, [2])
  undo(tab, :escape)
  expect heights(tab) == best and is_dark(tab) and tab.is_enabled("Light it")
  expect tab.is_visible("Each sign that you light will hang here.")
}

// How JAZZ came to hang at its best on night 1, and whether that sign has been lit for that night.
table Past              | was_lit: Bool {
  in_its_solo           | true
  lit_before_a_reload   | true
  slid_back_by_hand     | true
  being_traced          | true
  lit_in_another_tab    | true
  tied_by_a_later_sign  | true
  tied_before_a_trip    | true
  saved_as_unlit        | false
  only_another_sign_lit | false
  lit_for_another_night | false
}

const as_good = [-1, 1, 0, -2]
const unlit_album = `{"entries":[{"night":1,"word":"JAZZ","heights":[0,2,1,-1],"is_lit":false}]}`

fn open_after(past: Past) -> BrowserTab {
  tab = open_quiet_tab(if past is :lit_for_another_night { "/?night=25" } else { "/?night=1" })
  match past {
    :lit_in_another_tab => {
      other = open_quiet_tab()
      light_word(other, "JAZZ", best)
      other.close()
    }
    :saved_as_unlit => tab.store(:local, "album", unlit_album)
    :only_another_sign_lit => light_word(tab, "JAZZ", as_good)
    else => light_word(tab, "JAZZ", best)
  }

  match past {
    :lit_before_a_reload | :saved_as_unlit => tab.reload()
    :slid_back_by_hand => tab.click("Level")
    :being_traced => tab.click("Trace tube 1")
    :tied_by_a_later_sign => light_word(tab, "JAZZ", as_good)
    :tied_before_a_trip => {
      light_word(tab, "JAZZ", as_good)
      tab.click("The night after")
      tab.back()
    }
    :lit_for_another_night => for _ in 0..24 { tab.click("The night before") }
    else => {}
  }

  choose(tab, "JAZZ")
  hang(tab, best)
  tab
}

test "after a drag is undone, a sign glows just if it has been lit for this night" {
  set_time_limit(120s)
  past = Past.all[each(0..Past.all.size)]

  // The touch has wandered back to where it began, so undoing it moves nothing.
  (undoing, path) = each((Undoing.escape, [-1, 2]), (Undoing.interrupted_touch, [1, 0]))
  tab = open_after(past)
  drag(tab, undoing, path)
  expect is_dark(tab)
  undo(tab, undoing)
  expect heights(tab) == best and tab.count(css(".breath")) == 0
  expect if past.was_lit { is_glowing(tab) } else { is_dark(tab) }
}

test "a letter that's slid back by hand leaves its sign dark, even after an Escape" {
  tab = open_quiet_tab()
  light_word(tab, "JAZZ", best)
  drag(tab, :escape, [2, 0])
  tab.pointer_up()
  tab.press("escape")
  expect heights(tab) == best and is_dark(tab) and tab.is_enabled("Light it")
}

test "undoing a press that moved nothing doesn't cut the solo short" {
  tab = open_quiet_tab()
  light_word(tab, "JAZZ", best)
  drag(tab, :escape, [])
  undo(tab, :escape)
  expect tab.count(css(".breath")) == 1
}

test "an interrupted touch with two letters held relights the sign, unless one was let go" {
  set_time_limit(120s)
  is_let_go = each(false, true)
  tab = open_quiet_tab()
  light_word(tab, "JAZZ", best)
  drag(tab, :interrupted_touch, [2])
  last = "Height of letter 4, Z"
  notch = tab.bounding_box(last).height / 8.0
  tab.finger_down(last, 20.0, 4.0 * notch, finger: 2)
  tab.finger_move(last, 20.0, 2.0 * notch, finger: 2)
  if is_let_go { tab.finger_up(finger: 2) }
  tab.cancel_touch()
  expect heights(tab) == if is_let_go { [0, 2, 1, 1] } else { best }
  expect if is_let_go { is_dark(tab) } else { is_glowing(tab) }
}

test "a reload in the middle of a drag leaves the letters where they are" {
  set_time_limit(120s)
  tab = open_quiet_tab()
  drag(tab, :escape, [2])
  tab.reload()
  expect heights(tab) == [2, 0, 0, 0, 0]
}

test "a drag that finds a hopeless word's best crosses it off, and can still be undone for good" {
  set_time_limit(120s)
  tab = open_quiet_tab()
  choose(tab, "SWING")
  drag(tab, :escape, [1])
  undo(tab, :escape)
  tab.reload()
  choose(tab, "SWING")
  expect heights(tab) == [0, 0, 0, 0, 0] and tab.texts(css(".hopeless")) == ["SWING needs 4"]
}

test "a sign that's lit in the middle of a drag is finished with once it's let go" {
  set_time_limit(120s)
  tab = open_quiet_tab()
  light_word(tab, "JAZZ", best)
  drag(tab, :escape, [2])
  tab.press("l")
  tab.pointer_up()
  expect heights(tab) == [2, 2, 1, -1] and tab.count(css(".breath")) == 1
  tab.reload()
  expect heights(tab) == best
}

test "bending that's begun in the middle of a drag leaves the letter where it's held, and saves it" {
  set_time_limit(120s)
  tab = open_quiet_tab("/?night=1&word=JAZZ&hang=0,2,1,-1")
  drag(tab, :escape, [1])
  tab.press("b")
  expect progress(tab).starts_with("Tube 1 of 3,")
  tab.pointer_up()
  tab.press("escape")
  expect heights(tab) == [1, 2, 1, -1]
  other = open_quiet_tab()
  choose(other, "JAZZ")
  expect heights(other) == [1, 2, 1, -1]
}
