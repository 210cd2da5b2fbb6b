import test_tabs { BrowserTab, css, wait }
import ./helpers { advice, choose, hang, heights, is_glowing, light_word, open_quiet_tab }

with test_tabs

type Undoing = escape | interrupted_touch

const first_letter = "Height of letter 1, J"

// Takes hold of the J, and drags it through these distances from where it was, in notches.
fn drag(tab: BrowserTab, undoing: Undoing, path: [Int]) {
  notch = tab.bounding_box(first_letter).height / 8.0
  match undoing {
    :escape => {
      tab.point_at(first_letter, 20.0, 4.0 * notch)
      tab.pointer_down()
      for rise in path { tab.point_at(first_letter, 20.0, F64(4 - rise) * notch) }
    }
    :interrupted_touch => {
      tab.finger_down(first_letter, 20.0, 4.0 * notch)
      for rise in path { tab.finger_move(first_letter, 20.0, F64(4 - rise) * notch) }
    }
  }
}

fn undo(tab: BrowserTab, undoing: Undoing) {
  match undoing {
    :escape => {
      tab.press("escape")
      tab.pointer_up()
    }
    :interrupted_touch => tab.cancel_touch()
  }
}

fn is_dark(tab: BrowserTab) -> Bool { tab.count(css(".stage .neon, .open")) == 0 }

const best = [0, 2, 1, -1]

test "undoing a drag makes a lit sign glow again at once, with no solo" {
  set_time_limit(120s)
  undoing = each(Undoing.escape, Undoing.interrupted_touch)
  tab = open_quiet_tab()
  light_word(tab, "JAZZ", best)
  wait(10s)
  drag(tab, undoing, [2])
  expect is_dark(tab) and tab.texts(css(".count")) == ["3 tubes"]
  undo(tab, undoing)
  expect heights(tab) == best and is_glowing(tab) and tab.count(css(".breath")) == 0
  expect advice(tab) == "JAZZ is lit with 2 tubes, and 1 to spare. The club is open!"
}

test "undoing a drag doesn't light a sign that was never lit" {
  tab = open_quiet_tab()
  choose(tab, "JAZZ")
  hang(tab, best)
  drag(tab, :escape, [2])
  undo(tab, :escape)
  expect heights(tab) == best and is_dark(tab) and tab.is_enabled("Light it")
  expect tab.is_visible("Each sign that you light will hang here.")
}
