// What becomes of a sign once it has been bent by hand.
import json
import test_tabs { BrowserTab, css, wait }
import ./drawn { drawn_tubes, glowing_tubes, portrait_tubes }
import ./bending_helpers {
  bend_by_hand, cards, drawing_of, expect_solo_along, hang_sign, traced_sizes,
}
import ./helpers { hang, heights, is_glowing, light_word, open_quiet_tab }
import ./samples {
  back, bar, croon, croon_moves, from_hook, from_tail, jazz, jazz_in_three, jazz_in_three_moves,
  jazz_moves, left_crossing, other_moves, peak, tail, tubes_laid_by,
}
import ./save_helpers { entry_text, store_album }

with test_tabs

test "the breath, the wall, the rack, the card and Play again all keep my route" {
  set_time_limit(120s)
  tab = open_quiet_tab()
  bend_by_hand(tab, jazz, jazz_moves)
  for _ in 0..2 {
    expect_solo_along(tab, jazz_moves)
    expect traced_sizes(tab) == [15, 7]
      and portrait_tubes(tab, ".gallery") == drawing_of(jazz_moves)
    expect cards(tab) == ["JAZZ Night 1 · 2 tubes · by hand"]
    expect tab.texts(css(".word.lit")) == ["JAZZ lit with 2 by hand"]
    tab.reload()
    tab.click("Play again")
  }
}

test "the breath goes round each loop by my route" {
  set_time_limit(120s)
  moves = croon_moves(each(false, true))
  tab = open_quiet_tab()
  bend_by_hand(tab, croon, moves)
  expect_solo_along(tab, moves)
  expect traced_sizes(tab) == [6, 5, 20]
}

test "my route wins a tie with the bender's, and loses to fewer tubes" {
  set_time_limit(120s)
  tab = open_quiet_tab()
  bend_by_hand(tab, jazz_in_three, jazz_in_three_moves)
  light_word(tab, "JAZZ", [-1, 1, 0, 1])
  expect cards(tab) == ["JAZZ Night 1 · 3 tubes · by hand"]
  tab.click("Level")
  if each(false, true) { tab.reload() }
  hang(tab, [-1, 1, 0, 0])
  expect drawn_tubes(tab) == drawing_of(jazz_in_three_moves)
  tab.click("Light it")
  expect_solo_along(tab, jazz_in_three_moves)
  expect portrait_tubes(tab, ".gallery") == drawing_of(jazz_in_three_moves)
  light_word(tab, "JAZZ", [0, 2, 1, -1])
  expect cards(tab) == ["JAZZ Night 1 · 2 tubes"]
  bend_by_hand(tab, jazz_in_three, jazz_in_three_moves)
  expect_solo_along(tab, jazz_in_three_moves)
  expect cards(tab) == ["JAZZ Night 1 · 2 tubes"]
    and tab.texts(css(".word.lit")) == ["JAZZ lit with 2"]
}

test "my route gives way to one that I lay later, here or in another tab" {
  tab = open_quiet_tab()
  bend_by_hand(tab, jazz, jazz_moves)
  bend_by_hand(if each(false, true) { open_quiet_tab() } else { tab }, jazz, other_moves)
  for _ in 0..2 {
    wait(10s)
    for holder in [".stage", ".gallery"] {
      expect glowing_tubes(tab, holder) == drawing_of(other_moves)
    }

    tab.reload()
  }
}

test "my route lights even if it can't be saved" {
  tab = open_quiet_tab()
  if each(false, true) { bend_by_hand(tab, jazz, other_moves) }
  tab.set_storage_full(true)
  bend_by_hand(tab, jazz, jazz_moves)
  wait(10s)
  expect glowing_tubes(tab, ".stage") == drawing_of(jazz_moves)
}

test "my route isn't taken for the same sign's on another night" {
  tab = open_quiet_tab("/?night=25")
  bend_by_hand(tab, jazz, jazz_moves)
  for _ in 0..24 { tab.click("The night before") }
  light_word(tab, "JAZZ", [0, 2, 1, -1])
  expect cards(tab) == ["JAZZ Night 1 · 2 tubes", "JAZZ Night 25 · 2 tubes · by hand"]
}

test "a sign glows with the bender's tubes if my route was altered, or it was saved with none" {
  tab = open_quiet_tab()
  hang_sign(tab, jazz)
  benders = drawn_tubes(tab)
  bend_by_hand(tab, jazz, jazz_moves)
  altered = match each("a run missed", "a run twice", "three tubes", "unreadable", "none") {
    "a run missed" => route_field(jazz_moves[..7])
    "a run twice" => route_field(jazz_moves + [from_hook])
    "three tubes" =>
      route_field(other_moves[..5] + [back(from_tail), left_crossing, bar, back(peak)])
    "unreadable" => `,"route":"` + "{tail}\""
    else => ""
  }

  saved = tab.stored(:local, "album") else panic("nothing was saved")
  expect saved.contains(route_field(jazz_moves))
  tab.store(:local, "album", saved.replace(route_field(jazz_moves), altered))
  tab.reload()
  expect heights(tab) == [0, 2, 1, -1] and is_glowing(tab) and benders != drawing_of(jazz_moves)
  expect glowing_tubes(tab, ".stage") == benders and portrait_tubes(tab, ".gallery") == benders
  expect cards(tab) == ["JAZZ Night 1 · 2 tubes"]
    and tab.texts(css(".word.lit")) == ["JAZZ lit with 2"]
}

fn route_field(moves: [Text]) -> Text { `,"route":` + json.encode(tubes_laid_by(moves)) }

test "a friend's route in the gallery is on its card and on the wall, and isn't by hand" {
  tab = open_quiet_tab()
  sent = route_field(jazz_moves).replace("route", "sent_route")
  store_album(tab, [entry_text(1, "JAZZ", [0, 2, 1, -1], more: sent)])
  tab.reload()
  expect glowing_tubes(tab, ".stage") == drawing_of(jazz_moves)
  for control in ["Level", "Hint"] { tab.click(control) }
  light_word(tab, "JAZZ", [0, 2, 1, -1])
  expect_solo_along(tab, jazz_moves)
  expect portrait_tubes(tab, ".gallery") == drawing_of(jazz_moves)
  expect cards(tab) == ["JAZZ Night 1 · 2 tubes"]
    and tab.texts(css(".word.lit")) == ["JAZZ lit with 2"]
}

test "my route that the gallery didn't take lasts through Level and another night, until a reload" {
  set_time_limit(120s)
  tab = open_quiet_tab()
  light_word(tab, "JAZZ", [0, 2, 1, -1])
  bend_by_hand(tab, jazz_in_three, jazz_in_three_moves)
  for control in ["Level", "The night after", "The night before"] { tab.click(control) }
  hang_sign(tab, jazz_in_three)
  expect traced_sizes(tab) == [5, 10, 7]
  tab.reload()
  expect heights(tab) == [-1, 1, 0, 0] and traced_sizes(tab) == [4, 13, 5]
  expect cards(tab) == ["JAZZ Night 1 · 2 tubes"]
}
