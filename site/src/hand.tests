import json
import test_tabs { BrowserTab, css }
import ./drag_helpers { drag }
import ./drawn { laid_tubes }
import ./bending_helpers { bend_by_hand, drawing_of, is_tip_at, press_knobs, progress }
import ./helpers { choose, heights, light_word, open_quiet_tab }
import ./samples {
  jazz, jazz_in_three, jazz_in_three_moves, jazz_moves, left_crossing, left_foot, murmur,
  skipping_a_bowl, tubes_laid_by,
}

with test_tabs

fn lay_two_runs(tab: BrowserTab) { bend_by_hand(tab, jazz, jazz_moves[..3]) }

// Takes JAZZ up again, and expects the two runs or bare glass.
fn expect_found(tab: BrowserTab, is_kept: Bool) {
  bend_by_hand(tab, jazz, [])
  expect progress(tab) == "Tube 1 of 2, {if is_kept { 4 } else { 6 }} runs bare"
  if is_kept {
    expect laid_tubes(tab) == drawing_of(jazz_moves[..3]) and is_tip_at(tab, left_crossing)
  }
}

test "unfinished bending outlasts another night, a reload and an undone drag, but not a nudge" {
  set_time_limit(120s)
  tab = open_quiet_tab()
  lay_two_runs(tab)
  tab.click("The night after")
  tab.reload()
  tab.click("The night before")
  expect_found(tab, is_kept: true)
  tab.click("Leave")
  drag(tab, :mouse, [1]).undo()
  expect_found(tab, is_kept: true)
  for control in ["Leave", "Raise letter 1, J", "Lower letter 1, J"] { tab.click(control) }
  expect_found(tab, is_kept: false)
}

table Interlude             | keeps: Bool {
  lighting                  | true
  bending_another_word      | true
  the_same_signs_card       | true
  a_drag_there_and_back     | true
  a_nudge_in_an_undone_drag | true
  another_tabs_undone_drag  | true
  level                     | false
  another_signs_card        | false
  a_drag                    | false
  a_reload_in_a_drag        | false
  another_word_in_a_drag    | false
  another_tabs_nudge        | false
  starting_over             | false
  finishing                 | false
}

test "unfinished bending is dropped just when the letters rest elsewhere, or it's done with" {
  set_time_limit(240s)
  interlude = Interlude.all[each(0..Interlude.all.size)]
  (other, tab) = (open_quiet_tab(), open_quiet_tab())
  if interlude is :another_signs_card { light_word(tab, "JAZZ", [-1, 1, 0, -2]) }
  if interlude is :the_same_signs_card { light_word(tab, "JAZZ", [0, 2, 1, -1]) }
  lay_two_runs(tab)
  if interlude is not :starting_over | :finishing { tab.click("Leave") }
  choose(other, "JAZZ")
  match interlude {
    :lighting => tab.click("Light it")
    :bending_another_word => bend_by_hand(tab, murmur, skipping_a_bowl)
    :the_same_signs_card | :another_signs_card => tab.click(css(".keepsake"))
    :a_drag => drag(tab, :mouse, [1, 2]).let_go()
    :a_drag_there_and_back => drag(tab, :mouse, [1, 0]).let_go()
    :a_nudge_in_an_undone_drag | :another_tabs_undone_drag => {
      dragger = if interlude is :another_tabs_undone_drag { other } else { tab }
      hold = drag(dragger, :mouse, [1])
      dragger.press("up")
      hold.undo()
    }
    :a_reload_in_a_drag | :another_word_in_a_drag => {
      hold = drag(tab, :mouse, [1])
      if interlude is :a_reload_in_a_drag {
        tab.reload()
      } else {
        tab.press_in("TUNE 6 tubes", "enter")
      }

      hold.let_go()
    }
    :level => tab.click("Level")
    :another_tabs_nudge => other.click("Raise letter 1, J")
    :starting_over => for control in ["Start over", "Leave"] { tab.click(control) }
    :finishing => press_knobs(tab, jazz, jazz_moves[3..])
  }

  expect_found(tab, is_kept: interlude.keeps)
}

test "unfinished bending opens with its word, even if a better sign is saved" {
  tab = open_quiet_tab()
  light_word(tab, "JAZZ", [0, 2, 1, -1])
  bend_by_hand(tab, jazz_in_three, jazz_in_three_moves[..3])
  for control in ["Leave", "Light it"] { tab.click(control) }
  tab.reload()
  expect heights(tab) == [-1, 1, 0, 0]
  tab.click("Bend it")
  expect progress(tab) == "Tube 2 of 3, 6 runs bare" and is_tip_at(tab, jazz_in_three_moves[2])
}

test "unfinished bending belongs to its night, and two tabs each keep theirs" {
  (one, other) = (open_quiet_tab("/?night=1"), open_quiet_tab("/?night=25"))
  bend_by_hand(one, jazz, jazz_moves[..2])
  bend_by_hand(other, jazz, jazz_moves[..5])
  press_knobs(one, jazz, jazz_moves[2..3])
  for tab in [one, other] { tab.reload() }
  expect_found(one, is_kept: true)
  bend_by_hand(other, jazz, [])
  expect progress(other) == "Tube 2 of 2, 2 runs bare"
}

test "unfinished bending that can't be saved still outlasts leaving" {
  tab = open_quiet_tab()
  tab.set_storage_full(true)
  lay_two_runs(tab)
  choose(tab, "TUNE")
  expect_found(tab, is_kept: true)
}

test "unfinished bending that has been altered is dropped" {
  tab = open_quiet_tab()
  lay_two_runs(tab)
  text = tab.stored(:local, "bendings") else panic("nothing was saved")
  altered = each("7", "[[]]", `[[{"x":5,"y":5}]]`, json.encode(tubes_laid_by(jazz_moves)))
  tab.store(:local, "bendings", text.replace(json.encode(tubes_laid_by(jazz_moves[..3])), altered))
  tab.reload()
  expect_found(tab, is_kept: false)
}

test "a start with no run outlasts a reload, and only Start over clears it" {
  tab = open_quiet_tab("/?night=1&word=JAZZ&hang=0,2,1,-1")
  tab.click("Bend it")
  press_knobs(tab, jazz, [left_foot])
  tab.reload()
  bend_by_hand(tab, jazz, [])
  expect is_tip_at(tab, left_foot) and progress(tab) == "Tube 1 of 2, 6 runs bare"
  expect tab.texts(css("button[aria-disabled=true]")) == ["Undo"]
  tab.click("Start over")
  tab.reload()
  bend_by_hand(tab, jazz, [])
  expect tab.count(css(".flame")) == 0
  expect tab.texts(css("button[aria-disabled=true]")) == ["Start over", "Undo"]
}
