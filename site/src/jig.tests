import test_tabs { BrowserTab, css, wait }
import ./drawn { glowing_tubes, laid_tubes }
import ./bending_helpers {
  drawing_of, hang_sign, is_tip_at, labels, open_to_bend, press_knobs, progress, prompt,
  traced_sizes,
}
import ./helpers { advice, choose, heights, is_glowing, open_quiet_tab }
import ./samples {
  back, bar, first_bowl, from_hook, from_tail, hook, jazz, jazz_moves, left_crossing, left_foot,
  murmur, peak, right_crossing, right_foot, skipping_a_bowl, tail, up_left_leg, up_right_leg,
}

with test_tabs

test "only a sign within the budget can be bent, and then it's bare, dark and fixed" {
  tab = open_quiet_tab()
  choose(tab, "JAZZ")
  tab.press("b")
  expect tab.is_disabled("Bend it") and progress(tab) == ""
  hang_sign(tab, jazz)
  is_lit = each(false, true)
  tab.click(if is_lit { "Light it" } else { "Trace tube 1" })
  tab.click("Bend it")
  for key in ["l", "up"] { tab.press(key) }
  wait(10s)
  expect progress(tab) == "Tube 1 of 2, 6 runs bare" and tab.count(css(".bare")) == 6
  expect tab.count(css(".stage :is(.tube, .neon, .breath, .open, .slider, .nudge), .rod")) == 0
  expect not tab.is_visible("Level")
  if each(false, true) { tab.click("Leave") } else { tab.press("escape") }
  expect is_glowing(tab) == is_lit and heights(tab) == [0, 2, 1, -1] and tab.is_focused("Bend it")
}

fn go_to(tab: BrowserTab, label: Str, key: Str) {
  for _ in 0..12 {
    if not tab.is_focused(label) { tab.press(key) }
  }

  expect tab.is_focused(label)
}

test "a sign can be bent by keyboard alone, and a screen reader is told each step" {
  tab = open_quiet_tab()
  hang_sign(tab, jazz)
  go_to(tab, "Bend it", "tab")
  tab.press("enter")
  var told = List<Text>()
  (travel, pick) = each(("right", "enter"), ("up", "space"), ("tab", "enter"))
  for label in labels(jazz, jazz_moves) {
    told.append(tab.texts(css(".advice[role=status] .sr-only")))
    go_to(tab, label, travel)
    tab.press(pick)
  }

  expect told == [
    "Bending JAZZ. Tube 1 of 2, 6 runs bare.",
    "Started at the second Z’s lower right end. Tube 1 of 2, 6 runs bare.",
    "Laid down and left, 11 strokes, to the A’s middle right crossing. Tube 1 of 2, 5 runs bare.",
    "Laid left, 1 stroke, to the A’s middle left crossing. Tube 1 of 2, 4 runs bare.",
    "Laid up and right, 2 strokes, to the A’s middle right crossing. Tube 1 of 2, 3 runs bare.",
    "Laid down and right, 1 stroke, to the A’s bottom right end. Tube 1 ends. Tube 2 of 2, 2 runs bare.",
    "Started at the A’s bottom left end. Tube 2 of 2, 2 runs bare.",
    "Laid up and right, 1 stroke, to the A’s middle left crossing. Tube 2 of 2, 1 run bare.",
  ]
  expect tab.is_focused("Play again") and tab.count(css(".breath")) == 1
  wait(10s)
  expect glowing_tubes(tab, ".stage") == drawing_of(jazz_moves)
  expect advice(tab) == "JAZZ is lit with 2 tubes, and 1 to spare. The club is open!"
}

test "the picture has each tube that's laid, the tip and the ways on" {
  tab = open_to_bend(jazz)
  press_knobs(tab, jazz, [hook, tail, from_tail])
  expect is_tip_at(tab, right_crossing) and tab.count(css(".way")) == 3
  expect tab.count(css(".knob .arrow")) == 3 and tab.count(css(".knob")) == 3
  press_knobs(tab, jazz, jazz_moves[2..7])
  expect laid_tubes(tab) == drawing_of(jazz_moves[..7]) and tab.count(css(".bare")) == 1
  tab.click("Undo")
  expect laid_tubes(tab) == drawing_of(jazz_moves[..5]) and tab.count(css(".flame, .way")) == 0
  tab.press("u")
  expect is_tip_at(tab, right_crossing) and progress(tab) == "Tube 1 of 2, 3 runs bare"
  tab.click("Start over")
  expect tab.count(css(".tube, .flame")) == 0 and progress(tab) == "Tube 1 of 2, 6 runs bare"
}

test "running out of tubes is only told at the end, and Undo mends it" {
  tab = open_to_bend(jazz)
  press_knobs(tab, jazz, [hook, from_hook, back(up_left_leg), right_foot, up_right_leg])
  expect prompt(tab) == "Follow an arrow from the tip."
  press_knobs(tab, jazz, [back(from_tail)])
  expect prompt(tab) == "You’re out of tubes, with 2 runs bare. Undo, or start over."
  expect tab.count(css(".neon, .keepsake, .knob")) == 0 and tab.is_focused("Undo")
  tab.click("Hint")
  expect prompt(tab) == "There’s no finishing from here. Take back 1 run."
  tab.click("Undo")
  press_knobs(tab, jazz, [back(peak), bar, back(from_tail)])
  expect traced_sizes(tab) == [7, 15] and is_glowing(tab)
}

test "nothing warns of a bad start but a hint, which lays nothing" {
  tab = open_to_bend(jazz)
  press_knobs(tab, jazz, [left_crossing, bar])
  expect prompt(tab) == "Follow an arrow from the tip."
  press_knobs(tab, jazz, [back(up_right_leg)])
  expect prompt(tab) == "Pick a ringed joint to start tube 2."
  tab.click("Hint")
  expect prompt(tab) == "There’s no finishing from here. Take back 2 runs."
  for control in ["Undo", "Undo", "Hint"] { tab.click(control) }
  expect progress(tab) == "Tube 1 of 2, 6 runs bare" and tab.count(css(".flame")) == 0
  shown = tab.name_of(css(".hinted"))
  expect labels(jazz, [hook, tail, left_foot, right_foot]).has(shown) and prompt(tab) == "{shown}."
}

test "hints lead back to a bowl that was skipped, and on to the end" {
  tab = open_to_bend(murmur)
  expect progress(tab) == "Tube 1 of 1, 5 runs bare"
  press_knobs(tab, murmur, skipping_a_bowl)
  expect prompt(tab) == "You’re out of tubes, with 1 run bare. Undo, or start over."
  tab.press("h")
  expect prompt(tab) == "There’s no finishing from here. Take back 3 runs."
  for control in ["Undo", "Undo", "Undo", "Hint"] { tab.click(control) }
  expect labels(murmur, [first_bowl, back(first_bowl)]).has(tab.name_of(css(".hinted")))
  for _ in 0..4 {
    tab.press("h")
    expect tab.count(css(".wanted")) == 1
    tab.press("enter")
  }

  expect traced_sizes(tab) == [42] and is_glowing(tab)
}
