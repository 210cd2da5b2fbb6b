import test_tabs { css, wait }
import ./drawn { corners_of, drawn_tubes }
import ./helpers { choose, hang, light_word, open_quiet_tab }

with test_tabs

test "hints lead to the best sign, and each stays until it has been followed" {
  tab = open_quiet_tab()
  tab.click("Hint")
  expect helpers.advice(tab) == "The bender would move letter 2, the L, 1 notch up."
  expect tab.attribute(css(".wanted"), "style") is some(style) and style.contains("50px, -16px")
  tab.click("Raise letter 2, L")
  expect tab.count(css(".wanted")) == 0
  tab.click("Hint")
  expect helpers.advice(tab) == "The bender would move letter 3, the U, 2 notches down."
  tab.click("Lower letter 3, U")
  expect helpers.advice(tab) == "The bender would move letter 3, the U, 1 notch down."
  tab.click("Lower letter 3, U")
  tab.click("Hint")
  tab.click("Lower letter 5, S")
  expect tab.is_disabled("Hint") and tab.is_enabled("Light it")
}

test "each tube can be traced, and together they cover all of the strokes" {
  tab = open_quiet_tab()

  // B has 10 strokes, L has 4, U has 7, E has 4 and a crossbar of 2, and S has 9.
  for index, strokes in [10, 4, 7, 4, 2, 9] {
    tab.click("Trace tube {index + 1}")
    expect helpers.advice(tab)
      .starts_with("Tube {index + 1} covers {strokes} of the sign’s 36 strokes")
    expect tab.count(css(".faded")) == 5 and tab.count(css(".gas-{index} .spark")) == 1
    expect corners_of(tab.attribute(css(".spark"), "d") else "") == drawn_tubes(tab)[index]
  }

  tab.click("Trace tube 6")
  expect tab.count(css(".faded, .spark")) == 0
}

test "a hint or a trace doesn't outlast its sign" {
  tab = open_quiet_tab()
  tab.click(each("Hint", "Trace tube 6"))
  match each("move", "word", "night") {
    "move" => hang(tab, [0, 1, -2, 0, -1])
    "word" => choose(tab, "JAZZ")
    else => tab.click("The night after")
  }

  expect tab.count(css(".wanted, .faded, .spark")) == 0 and tab.count(css(".route")) == 1
}

test "tracing a lit sign only puts it out for the while" {
  tab = open_quiet_tab()
  light_word(tab, "JAZZ", [0, 2, 1, -1])
  wait(1s)
  tab.click("Trace tube 2")
  expect tab.count(css(".spark")) == 1 and tab.count(css(".breath")) == 0
  tab.click("Trace tube 2")
  expect tab.count(css(".open")) == 1
}

test "a lit sign comes back on after a trace, even if the album has another for its word" {
  tab = open_quiet_tab()
  light_word(tab, "JAZZ", [0, 2, 1, -1])
  match each("a worse one here", "another tab's", "another tab's, after a reload") {
    "a worse one here" => light_word(tab, "JAZZ", [0, 2, 1, 1])
    "another tab's" => light_word(open_quiet_tab(), "JAZZ", [-1, 1, 0, -2])
    else => {
      tab.reload()
      light_word(open_quiet_tab(), "JAZZ", [-1, 1, 0, -2])
    }
  }

  wait(12s)
  expect tab.count(css(".open")) == 1
  tab.click("Trace tube 1")
  tab.click("Trace tube 1")
  expect tab.count(css(".open")) == 1
}

test "lighting a sign stops the tracing of its tube" {
  tab = open_quiet_tab()
  hang(tab, [0, 1, -2, 0, -1])
  tab.click("Trace tube 2")
  expect tab.count(css(".rod[aria-pressed=true]")) == 1
  tab.click("Light it")
  expect tab.count(css(".rod[aria-pressed=true]")) == 0
}

test "in a small window, the buttons keep clear of the rack" {
  set_time_limit(120s)
  tab = open_quiet_tab()
  choose(tab, "ENCORE")
  for (width, height) in [(870, 700), (1024, 768), (1366, 600), (1366, 700), (1280, 800)] {
    tab.resize(width, height)
    boxes = tab.bounding_boxes(css(".rod, .buttons button"))
    for index, box in boxes {
      expect box.width >= 8.0 and not boxes[..index].any(earlier => earlier.overlaps(box))
    }
  }
}
