import random
import test_tabs { css, open_tab, wait }
import ./alphabet { Word }
import ./drawn { center_of, dot, dots, drawn_tubes, fewest_by_euler, strokes_in, strokes_of }
import ./helpers { hang, heights, open_quiet_tab }
import ./sign { Height }
import ./bending_helpers
import ./samples

with test_tabs

test "README.md's first sign lights as it says" {
  tab = open_quiet_tab("/?night=1")
  expect tab.texts(css(".budget")) == ["The bender has 3 tubes."]
  helpers.choose(tab, "JAZZ")
  expect tab.texts(css(".count")) == ["5 tubes"]
  for arrow in [
    "Raise letter 2, A", "Raise letter 2, A", "Raise letter 3, Z", "Lower letter 4, Z",
  ] {
    tab.click(arrow)
  }

  expect tab.texts(css(".count")) == ["2 tubes"]
  tab.click("Light it")
  wait(10s)
  expect helpers.advice(tab) == "JAZZ is lit with 2 tubes, and 1 to spare. The club is open!"
  expect tab.is_visible("Your signs") and bending_helpers.cards(tab) == ["JAZZ Night 1 · 2 tubes"]
}

test "the count follows the letters as they're nudged" {
  tab = open_tab("/")
  expect tab.texts(css(".count")) == ["6 tubes"] and tab.is_disabled("Level")

  // The foot of the L meets the serif of the U.
  tab.click("Raise letter 2, L")
  tab.click("Lower letter 3, U")
  tab.click("Lower letter 3, U")
  expect heights(tab) == [0, 1, -2, 0, 0] and tab.is_disabled("Lower letter 3, U")
  expect tab.texts(css(".count")) == ["4 tubes"]
  tab.click("Level")
  expect heights(tab) == [0, 0, 0, 0, 0] and tab.texts(css(".count")) == ["6 tubes"]
}

test "the arrow keys pick a letter and move it, as far as the frame" {
  tab = open_tab("/")
  tab.focus("Height of letter 1, B")
  for key in ["left", "down", "right", "up", "up", "up"] { tab.press(key) }
  expect heights(tab) == [-1, 2, 0, 0, 0]
  expect tab.attribute("Height of letter 1, B", "aria-valuetext") == "1 down"
  expect tab.attribute("Height of letter 2, L", "aria-valuetext") == "2 up"
  expect tab.is_disabled("Raise letter 2, L")
  tab.press("down")
  expect tab.is_enabled("Raise letter 2, L")
}

test "the tubes that are drawn cover each stroke of the letters once" {
  tab = open_tab("/")
  hang(tab, [0, 2, -1, 1, 0])
  tubes = drawn_tubes(tab)
  expect tubes.size == 3 and tab.count(css(".route .tip")) == 6

  for index, tube in tubes {
    expect center_of(tab, ".gas-{index} .tip:first-of-type") == tube[0]
    expect center_of(tab, ".gas-{index} .tip:last-of-type") == tube[tube.size - 1]
  }

  // These are worked out by hand, at 5 across and 8 down for each step of the letters' grid.
  expect strokes_in(tubes) == strokes_in(
    [
      "0,32 10,32 35,32 50,16 35,0 10,0 10,32 10,64 35,64 50,48 35,32",
      "50,-32 60,-32 60,32 95,32 100,16",
      "100,16 110,16 110,64 120,80 140,80 150,64 150,16 160,16",
      "210,-16 170,-16 170,16 170,48 210,48",
      "160,16 170,16 210,16",
      "260,16 245,0 225,0 210,16 225,32 245,32 260,48 245,64 225,64 210,48",
    ].map(dots)
  )
}

// picture.tests tries many more signs in this way, without a page.
test "on each subject's night, the page draws each stroke once, with the tubes that Euler's rule gives" {
  set_time_limit(120s)
  night = each(1..=12)
  tab = open_tab("/?night={night}")
  var rng = random.new(night)
  word = Word.of(tab.texts(css(".word b"))[rng.below(8)]) else panic("not a word")
  var wanted = List<Height>()
  for _ in 0..word.size { wanted.push(rng.below(5) - 2) }
  helpers.choose(tab, word)
  hang(tab, wanted.map(height => Int(height)))
  tubes = drawn_tubes(tab)
  expect strokes_in(tubes) == strokes_of(word, wanted)
  expect tubes.size == fewest_by_euler(strokes_in(tubes))
  count = tubes.size.with_noun("tube", "tubes")
  expect tab.texts(css(".count")) == [count] and tab.count(css("button.rod")) == tubes.size
  expect tab.attribute(css(".stage > svg"), "aria-label") == "The sign {word}, unlit, in {count}"
  expect tab.is_enabled("Light it") == (tubes.size <= tab.count(css(".rack .rod")))
}

test "a ring has no loose ends, and only letters that touch are marked as touching" {
  tab = open_tab("/")
  helpers.choose(tab, "CROON")

  // The two Os touch and make one ring. C, R and N each stand alone.
  expect drawn_tubes(tab).size == 4 and tab.count(css(".tip")) == 6
  expect tab.count(css(".contact")) == 1
  expect center_of(tab, ".contact") == dot("160,32")
}

test "the dotted lines are where the letters can touch" {
  tab = open_tab("/")
  seams = List.filled_by(
    tab.count(css(".seam")),
    i => tab.attribute(css(".seam:nth-of-type({i + 1})"), "x1") else "",
  )

  // B and L are 10 steps wide, U is 12 and E is 10.
  expect seams == ["50", "100", "160", "210"]
}

test "the arrow keys carry on from the letter that was last nudged" {
  tab = open_tab("/")
  tab.click("Lower letter 3, U")
  tab.click("Lower letter 3, U")
  tab.click("Lower letter 5, S")
  tab.press("down")
  expect heights(tab) == [0, 0, -2, 0, -2]
}

test "an arrow stays under the pointer, even when its letter is scrolled out of sight" {
  set_time_limit(120s)
  tab = open_tab("/")
  tab.resize(844, each(390, 530))
  arrow = "Lower letter 1, B"
  tab.scroll_by(css("h1"), 0.0, tab.bounding_box(arrow).y - each(10.0, 150.0))
  wait(1s)
  before = tab.bounding_box(arrow)
  tab.click(arrow)
  wait(1s)
  expect tab.bounding_box(arrow) == before
  tab.press("down")
  expect heights(tab) == [-2, 0, 0, 0, 0]
}

test "each rail lies over its letter, and the page fits the screen" {
  set_time_limit(120s)
  tab = open_tab("/")
  tab.resize(each(320, 1366), 600)
  helpers.choose(tab, "ENCORE")
  hang(tab, [2, -2, 2, -2, -2, 2])
  wait(1s)
  rails = tab.bounding_boxes(css(".slider"))
  letters = tab.bounding_boxes(css(".letter"))
  for index, letter in letters {
    expect (letter.x + letter.width / 2.0 - rails[index].x - rails[index].width / 2.0).abs() < 3.0
  }

  // The first letter is at the top of the frame, and the second is at the bottom.
  expect (letters[0].y - rails[0].y).abs() < 3.0
  expect (letters[1].y + letters[1].height - rails[1].y - rails[1].height).abs() < 3.0
  expect not tab.overflows_horizontally(css("html"))
    and not tab.overflows_horizontally(css(".desk"))
}

test "no run of clicks and reloads breaks the page" {
  set_time_limit(300s)
  tab = open_quiet_tab()
  helpers.light_word(tab, "JAZZ", [0, 2, 1, -1])
  tab.run_random_steps(150)
}

test "no run of clicks and reloads breaks the bending" {
  set_time_limit(300s)
  tab = bending_helpers.open_to_bend(each(samples.jazz, samples.croon))
  for _ in 0..6 {
    tab.run_random_steps(10)
    tab.press("b")
  }
}
