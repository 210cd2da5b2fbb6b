import test_tabs { css, wait }
import ./drawn { drawn_tubes, portrait_tubes, strokes_in, strokes_of }
import ./helpers { choose, hang, open_quiet_tab }
import ./sign { Height }
import ./bending_helpers
import ./samples

with test_tabs

test "the examples take the tubes that their captions say" {
  tab = open_quiet_tab()
  tab.click("How to play")
  expect tab.texts(css("figcaption b")) == ["2 tubes.", "1 tube.", "2 tubes.", "1 tube."]
  expect tab.count(css(".diagram .contact")) == 3
  tab.click("Back to the sign")
  expect tab.count(css("dialog")) == 0
}

test "the help doesn't promise a saving on the bowl of a B, which is a loop with loose ends" {
  tab = open_quiet_tab()
  hang(tab, [0, -1, 0, 0, 0])
  expect tab.count(css(".contact")) == 1 and tab.texts(css(".count")) == ["6 tubes"]
  tab.click("How to play")
  expect tab.texts(css("figcaption"))[2..] == [
    "2 tubes. An end that meets a corner saves nothing…",
    "1 tube. …unless that glass has no loose ends, like an O.",
  ]
}

test "the bender's own sign is one of the night's words, drawn with the budget's tubes" {
  (night, budget) = each((1, 3), (3, 2))
  tab = open_quiet_tab("/?night={night}")
  words = tab.texts(css(".word b"))
  tab.click("Peek at the bender’s own sign")
  expect tab.count(css(".house .core path")) == budget
  expect words.any(word => tab.has_text(css(".house"), "built {word} from {budget} tubes"))
}

test "Peek shows the whole of the sign that set the budget, and a copy of it can be lit" {
  (night, word, heights, budget) =
    each((1, "BLUES", [0, 1, -2, 0, -1], 3), (3, "LEMUR", [1, 0, 2, -2, 2], 2))
  tab = open_quiet_tab("/?night={night}")
  tab.click("Peek at the bender’s own sign")
  peeked = portrait_tubes(tab, ".house")
  expect peeked.size == budget
    and strokes_in(peeked) == strokes_of(word, heights.map(height => Height(height)))
  expect tab.has_text(css(".house"), "built {word} from {budget} tubes")
  tab.click("Back to the sign")
  choose(tab, word)
  hang(tab, heights)
  expect drawn_tubes(tab) == peeked and tab.is_enabled("Light it")
}

test "going back doesn't give away another night's sign" {
  tab = open_quiet_tab()
  tab.click("The night after")
  tab.click("Peek at the bender’s own sign")
  tab.back()
  expect tab.count(css("dialog")) == 0
}

test "the shortcuts work, but can't light a sign that's over the budget" {
  tab = open_quiet_tab()
  tab.press("l")
  wait(1s)
  expect tab.count(css(".neon")) == 0
  tab.press("h")
  expect tab.count(css(".wanted")) == 1
  hang(tab, [0, 1, -2, 0, -1])
  tab.press("l")
  expect tab.count(css(".breath")) == 1
  tab.press("?")
  expect tab.is_visible("Back to the sign")
}

test "the help explains bending, and closing it by Escape doesn't leave the bending" {
  tab = bending_helpers.open_to_bend(samples.jazz)
  tab.press("?")
  expect tab.is_visible("Bending by hand") and tab.has_text(css(".help"), "press Bend it")
  tab.press("escape")
  expect tab.count(css("dialog")) == 0 and tab.is_visible("Leave")
}

test "the help explains sharing" {
  tab = open_quiet_tab()
  tab.click("How to play")
  expect tab.is_visible("Sharing a sign") and tab.has_text(css(".help"), "press Share")
}
