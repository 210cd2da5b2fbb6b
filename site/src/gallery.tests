import test_tabs { css, wait }
import ./helpers { choose, hang, heights, light_word, open_quiet_tab }

with test_tabs

test "the gallery has the lit signs, newest first, and no crossed-off ones" {
  tab = open_quiet_tab()
  expect tab.is_visible("Each sign that you light will hang here.")
  light_word(tab, "JAZZ", [0, 2, 1, -1])
  choose(tab, "TUNE")
  hang(tab, [0, -1, -2, 0])
  light_word(tab, "MURMUR", [2, -2, 2, 2, -2, 2])
  expect tab.texts(css(".caption")) == ["MURMUR Night 1 · 1 tube", "JAZZ Night 1 · 2 tubes"]
  expect tab.count(css(".single .core path")) == 1 and tab.count(css(".gallery .core path")) == 3
}

test "a sign in the gallery goes back on the wall, from any night and whatever was done to it" {
  tab = open_quiet_tab()
  light_word(tab, "JAZZ", [0, 2, 1, -1])
  light_word(tab, "BLUES", [0, 1, -2, 0, -1])
  choose(tab, "JAZZ")
  tab.click("Level")
  if each(true, false) { tab.click("The night after") }
  tab.click(css(".caption b", text: "JAZZ"))
  wait(1s)
  expect tab.address() == "/?night=1" and heights(tab) == [0, 2, 1, -1]
  expect tab.count(css(".open")) == 1
}

test "a long gallery shows its older signs when asked" {
  tab = open_quiet_tab()
  entries =
    List.filled_by(13, i => `{"word":"OWL","is_lit":true,"heights":[0,0,0],"night":` + "{i + 1}}")
  tab.store(:local, "album", `{"entries":[` + entries.join(",") + "]}")
  expect tab.count(css(".keepsake")) == 12
  tab.click("Show older signs")
  expect tab.texts(css(".caption")).last() == "OWL Night 1 · 2 tubes"
  expect not tab.is_visible("Show older signs")
}
