// What an older page does to work that was saved after it loaded.
import test_tabs { BrowserTab, css, wait }
import ./hands { cards }
import ./helpers { choose, heights, is_glowing, light_word, open_quiet_tab }

with test_tabs

const in_two = [0, 2, 1, -1]
const in_three = [-1, 1, 0, 0]
const link_to_two = "/?night=1&word=JAZZ&hang=0,2,1,-1"

fn reopen_jazz(tab: BrowserTab) {
  tab.reload()
  choose(tab, "JAZZ")
}

test "Play again leaves a better sign that a link brought to another tab" {
  tab = open_quiet_tab()
  light_word(tab, "JAZZ", in_three)
  wait(10s)
  open_quiet_tab(link_to_two).close()
  tab.click("Play again")
  expect tab.count(css(".breath")) == 1 and tab.count(css("dialog")) == 0
  reopen_jazz(tab)
  expect heights(tab) == in_two and not is_glowing(tab) and cards(tab) == ["JAZZ Night 1 · 3 tubes"]
  tab.click("Light it")
  tab.reload()
  expect heights(tab) == in_two and is_glowing(tab) and cards(tab) == ["JAZZ Night 1 · 2 tubes"]
}
