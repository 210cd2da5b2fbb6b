import test_tabs { BrowserTab, css, wait }
import ./drawn { drawn_tubes, glowing_tubes }
import ./bending_helpers { bend_by_hand, cards, drawing_of, hang_sign, traced_sizes }
import ./helpers { heights, is_glowing, light_word, open_quiet_tab }
import ./samples { jazz, jazz_in_three, jazz_in_three_moves, jazz_moves }

with test_tabs

fn share(tab: BrowserTab) -> Text {
  tab.click("Share")
  link = tab.value("Link")
  tab.click("Back to the sign")
  link
}

// Each of a test's browsers has a host of its own under page.test.
fn path_of(link: Str) -> Text {
  link.cut_text("page.test").1 else panic("{link} isn't the page's whole address")
}

test "only a glowing sign offers Share, whose link opens that sign in a new browser" {
  tab = open_quiet_tab()
  hang_sign(tab, jazz)
  expect not tab.is_visible("Share")
  tab.click("Light it")
  wait(1s)
  expect not tab.is_visible("Share")
  wait(10s)
  lit = glowing_tubes(tab, ".stage")
  tab.click("Share")
  link = tab.value("Link")
  expect link.starts_with("https://page.test/?night=1&word=JAZZ&hang=0,2,1,-1&route=")
  tab.click("Copy link")
  expect tab.copied() == link and tab.is_visible("Copied.")
  tab.click("Back to the sign")
  tab.click("Raise letter 1, J")
  expect not tab.is_visible("Share")
  friend = open_quiet_tab(path_of(link), browser: "friend")
  expect heights(friend) == [0, 2, 1, -1]
    and not is_glowing(friend)
    and not friend.is_visible("Share")
  expect drawn_tubes(friend) == lit and lit.size == 2
  expect cards(friend) == [] and friend.address() == "/?night=1"
}

test "my route reaches a friend, and from them another" {
  tab = open_quiet_tab("/?night=25")
  bend_by_hand(tab, jazz, jazz_moves)
  wait(10s)
  friend = open_quiet_tab(path_of(share(tab)), browser: "friend")
  expect friend.is_visible("Night 25") and traced_sizes(friend) == [15, 7]
  friend.click("Light it")
  wait(10s)
  if each(false, true) { friend.reload() }
  expect drawn_tubes(open_quiet_tab(path_of(share(friend)), browser: "another"))
    == drawing_of(jazz_moves)
}

test "the link has the sign on my wall, even if the gallery has a better one" {
  tab = open_quiet_tab()
  light_word(tab, "JAZZ", [0, 2, 1, -1])
  bend_by_hand(tab, jazz_in_three, jazz_in_three_moves)
  wait(10s)
  friend = open_quiet_tab(path_of(share(tab)), browser: "friend")
  expect drawn_tubes(friend) == drawing_of(jazz_in_three_moves)
}

fn open_glowing_tab() -> BrowserTab {
  tab = open_quiet_tab()
  light_word(tab, "JAZZ", [0, 2, 1, -1])
  tab.reload()
  tab
}

test "a sign can be shared by keyboard alone" {
  tab = open_glowing_tab()
  tab.focus("Trace tube 2")
  for key in ["tab", "enter", "enter"] { tab.press(key) }
  expect tab.copied() == tab.value("Link")
  tab.press("escape")
  expect tab.count(css("dialog")) == 0 and tab.is_focused("Share")
}

type RefusingCopier {}

RefusingCopier is Copier {
  fn write(self, _text: Str) -> Copier.write { :refused }
}

test "if the browser refuses to copy, the page says so, and the link can still be selected"
    with Copier = RefusingCopier {} {
  tab = open_glowing_tab()
  tab.click("Share")
  tab.click("Copy link")
  expect tab.texts(css("dialog [role=status]"))
    == ["This browser wouldn’t copy it. Select the link, and copy it yourself."]
  for _ in 0..2 { tab.press("shift+tab") }
  expect tab.is_focused("Link") and tab.value("Link").contains("word=JAZZ")
}

test "going back closes the dialog, even to another glowing sign" {
  tab = open_glowing_tab()
  tab.click("The night after")
  light_word(tab, "STARS", [0, 0, 1, 1, 0])
  wait(10s)
  tab.click("Share")
  tab.back()
  expect tab.count(css("dialog")) == 0 and share(tab).contains("?night=1&word=JAZZ&")
}
