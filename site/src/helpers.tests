// Steps and readings that the page tests share.
import test_tabs { BrowserTab, css, open_blank_tab }

// With no sound and few frames, a solo can be played in the simulated browser, which is far
// quicker. Tabs share their storage unless they're in different browsers.
pub fn open_quiet_tab(
  address: Str = "/",
  browser: Str = "tab",
  size: (Int, Int)? = none,
  has_touch: Bool = false,
) -> BrowserTab {
  tab = open_blank_tab(browser: browser)
  if has_touch { tab.add_touch_screen() }
  tab.store(:local, "muted", "true")
  tab.visit(address)
  tab.set_frame_rate(10)
  if size is some((width, height)) { tab.resize(width, height) }
  tab
}

pub fn heights(tab: BrowserTab) -> List<Int> {
  List.filled_by(tab.count(css(".slider")), index => {
    tab.attribute(css("#letter-{index}"), "aria-valuenow")?.to_int() else panic("no height")
  })
}

// Hangs the letters at these heights, by the arrow keys.
pub fn hang(tab: BrowserTab, wanted: [Int]) {
  for index, height in heights(tab) {
    key = if wanted[index] > height { "up" } else { "down" }
    for _ in 0..(wanted[index] - height).abs() { tab.press_in(css("#letter-{index}"), key) }
  }
}

pub fn choose(tab: BrowserTab, word: Str) { tab.click(css(".word b", text: word)) }

pub fn advice(tab: BrowserTab) -> Text { tab.texts(css(".advice")).join(" ") }

pub fn light_word(tab: BrowserTab, word: Str, wanted: [Int]) {
  choose(tab, word)
  hang(tab, wanted)
  tab.click("Light it")
}

// Whether the sign on the wall is lit, with no solo still playing.
pub fn is_glowing(tab: BrowserTab) -> Bool {
  tab.count(css(".stage .neon")) == 1 and tab.count(css(".open")) == 1
}

// Whether it's shown on the bench, with no light and no solo.
pub fn is_dark(tab: BrowserTab) -> Bool {
  tab.count(css(".stage .neon, .breath, .open")) == 0 and tab.count(css(".route")) == 1
}
