// The page on a short, wide screen, such as a phone on its side.
import test_tabs { BrowserTab, css, wait }
import ./bending_helpers { bend_by_hand, hang_sign, press_knobs }
import ./helpers { choose, hang, light_word, open_quiet_tab }
import ./samples { first_bowl, murmur, skipping_a_bowl }

with test_tabs

type Phone { tab: BrowserTab, width: F64, height: F64 }

fn Phone.new(width: Int, height: Int, address: Str = "/") -> Phone {
  Phone {
    tab: open_quiet_tab(address, size: (width, height)),
    width: F64(width),
    height: F64(height),
  }
}

const saxophonist = "g:has(> .swaying)"

// What someone has to see together in order to play.
const workshop_parts = [
  ".board",
  ".slider",
  ".nudge",
  saxophonist,
  ".count",
  ".tally small",
  ".rack",
  ".rod",
  ".advice",
  ".buttons button",
]

// The parts that aren't wholly on the screen.
fn Phone.out_of_sight(self, parts: [Str] = workshop_parts) -> List<Text> {
  parts.map(part => "{part}").filter(part => {
    @tab.bounding_boxes(css(part)).any(box => {
      box.x < 0.0 or box.y < 0.0 or box.x + box.width > @width or box.y + box.height > @height
    })
  })
}

fn Phone.top_of(self, part: Str) -> F64 { @tab.bounding_box(css(part)).y }

fn Phone.scroll_to(self, part: Str) {
  @tab.scroll_by(css("h1"), 0.0, @top_of(part).floor())
  wait(1s)
}

fn Phone.letter_height(self) -> F64 { @tab.bounding_boxes(css(".letter"))[0].height }

// Tabs share a window, so this has to come before another phone is opened.
fn upright_letter_height(address: Str, word: Str) -> F64 {
  phone = Phone(390, 844, address)
  choose(phone.tab, word)
  phone.letter_height()
}

test "the sign and the desk fit on a phone on its side, and stay in sight through the solo" {
  set_time_limit(120s)
  (width, height) = each((667, 375), (844, 390), (932, 430))
  phone = Phone(width, height)
  tab = phone.tab
  choose(tab, "JAZZ")
  hang(tab, [0, 2, 1, -1])
  phone.scroll_to(".stage")
  expect tab.texts(css(".count, .tally small")) == ["2 tubes", "budget 3"]
  expect tab.count(css(".nudge")) == 8 and phone.out_of_sight() == []
  top = phone.top_of("header")
  tab.click("Light it")
  for _ in 0..8 {
    expect phone.top_of("header") == top and phone.out_of_sight() == []
    wait(1s)
  }

  expect tab.count(css(".open")) == 1
}

test "choosing a word on a phone on its side brings its sign into sight, at its upright size" {
  set_time_limit(120s)
  upright = upright_letter_height("/", "ENCORE")
  phone = Phone(667, 375)
  tab = phone.tab
  phone.scroll_to(".words")
  choose(tab, "ENCORE")
  wait(1s)
  expect tab.texts(css(".count")) == ["7 tubes"] and tab.count(css(".rod")) == 7
  expect tab.count(css(".letter")) == 6 and phone.out_of_sight() == []
  expect not tab.overflows_horizontally(css("html"))
  expect phone.letter_height() >= upright
}

// The parts are all on the screen, and none is hidden behind another or squeezed away.
fn Phone.expect_playable(self, parts: [Str] = workshop_parts) {
  expect @out_of_sight(parts: parts) == []
  expect not @tab.overflows_horizontally(css("html, .desk, .buttons button, .word"))
  boxes = @tab.bounding_boxes(css(".stage, .tally p, .rod, .share, .advice, .buttons button"))
  for index, box in boxes {
    expect box.width >= 8.0 and not boxes[..index].any(earlier => earlier.overlaps(box))
  }
}

// SHAKER can take 11 tubes, which no listed word beats, and CUMULUS is as long as any.
test "on any short, wide screen, all that play needs is in sight, whatever the desk shows" {
  set_time_limit(120s)
  (width, height) =
    each((568, 320), (640, 360), (667, 300), (740, 360), (861, 412), (915, 480), (1280, 500))
  upright = upright_letter_height("/?night=43", "CUMULUS")
  phone = Phone(width, height, "/?night=92")
  tab = phone.tab
  phone.scroll_to(".words")
  choose(tab, "SHAKER")
  hang(tab, [0, 0, -1, -2, -1, -2])
  expect tab.count(css(".rod")) == 11
  phone.expect_playable()
  for control in ["Hint", "Trace tube 11", "Level"] {
    tab.click(control)
    phone.expect_playable()
  }

  tab.visit("/?night=43")
  phone.scroll_to(".words")
  choose(tab, "CUMULUS")
  phone.expect_playable()
  expect phone.letter_height() >= upright
}

test "on a short, wide screen, each way of choosing a sign leaves it in sight" {
  set_time_limit(120s)
  (width, height) = each((568, 320), (844, 390))
  phone = Phone(width, height)
  tab = phone.tab
  light_word(tab, "JAZZ", [0, 2, 1, -1])

  // The first is the word that's already chosen, and the last is on another night.
  for target in [".word.lit", ".words li:last-child button", ".keepsake", ".onward", ".keepsake"] {
    phone.scroll_to(target)
    tab.click(css(target))
    wait(1s)
    if target == ".onward" { continue }
    phone.expect_playable()
  }
}

test "on a phone on its side, a card's question fits, and a yes brings the sign into sight" {
  set_time_limit(120s)
  phone = Phone(667, 375)
  tab = phone.tab
  light_word(tab, "JAZZ", [-1, 1, 0, 0])
  hang(tab, [-1, 1, 0, -2])
  phone.scroll_to(".keepsake")
  top = phone.top_of(".stage")
  tab.click(css(".keepsake"))
  wait(1s)
  question = tab.bounding_box(css("dialog"))
  expect question.y >= 0.0 and question.y + question.height <= phone.height
  tab.click("Keep my work")
  expect phone.top_of(".stage") == top
  tab.click(css(".keepsake"))
  tab.click("Replace it")
  wait(1s)
  phone.expect_playable()
}

test "on a taller screen, the desk is under the sign, and choosing a word scrolls nothing" {
  set_time_limit(120s)
  (width, height) = each((320, 480), (390, 844), (800, 600), (1366, 600))
  phone = Phone(width, height)
  stage = phone.tab.bounding_box(css(".stage"))
  expect phone.top_of(".desk") > stage.y + stage.height
  phone.scroll_to(".words")
  top = phone.top_of("header")
  choose(phone.tab, "ENCORE")
  wait(1s)
  expect phone.top_of("header") == top
}

test "on a phone, the sign and all the controls for bending are in sight together" {
  set_time_limit(120s)
  (width, height) = each((667, 375), (568, 320), (667, 300), (932, 430), (390, 844), (320, 640))
  phone = Phone(width, height)
  tab = phone.tab
  hang_sign(tab, murmur)
  phone.expect_playable()
  expect tab.bounding_box("Bend it").y == tab.bounding_box("Light it").y
  tab.click("Bend it")
  top = phone.top_of(".stage")
  parts = [".board", ".count", ".tally small", ".advice", ".buttons button, .knob"]
  for move in skipping_a_bowl {
    tab.click("Hint")
    phone.expect_playable(parts: parts)
    press_knobs(tab, murmur, [move])
    phone.expect_playable(parts: parts)
  }

  expect phone.top_of(".stage") == top
  for control in ["Start over", "Leave"] { tab.click(control) }
  bend_by_hand(tab, murmur, skipping_a_bowl[..2] + [first_bowl] + skipping_a_bowl[2..])
  expect tab.texts(css(".word.lit")) == ["MURMUR lit with 1 by hand"]
  phone.expect_playable()
}

test "a glowing sign, Share and the desk are in sight together, and a finger can copy the link" {
  set_time_limit(120s)
  (width, height) = each(
    (390, 844),
    (667, 375),
    (568, 320),
    (621, 320),
    (667, 300),
    (320, 640),
    (385, 700),
    (920, 700),
  )
  phone = Phone(width, height, "/?night=1&word=MURMUR&hang=2,-2,2,2,-2,2")
  tab = phone.tab
  light_word(tab, "MURMUR", [2, -2, 2, 2, -2, 2])
  before = tab.bounding_box(css(".tally"))
  wait(15s)
  phone.expect_playable(parts: [".board", ".count", ".advice", ".desk button"])
  expect tab.bounding_box(css(".tally")) == before
  expect tab.bounding_box("Share").width >= 40.0 and tab.bounding_box("Share").height >= 40.0
  tab.tap("Share")
  wait(1s)
  tab.tap("Copy link")
  expect phone.out_of_sight(parts: ["dialog", "dialog :is(textarea, p, button)"]) == []
  expect tab.copied() == tab.value("Link")
}

test "on a short, wide screen, a link's sign opens in sight" {
  phone = Phone(568, 320)
  phone.tab.visit("/?night=1&word=MURMUR&hang=2,-2,2,2,-2,2")
  wait(1s)
  phone.expect_playable()
}
