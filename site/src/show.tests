import test_tabs { BrowserTab, css, open_tab, wait }
import ./drawn { Dot, distance, drawn_tubes, glowing_tubes, head_of_breath }
import ./helpers { advice, choose, hang, is_dark, open_quiet_tab }

with test_tabs

fn start_lighting_blues() -> BrowserTab {
  tab = open_quiet_tab()
  hang(tab, [0, 1, -2, 0, -1])
  tab.click("Light it")
  tab
}

test "a sign can't be lit while it's a tube over the budget" {
  tab = open_tab("/")
  hang(tab, [0, 1, -2, 0, 0])
  expect tab.is_disabled("Light it")
  tab.click("Lower letter 5, S")
  expect tab.is_enabled("Light it") and is_dark(tab)
}

test "the breath lights the tubes in turn, along the route that was shown, and the club opens" {
  tab = open_quiet_tab()
  hang(tab, [0, 1, -2, 0, -1])
  route = drawn_tubes(tab)
  tab.click("Light it")
  wait(1s)
  expect tab.count(css(".stage .core path")) == 1 and tab.count(css(".breath")) == 1
  expect tab.attribute(css(".stage .core path"), "stroke-dasharray") != "1.000 2"
  expect tab.count(css(".open")) == 0
  wait(9s)
  expect advice(tab) == "BLUES is lit with 3 tubes. The club is open!"
  expect tab.count(css(".open")) == 1 and tab.count(css(".breath")) == 0
  expect glowing_tubes(tab, ".stage") == route
  expect tab.attribute(css(".stage > svg"), "aria-label") == "The sign BLUES, lit, in 3 tubes"
}

test "the front of the breath is where the lit glass ends, in each tube" {
  tab = open_quiet_tab()
  hang(tab, [0, 1, -2, 0, -1])
  route = drawn_tubes(tab)
  tab.click("Light it")
  var followed = Set<Int>()
  for _ in 0..30 {
    wait(300ms)
    index = tab.count(css(".stage .core path")) - 1
    if index < 0 { continue }
    dashes = tab.attribute(css(".stage .core .gas-{index}"), "stroke-dasharray") else ""
    share = dashes.cut(' ').0.to_float() else panic("bad dashes")
    if share == 1.0 { continue }
    expect distance(head_of_breath(tab), part_way(route[index], share)) < 1.0
    followed.add(index)
  }

  expect followed.size == 3
}

fn part_way(corners: [Dot], share: F64) -> Dot {
  lengths = List.filled_by(corners.size - 1, i => distance(corners[i], corners[i + 1]))
  var left = share * lengths.sum()
  for i, length in lengths {
    if left <= length {
      (from, to, part) = (corners[i], corners[i + 1], left / length)
      return Dot { x: from.x + (to.x - from.x) * part, y: from.y + (to.y - from.y) * part }
    }

    left -= length
  }

  corners[corners.size - 1]
}

test "moving a letter or changing the word stops the solo for good" {
  tab = start_lighting_blues()
  wait(1s)
  if each(true, false) { tab.click("Raise letter 5, S") } else { choose(tab, "JAZZ") }
  expect is_dark(tab)
  wait(10s)
  expect is_dark(tab) and tab.is_disabled("Light it")
}

test "moving a letter puts the light out, even if the sign is still within the budget" {
  tab = start_lighting_blues()
  wait(10s)
  tab.click("Raise letter 1, B")
  expect is_dark(tab) and tab.is_enabled("Light it")
}

test "a press that moves nothing leaves the sign lit" {
  tab = start_lighting_blues()
  wait(10s)
  tab.press_in("Height of letter 3, U", "down")
  choose(tab, "BLUES")
  expect tab.count(css(".open")) == 1
}

test "playing again in the middle of a solo starts it over" {
  tab = start_lighting_blues()
  wait(5s)
  tab.click("Play again")
  wait(1s)
  expect tab.count(css(".stage .core path")) == 1
}

test "the applause says how the sign compares with the budget and with its best" {
  tab = open_quiet_tab()
  (word, heights, said) = each(
    ("JAZZ", [0, 2, 1, 1][..], "JAZZ is lit with 3 tubes. It can be done with fewer."),
    ("JAZZ", [0, 2, 1, -1][..], "JAZZ is lit with 2 tubes, and 1 to spare. The club is open!"),
    ("MURMUR", [2, -2, 2, 2, -2, 2][..], "One tube of neon! MURMUR is lit in a single breath."),
  )
  choose(tab, word)
  hang(tab, heights)
  tab.click("Light it")
  wait(12s)
  expect advice(tab) == said
}

test "a solo plays to its end with the sound on" {
  set_time_limit(120s)
  tab = start_lighting_blues()
  tab.click("Turn the sound on")
  wait(10s)
  expect tab.count(css(".open")) == 1 and tab.browser_messages().is_empty()
}

test "muting is remembered" {
  tab = open_tab("/")
  tab.click("Turn the sound off")
  tab.reload()
  tab.click("Turn the sound on")
  expect tab.is_visible("Turn the sound off")
}
