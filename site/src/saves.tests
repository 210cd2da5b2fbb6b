import test_tabs { css, wait }
import ./helpers { advice, heights, light_word, open_quiet_tab }
import ./save_helpers { entry_text, save_text, sketch_text, store_album, store_sketches }

with test_tabs

test "a sign is still lit after a reload, even one in the middle of its solo" {
  tab = open_quiet_tab()
  light_word(tab, "BLUES", [0, 1, -2, 0, -1])
  wait(1s)
  tab.reload()
  expect heights(tab) == [0, 1, -2, 0, -1] and tab.count(css(".open")) == 1
  expect tab.texts(css(".word.lit")) == ["BLUES lit with 3"]
  helpers.choose(tab, "JAZZ")
  expect tab.count(css(".open")) == 0
  helpers.choose(tab, "BLUES")
  expect tab.count(css(".open")) == 1
}

test "a night opens at the word that was lit last, and not at one that was crossed off since" {
  tab = open_quiet_tab()
  light_word(tab, "CROON", [0, 1, -1, -1, 0])
  light_word(tab, "JAZZ", [0, 2, 1, -1])
  helpers.choose(tab, "TUNE")
  helpers.hang(tab, [0, -1, -2, 0])
  tab.reload()
  expect tab.texts(css(".word[aria-pressed=true]")) == ["JAZZ lit with 2"]
}

test "a sign that's within the budget doesn't count until it's lit" {
  tab = open_quiet_tab()
  helpers.hang(tab, [0, 1, -2, 0, -1])
  helpers.choose(tab, "JAZZ")
  helpers.choose(tab, "BLUES")
  expect tab.count(css(".word.lit, .open")) == 0 and tab.is_enabled("Light it")
}

test "a sign that hasn't been lit yet outlasts a reload, and a look at another night" {
  tab = open_quiet_tab()
  helpers.hang(tab, [0, 1, -2, 0, -1])
  if each(true, false) {
    tab.reload()
  } else {
    tab.click("The night after")
    tab.back()
  }

  expect heights(tab) == [0, 1, -2, 0, -1]
  expect tab.count(css(".word.lit, .open, .keepsake")) == 0 and tab.is_enabled("Light it")
}

test "the list counts each lit word once, at its best" {
  tab = open_quiet_tab()
  light_word(tab, "JAZZ", [0, 2, 1, -1])
  light_word(tab, "JAZZ", [0, 2, 1, 1])
  expect tab.texts(css(".word.lit")) == ["JAZZ lit with 2"]
  expect tab.texts(css(".odds strong")) == ["You’ve lit 1."]
  light_word(tab, "BLUES", [0, 1, -2, 0, -1])
  light_word(tab, "CROON", [0, 1, -1, -1, 0])
  light_word(tab, "MURMUR", [2, -2, 2, 2, -2, 2])
  expect tab.texts(css(".odds strong")) == ["You’ve lit them all!"]
}

test "a hopeless word stays crossed off, and isn't counted as lit" {
  tab = open_quiet_tab()
  helpers.choose(tab, "TUNE")
  helpers.hang(tab, [0, -1, -2, 0])
  tab.click("Level")
  tab.reload()
  expect tab.texts(css(".hopeless")) == ["TUNE needs 4"] and tab.count(css(".odds strong")) == 0
}

test "two tabs each light a sign, and both are kept" {
  (one, other) = (open_quiet_tab(), open_quiet_tab())
  light_word(one, "BLUES", [0, 1, -2, 0, -1])
  light_word(other, "JAZZ", [0, 2, 1, -1])
  wait(10s)
  for tab in [one, other] {
    expect tab.texts(css(".word.lit")) == ["BLUES lit with 3", "JAZZ lit with 2"]
  }
}

test "two tabs take turns to work on a word each, and neither's work is lost" {
  (one, other) = (open_quiet_tab(), open_quiet_tab())
  helpers.choose(other, "JAZZ")
  one.click("Raise letter 2, L")
  other.click("Lower letter 1, J")
  one.click("Lower letter 3, U")
  other.reload()
  expect heights(other) == [0, 1, -1, 0, 0]
  helpers.choose(other, "JAZZ")
  expect heights(other) == [-1, 0, 0, 0]
}

test "a saved sign that's damaged, or over the budget, isn't shown as lit" {
  tab = open_quiet_tab()
  damaged = each([0, 0][..], [0, 9, 0, 0, 0][..], [0, 0, 0, 0, 0][..])
  store_album(tab, [entry_text(1, "BLUES", damaged)])
  tab.reload()
  expect tab.count(css(".word.lit, .open")) == 0 and advice(tab).starts_with("3 tubes too many.")
  expect tab.count(css(".neon")) == 0 and tab.is_visible("Each sign that you light will hang here.")
}

test "one damaged sign doesn't take the others with it" {
  tab = open_quiet_tab()
  entries = [entry_text(1, "JAZZ", [0, 2, 1, -1]), entry_text(1, "CROON", [0, 9, -1, -1, 0])]
  store_album(tab, entries)
  tab.reload()
  expect tab.texts(css(".word.lit")) == ["JAZZ lit with 2"]
  light_word(tab, "BLUES", [0, 1, -2, 0, -1])
  tab.reload()
  expect tab.texts(css(".word.lit")) == ["BLUES lit with 3", "JAZZ lit with 2"]

  // The damaged sign could still be mended by hand.
  expect tab.stored(:local, "album.replaced") == save_text(entries)
}

test "one damaged sketch doesn't take the others with it" {
  tab = open_quiet_tab()
  store_sketches(tab, [sketch_text(1, "BLUES", [0, 1, -2, 0, 0]), sketch_text(1, "JAZZ", [0, 2])])
  tab.reload()
  expect heights(tab) == [0, 1, -2, 0, 0] and tab.texts(css(".word")).has("JAZZ 5 tubes")
}

test "a sign still lights when it can't be saved" {
  tab = open_quiet_tab()
  tab.set_storage_full(true)
  light_word(tab, "BLUES", [0, 1, -2, 0, -1])
  wait(10s)
  expect tab.count(css(".open")) == 1
}

test "the page says so each time that a sign can't be saved, even after its notice is dismissed" {
  set_time_limit(120s)
  tab = open_quiet_tab()
  helpers.choose(tab, "JAZZ")
  helpers.hang(tab, [0, 2, 1, -1])
  tab.set_storage_full(true)
  for button in ["Light it", "Play again", "Play again"] {
    expect not tab.screen().contains("be saved on this device")
    tab.click(button)
    expect tab.screen().contains("be saved on this device")
    tab.click("Dismiss")
    wait(1s)
  }
}
