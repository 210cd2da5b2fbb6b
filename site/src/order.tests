import test_tabs { css, open_tab, wait }
import ./helpers { advice, choose, hang, heights, light_word, open_quiet_tab }
import ./save_helpers { entry_text, store_album }

with test_tabs

test "the order gives the subject, the budget, and what each word takes while it's level" {
  tab = open_tab("/")
  expect tab.is_visible("Sounds of jazz")
  expect tab.texts(css(".budget")) == ["The bender has 3 tubes."] and tab.is_visible("budget 3")
  expect tab.texts(css(".word")) == [
    "BLUES 6 tubes", "CROON 4 tubes", "ENCORE 7 tubes", "JAZZ 5 tubes",
    "MURMUR 5 tubes", "RIFF 5 tubes", "SWING 5 tubes", "TUNE 6 tubes",
  ]
  expect tab.texts(css(".odds"))
    == ["4 of these words can meet the budget, and one needs only a single tube."]
}

test "a single tube is only promised when one of the words allows it" {
  expect open_tab("/?night=11").texts(css(".odds")) == ["4 of these words can meet the budget."]
}

test "each word keeps its letters where they were left" {
  tab = open_tab("/")
  hang(tab, [0, 1, -2, 0, 0])
  choose(tab, "JAZZ")
  expect heights(tab) == [0, 0, 0, 0] and tab.texts(css(".count")) == ["5 tubes"]
  expect tab.texts(css(".word[aria-pressed=true]")) == ["JAZZ 5 tubes"]
  expect tab.texts(css(".word"))[0] == "BLUES 4 tubes"
  choose(tab, "BLUES")
  expect heights(tab) == [0, 1, -2, 0, 0]
}

test "the advice and the rack follow a word from too many tubes to its best" {
  tab = open_tab("/")
  choose(tab, "JAZZ")
  expect advice(tab).starts_with("2 tubes too many.")
  expect tab.count(css(".rack .rod")) == 3 and tab.count(css(".excess .rod")) == 2
  expect tab.count(css(".within")) == 0
  hang(tab, [0, 2, 1, 1])
  expect tab.count(css(".within")) == 1
  expect advice(tab) == "Within budget! Light it, or keep going: JAZZ can take fewer still."
  expect tab.is_enabled("Hint")
  expect tab.count(css(".spare")) == 0 and tab.count(css(".excess .rod")) == 0
  hang(tab, [0, 2, 1, -1])
  expect advice(tab) == "Within budget, and as few as JAZZ can take. Light it!"
  expect tab.count(css(".spare")) == 1
}

test "a word is crossed off once its best turns out to be too many" {
  tab = open_tab("/")
  choose(tab, "TUNE")
  expect tab.count(css(".hopeless")) == 0
  hang(tab, [0, -1, -2, 0])
  expect advice(tab) == "TUNE can’t be bent from fewer than 4. Try another word."
  expect tab.texts(css(".hopeless")) == ["TUNE needs 4"]
}

test "a crossed-off word gives its own fewest, even when that's two over the budget" {
  tab = open_tab("/")
  choose(tab, "ENCORE")
  hang(tab, [0, 0, 0, 0, 2, 0])
  expect advice(tab) == "ENCORE can’t be bent from fewer than 5. Try another word."
  expect tab.texts(css(".hopeless")) == ["ENCORE needs 5"] and tab.is_disabled("Hint")
}

test "three tubes are too many on a night that has two" {
  tab = open_quiet_tab("/?night=3")
  choose(tab, "CRANE")
  expect advice(tab).starts_with("3 tubes too many.") and tab.count(css(".excess .rod")) == 3
  hang(tab, [-1, 0, 0, 0, 2])
  expect tab.texts(css(".hopeless")) == ["CRANE needs 3"] and tab.is_disabled("Light it")
  tab.press("l")
  expect tab.count(css(".neon, .within")) == 0
}

test "lighting a sign leads on to the next night, and Back returns to it" {
  tab = open_quiet_tab()
  expect tab.address() == "/?night=1"
  expect not tab.is_visible("On to night 2") and not tab.is_visible("The night before")
  light_word(tab, "JAZZ", [0, 2, 1, -1])
  tab.click("On to night 2")
  wait(10s)
  expect tab.is_visible("The night sky") and tab.count(css(".open, .word.lit")) == 0
  expect tab.is_visible("The night before")
  tab.back()
  expect tab.is_visible("Sounds of jazz") and heights(tab) == [0, 2, 1, -1]
  expect tab.count(css(".open")) == 1
}

test "an address opens its night, with that night's budget" {
  tab = open_tab("/?night=3")
  expect tab.is_visible("Night creatures") and tab.is_visible("budget 2")
  expect tab.texts(css(".budget")) == ["The bender has 2 tubes."]
    and tab.count(css(".rack .rod")) == 2
  expect tab.is_visible("The night after")
  tab.visit("/?night=9999")
  expect tab.is_visible("Night 9999") and not tab.is_visible("The night after")
}

// The page runs as JavaScript, and night.tests only pins what native code deals.
test "the page deals an address the same words, under their own subject" {
  (night, subject, words) = each(
    (12, "Dressed to the nines", "BERET CUFFS GLOVE JEWEL PEARLS SILK TUXEDO VELVET"),
    (13, "Sounds of jazz", "JAM MURMUR PULSE SCALE SCAT SOUL SWING VAMP"),
    (9999, "Night creatures", "CRANE FERRET GECKO GRUB HAWK HOUND PUMA WREN"),
  )
  tab = open_tab("/?night={night}")
  expect tab.texts(css(".order h2")) == [subject] and tab.texts(css(".word b")).join(" ") == words
}

test "an address with no usable night opens the one where the player left off" {
  tab = open_quiet_tab()
  store_album(tab, [entry_text(4, "CAB", [0, 0, 0])])
  tab.visit(each("/", "/?night=0", "/?night=10000", "/?night=soon"))
  expect tab.is_visible("The big city") and tab.address() == "/?night=4"
}
