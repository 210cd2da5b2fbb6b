import test_tabs { BrowserTab, css, wait }
import ./album { read_album }
import ./drawn { drawn_tubes, glowing_tubes, portrait_tubes, strokes_in, strokes_of }
import ./helpers { choose, hang, heights, is_glowing, light_word, open_quiet_tab }
import ./samples { also_in_three, also_in_two, in_three, in_two, jazz }
import ./save_helpers { entry_text, save_text, sketch_text, store_album, store_sketches }

with test_tabs

test "the gallery has the lit signs, newest first, and no crossed-off ones" {
  tab = open_quiet_tab()
  expect tab.is_visible("Each sign that you light will hang here.")
  light_word(tab, "JAZZ", in_two)
  choose(tab, "TUNE")
  hang(tab, [0, -1, -2, 0])
  light_word(tab, "MURMUR", [2, -2, 2, 2, -2, 2])
  expect tab.texts(css(".caption")) == ["MURMUR Night 1 · 1 tube", "JAZZ Night 1 · 2 tubes"]
  expect tab.count(css(".single .core path")) == 1 and tab.count(css(".gallery .core path")) == 3
}

test "each sign in the gallery glows from end to end, along the route that was on the bench" {
  tab = open_quiet_tab()
  hang(tab, [0, 1, -2, 0, -1])
  blues = drawn_tubes(tab)
  tab.click("Light it")
  choose(tab, "MURMUR")
  hang(tab, [2, -2, 2, 2, -2, 2])
  murmur = drawn_tubes(tab)
  tab.click("Light it")

  // The gallery has to draw what was saved, and not what's on the wall now.
  tab.click("Level")
  if each(true, false) { tab.click("The night after") }
  expect portrait_tubes(tab, ".gallery li:nth-child(1)") == murmur
  expect portrait_tubes(tab, ".gallery li:nth-child(2)") == blues
  expect strokes_in(murmur) == strokes_of("MURMUR", [2, -2, 2, 2, -2, 2])
}

test "a sign in the gallery goes back on the wall, from any night and whatever was done to it" {
  tab = open_quiet_tab()
  light_word(tab, "JAZZ", in_two)
  light_word(tab, "BLUES", [0, 1, -2, 0, -1])
  choose(tab, "JAZZ")
  tab.click("Level")
  if each(true, false) { tab.click("The night after") }
  tab.click(css(".caption b", text: "JAZZ"))
  wait(1s)
  expect tab.address() == "/?night=1" and heights(tab) == in_two
  expect tab.count(css(".open")) == 1
  expect strokes_in(glowing_tubes(tab, ".stage")) == strokes_of("JAZZ", jazz.heights)
}

// The bender's own signs for the first thirteen nights.
const house_signs: List<(Text, List<Int>)> = [
  ("BLUES", [0, 1, -2, 0, -1]),
  ("STARS", [0, 0, 1, 1, 0]),
  ("LEMUR", [1, 0, 2, -2, 2]),
  ("NEON", [-2, 0, 0, 0]),
  ("CORN", [0, -1, 0, 0]),
  ("BOSSA", [0, -1, -2, 0, 1]),
  ("STORM", [0, 0, 1, 0, 0]),
  ("GLASS", [0, -1, 0, -1, 1]),
  ("SUGAR", [0, -1, -1, 0, 0]),
  ("SURF", [-1, -2, 2, 0]),
  ("REED", [0, -2, 0, 0]),
  ("JEWEL", [-2, 0, -2, 0, 0]),
  ("VAMP", [-2, 0, 0, 0]),
]

fn house_entries(count: Size) -> List<Text> {
  List.filled_by(count, i => entry_text(i + 1, house_signs[i].0, house_signs[i].1))
}

test "a long gallery shows its older signs when asked" {
  tab = open_quiet_tab()
  store_album(tab, [entry_text(1, "JAZZ", in_two)] + house_entries(13))
  expect tab.count(css(".keepsake")) == 12
  expect tab.texts(css(".caption")).first() == "VAMP Night 13 · 2 tubes"
  tab.click("Show older signs")
  expect tab.texts(css(".caption"))[12..] == ["BLUES Night 1 · 3 tubes", "JAZZ Night 1 · 2 tubes"]
  expect tab.texts(css(".keepsake.mood-2 b")) == ["VAMP", "GLASS", "LEMUR"]
  expect not tab.is_visible("Show older signs")
}

test "a saved sign that its night wouldn't accept takes no place in the gallery" {
  tab = open_quiet_tab()

  // JAZZ takes 5 tubes. CRANE takes 3, on a night that has 2. OWL takes 2, but isn't on the list.
  refused = each(
    entry_text(1, "JAZZ", [0, 0, 0, 0]),
    entry_text(3, "CRANE", [-1, 0, 0, 0, 2]),
    entry_text(1, "OWL", [0, 0, 0]),
  )
  store_album(tab, [refused] + house_entries(12) + [refused])
  expect tab.texts(css(".caption b")) == house_signs[..12].reversed().map(((word, _)) => "{word}")
  expect not tab.is_visible("Show older signs")
}

// What a sign may be after an edit by hand, or after another version of the page has saved it.
table Damage    | text: Str {
  too_high      | `{"night":1,"word":"JAZZ","heights":[0,3,1,-1],"is_lit":true}`
  too_few       | `{"night":1,"word":"JAZZ","heights":[0,2],"is_lit":true}`
  small_letters | `{"night":1,"word":"jazz","heights":[0,2,1,-1],"is_lit":true}`
  no_such_night | `{"night":10000,"word":"JAZZ","heights":[0,2,1,-1],"is_lit":true}`
  wrong_type    | `{"night":"1","word":"JAZZ","heights":[0,2,1,-1],"is_lit":true}`
  field_missing | `{"night":1,"word":"JAZZ"}`
  not_a_sign    | "null"
}

test "just the sound signs are read, whatever is saved between them" (damages: [Damage?; 4]) {
  var entries = List<Text>(), sound = List<Text>()
  for i, entry in house_entries(4) {
    entries.push(damages[i].map(damage => "{damage.text}") else entry)
    if damages[i] is none { sound.push(house_signs[i].0) }
  }

  album = read_album(save_text(entries)) else panic("unreadable")
  expect album.entries.map(entry => "{entry.word}") == sound
}

test "the sound signs are shown and kept beside each kind of damaged one" {
  damaged: Text = Damage.all[each(0..Damage.all.size)].text
  sound = house_entries(2)
  tab = open_quiet_tab("/?night=1")
  store_album(tab, [damaged, sound[0], damaged, sound[1], damaged])
  expect tab.texts(css(".caption b")) == ["STARS", "BLUES"]
  light_word(tab, "JAZZ", in_two)
  tab.reload()
  expect tab.texts(css(".caption b")) == ["JAZZ", "STARS", "BLUES"]
}

test "the gallery says so when nothing in the album can be read" {
  tab = open_quiet_tab()
  tab.store(:local, "album", each(`{"entries":[{"night":1,"wo`, `{"entries":7}`, "[]"))
  expect tab.texts(css(".gallery p")) == ["The signs that this browser had saved can’t be read."]
}

fn light_jazz_and_then_hang(wanted: [Int]) -> BrowserTab {
  tab = open_quiet_tab()
  light_word(tab, "JAZZ", in_three)
  hang(tab, wanted)
  tab
}

fn press_jazz_card(tab: BrowserTab) { tab.click(css(".caption b", text: "JAZZ")) }

test "a card asks before it replaces work that takes fewer tubes" {
  tab = light_jazz_and_then_hang(also_in_two)
  press_jazz_card(tab)
  expect tab.count(css("dialog")) == 1
  expect tab.has_text(
    css("dialog"),
    "Your unfinished JAZZ takes 2 tubes, and the one in the gallery takes 3 tubes.",
  )
  tab.click("Keep my work")
  expect heights(tab) == also_in_two and not is_glowing(tab)
  tab.reload()
  expect heights(tab) == also_in_two and not is_glowing(tab)
  press_jazz_card(tab)
  tab.click("Replace it")
  expect heights(tab) == in_three and is_glowing(tab)
  tab.reload()
  expect heights(tab) == in_three and is_glowing(tab)
}

test "a card asks about work on another night from before a reload, and Escape declines" {
  tab = light_jazz_and_then_hang(also_in_two)
  tab.click("The night after")
  tab.reload()
  press_jazz_card(tab)
  expect tab.count(css("dialog")) == 1
  tab.press("escape")
  expect tab.count(css("dialog")) == 0 and tab.address() == "/?night=2"
  tab.click("The night before")
  expect heights(tab) == also_in_two
}

test "a card doesn't ask about work that takes as many tubes" {
  tab = light_jazz_and_then_hang(also_in_three)
  expect tab.texts(css(".count")) == ["3 tubes"]
  press_jazz_card(tab)
  expect tab.count(css("dialog")) == 0 and heights(tab) == in_three and is_glowing(tab)
}

// Where the work on JAZZ is when its card is pressed.
type Whereabouts =
  | on_the_wall
  | behind_another_word
  | before_a_reload
  | on_another_night
  | from_another_tab
  | from_an_unheard_tab
  | unsaved
  | saved_over_by_another_tab

fn leave_work(tab: BrowserTab, work: [Int], whereabouts: Whereabouts) {
  if whereabouts is :from_another_tab | :from_an_unheard_tab {
    store_sketches(tab, [sketch_text(1, "JAZZ", work)], is_heard: whereabouts is :from_another_tab)
    return
  }

  tab.set_storage_full(whereabouts is :unsaved)
  hang(tab, work)
  match whereabouts {
    :behind_another_word => choose(tab, "TUNE")
    :before_a_reload => tab.reload()
    :on_another_night => tab.click("The night after")
    :saved_over_by_another_tab => store_sketches(tab, [sketch_text(1, "JAZZ", [0, 0, 0, 0])])
    else => {}
  }
}

// The night, the word, the light and all that's saved.
fn state_of(tab: BrowserTab) -> List<Text?> {
  [
    tab.address(),
    tab.attribute(css(".stage > svg"), "aria-label"),
    "{heights(tab)}",
    tab.stored(:local, "album"),
    tab.stored(:local, "sketches"),
  ]
}

test "a card asks just when its word's work is better, wherever that is, and a no changes nothing" {
  whereabouts = Whereabouts.all[each(0..Whereabouts.all.size)]
  (work, count) = each((also_in_two, 2), (also_in_three, 3), ([0, 0, 0, 0], 5))
  tab = open_quiet_tab()
  light_word(tab, "JAZZ", in_three)
  wait(10s)
  leave_work(tab, work, whereabouts)
  before = state_of(tab)
  press_jazz_card(tab)
  if count < 3 {
    for is_by_key in [true, false] {
      expect tab.count(css("dialog", showing: "takes 2 tubes")) == 1
      if is_by_key { tab.press("escape") } else { tab.click("Keep my work") }
      expect state_of(tab) == before
      press_jazz_card(tab)
    }

    tab.click("Replace it")
  }

  expect tab.count(css("dialog")) == 0 and tab.address() == "/?night=1"
  expect heights(tab) == in_three and is_glowing(tab)
}

test "a card doesn't ask about better work on another word, or on its word for another night" {
  tab = open_quiet_tab()
  light_word(tab, "MURMUR", [2, -2, 2, 2, -2, 1])
  light_word(tab, "JAZZ", in_three)
  (night, card) = each((1, "JAZZ"), (13, "MURMUR"))
  tab.visit("/?night={night}")
  choose(tab, "MURMUR")
  hang(tab, [2, -2, 2, 2, -2, 2])
  tab.click(css(".caption b", text: card))
  expect tab.count(css("dialog")) == 0 and is_glowing(tab)
}

test "a yes isn't taken to cover better work that another tab has saved since the question" {
  tab = open_quiet_tab()
  light_word(tab, "MURMUR", [2, -2, 2, 2, 0, 0])
  hang(tab, [2, -2, 2, 2, -2, 1])
  tab.click(css(".keepsake"))
  expect tab.count(css("dialog", showing: "takes 2 tubes")) == 1
  store_sketches(tab, [sketch_text(1, "MURMUR", [2, -2, 2, 2, -2, 2])])
  tab.click("Replace it")
  expect tab.count(css("dialog", showing: "takes 1 tube,")) == 1
  tab.press("escape")
  tab.reload()
  expect heights(tab) == [2, -2, 2, 2, -2, 2]
}
