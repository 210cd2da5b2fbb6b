import test_tabs { BrowserTab, css, wait }
import ./drag_helpers { drag }
import ./drawn { drawn_tubes, glowing_tubes, portrait_tubes }
import ./bending_helpers {
  bend_by_hand, cards, drawing_of, expect_solo_along, hang_sign, progress, traced_sizes,
}
import ./helpers { choose, hang, heights, is_glowing, light_word, open_quiet_tab }
import ./link { link_for }
import ./samples { bend, jazz, jazz_moves, other_moves }
import ./save_helpers { all_saved }

with test_tabs

const refusal = "The link’s sign can’t be shown."

// JAZZ in tubes of 15 and 7 strokes, where the bender's are of 4 and 18.
fn friends_link() -> Text {
  "/" + link_for(bend(jazz, jazz_moves).finished() else panic("unfinished")).query(1)
}

fn on_the_wall(tab: BrowserTab) -> Text? { tab.attribute(css(".stage > svg"), "aria-label") }

test "a link's sign is unfinished work like any other" {
  tab = open_quiet_tab("/?night=1&word=MURMUR&hang=2,-2,2,2,-2,2")
  for _ in 0..2 {
    expect on_the_wall(tab) == "The sign MURMUR, unlit, in 1 tube" and tab.address() == "/?night=1"
    expect heights(tab) == [2, -2, 2, 2, -2, 2] and tab.stored(:local, "album") is none
    tab.reload()
    choose(tab, "MURMUR")
  }

  tab.click("Light it")
  expect cards(tab) == ["MURMUR Night 1 · 1 tube"]
  tab.click("Lower letter 1, M")
  tab.reload()
  choose(tab, "MURMUR")
  expect heights(tab) == [1, -2, 2, 2, -2, 2] and tab.texts(css(".count")) == ["2 tubes"]
}

test "Back doesn't open a link again" {
  tab = open_quiet_tab("/?night=2")
  tab.visit(friends_link())
  tab.click("Level")
  tab.click("The night after")
  tab.back()
  choose(tab, "JAZZ")
  expect tab.address() == "/?night=1" and heights(tab) == [0, 0, 0, 0]
  tab.back()
  expect tab.address() == "/?night=2"
}

table Interlude     | keeps: Bool {
  the_same_word     | true
  a_look_at_bending | true
  an_undone_drag    | true
  a_nudge           | false
  two_drags         | false
  another_word      | false
  another_night     | false
  a_reload          | false
}

test "the sender's tubes are shown until I move a letter, change word or night, or reload" {
  set_time_limit(120s)
  interlude = Interlude.all[each(0..Interlude.all.size)]
  tab = open_quiet_tab(friends_link())
  expect drawn_tubes(tab) == drawing_of(jazz_moves)
  match interlude {
    :the_same_word => {}
    :a_look_at_bending => for control in ["Bend it", "Leave"] { tab.click(control) }
    :an_undone_drag => drag(tab, :mouse, [1]).undo()
    :a_nudge => for control in ["Raise letter 1, J", "Lower letter 1, J"] { tab.click(control) }
    :two_drags => for rise in [1, -1] { drag(tab, :mouse, [rise]).let_go() }
    :another_word => choose(tab, "TUNE")
    :another_night => for control in ["The night after", "The night before"] { tab.click(control) }
    :a_reload => tab.reload()
  }

  choose(tab, "JAZZ")
  expect heights(tab) == [0, 2, 1, -1] and not is_glowing(tab)
  expect traced_sizes(tab) == if interlude.keeps { [15, 7] } else { [4, 18] }
}

test "the solo goes along the sender's tubes, and the gallery keeps them, but not as by hand" {
  tab = open_quiet_tab(friends_link())
  tab.click("Light it")
  expect_solo_along(tab, jazz_moves)
  for _ in 0..2 {
    for word in ["TUNE", "JAZZ"] { choose(tab, word) }
    expect glowing_tubes(tab, ".stage") == drawing_of(jazz_moves)
    expect portrait_tubes(tab, ".gallery") == drawing_of(jazz_moves)
    expect cards(tab) == ["JAZZ Night 1 · 2 tubes"] and tab.count(css(".by-hand")) == 0
    tab.reload()
  }
}

test "the sender's tubes are shown in place of mine, which the gallery keeps" {
  tab = open_quiet_tab()
  bend_by_hand(tab, jazz, other_moves)
  album = tab.stored(:local, "album")
  tab.visit(friends_link())
  expect is_glowing(tab) and glowing_tubes(tab, ".stage") == drawing_of(jazz_moves)
  tab.click("Play again")
  expect_solo_along(tab, jazz_moves)
  expect tab.stored(:local, "album") == album
  tab.click(css(".keepsake"))
  expect glowing_tubes(tab, ".stage") == drawing_of(other_moves)
}

test "a link with no route shows the bender's, in place of mine or a friend's" {
  is_mine = each(true, false)
  tab = open_quiet_tab(friends_link())
  if is_mine { bend_by_hand(tab, jazz, jazz_moves) } else { tab.click("Light it") }
  tab.visit("/?night=1&word=JAZZ&hang=0,2,1,-1")
  expect traced_sizes(tab) == [4, 18] and portrait_tubes(tab, ".gallery") == drawing_of(jazz_moves)

  // Lit again, it's the newer, which is enough to beat a friend's.
  tab.click("Play again")
  for word in ["TUNE", "JAZZ"] { choose(tab, word) }
  expect traced_sizes(tab) == if is_mine { [15, 7] } else { [4, 18] }
  expect portrait_tubes(tab, ".gallery") == glowing_tubes(tab, ".stage")
}

test "bending a link's sign myself lights my own route" {
  tab = open_quiet_tab(friends_link())
  bend_by_hand(tab, jazz, other_moves)
  expect_solo_along(tab, other_moves)
  expect cards(tab) == ["JAZZ Night 1 · 2 tubes · by hand"]
}

test "a bad link says so, and leaves all as it was" {
  set_time_limit(120s)
  query = each(
    "night=1&word=LOON&hang=0,-1,-1,-2",
    "night=1&word=JAZZ&hang=0,2,1",
    "night=1&word=JAZZ&hang=0,3,1,-1",
    "night=1&word=JAZZ&hang=0,0,0,0",
    "night=1&word=JAZZ",
    "night=1&word=",
    "night=1&hang=0,2,1,-1",
    "night=1&word=TUNE&hang=0,-1,-2,0",
    "night=1&word=%FF%&hang=%00",
    "night=0&word=JAZZ&hang=0,2,1,-1",
    "word=JAZZ&hang=0,2,1,-1",
  )
  tab = open_quiet_tab()
  choose(tab, "JAZZ")
  hang(tab, [-1, 1, 0, -2])
  light_word(tab, "CROON", [-2, -1, 0, 0, 0])
  before = all_saved(tab)
  tab.visit("/?{query}")
  wait(1m)
  expect tab.is_visible(refusal) and tab.address() == "/?night=1" and all_saved(tab) == before
  expect heights(tab) == [-2, -1, 0, 0, 0] and is_glowing(tab)
  choose(tab, "JAZZ")
  expect heights(tab) == [-1, 1, 0, -2]
  tab.visit("/?night=1")
  expect not tab.is_visible(refusal)
}

test "a link is judged by its own night's budget, and opens that night either way" {
  tab = open_quiet_tab("/?night=3&word=LOON&hang=-2,-2,-2,-2&route=nonsense")
  expect tab.is_visible(refusal) and tab.is_visible("budget 2") and tab.address() == "/?night=3"
  tab.visit("/?night=3&word=LOON&hang=0,-1,-1,-2&route=nonsense")
  expect not tab.is_visible(refusal) and tab.is_visible("budget 2")
  expect on_the_wall(tab) == "The sign LOON, unlit, in 2 tubes" and heights(tab) == [0, -1, -1, -2]
}

test "a link with no valid night says so on the night where I left off" {
  tab = open_quiet_tab("/?night=3")
  light_word(tab, "LOON", [0, -1, -1, -2])
  tab.visit("/?night=10000&word=LEMUR&hang=1,0,2,-2,2")
  expect tab.is_visible(refusal) and tab.address() == "/?night=3" and is_glowing(tab)
  tab.click("Dismiss")
  expect not tab.is_visible(refusal)
}

const link_to_three = "/?night=1&word=JAZZ&hang=-1,1,0,0"

test "a link asks before it replaces work that takes fewer tubes, and a no loses nothing" {
  tab = open_quiet_tab()
  bend_by_hand(tab, jazz, jazz_moves[..each(0, 3)])
  before = all_saved(tab)
  for answer in ["Keep my work", "escape", "reload"] {
    tab.visit(link_to_three)
    expect tab.has_text(
      css("dialog"),
      "Your unfinished JAZZ takes 2 tubes, and the one in the link takes 3 tubes.",
    )
    match answer {
      "escape" => tab.press("escape")
      "reload" => tab.reload()
      else => tab.click(answer)
    }

    if answer == "reload" { choose(tab, "JAZZ") }
    expect tab.count(css("dialog")) == 0 and tab.address() == "/?night=1"
    expect heights(tab) == [0, 2, 1, -1] and all_saved(tab) == before
    tab.reload()
    expect tab.count(css("dialog")) == 0
  }

  tab.visit(link_to_three)
  tab.click("Replace it")
  expect heights(tab) == [-1, 1, 0, 0] and not is_glowing(tab)
  tab.reload()
  choose(tab, "JAZZ")
  expect heights(tab) == [-1, 1, 0, 0]
}

test "a link doesn't ask about work that takes as many tubes" {
  tab = open_quiet_tab()
  hang_sign(tab, jazz)
  tab.visit("/?night=1&word=JAZZ&hang=-1,1,0,-2")
  expect tab.count(css("dialog")) == 0 and heights(tab) == [-1, 1, 0, -2]
}

test "a link doesn't ask about a sign that's safe in the gallery, and that one glows at once" {
  tab = open_quiet_tab()
  light_word(tab, "JAZZ", [0, 2, 1, -1])
  if each(false, true) {
    for control in ["Raise letter 1, J", "Lower letter 1, J"] { tab.click(control) }
  }

  album = tab.stored(:local, "album")
  tab.visit(link_to_three)
  expect tab.count(css("dialog")) == 0 and on_the_wall(tab) == "The sign JAZZ, unlit, in 3 tubes"
  tab.click("Light it")
  wait(10s)
  expect on_the_wall(tab) == "The sign JAZZ, lit, in 3 tubes"
  expect cards(tab) == ["JAZZ Night 1 · 2 tubes"]
  tab.click("Level")
  tab.visit("/?night=1&word=JAZZ&hang=0,2,1,-1")
  for _ in 0..2 {
    expect is_glowing(tab) and heights(tab) == [0, 2, 1, -1] and tab.count(css(".breath")) == 0
    expect tab.stored(:local, "album") == album
    tab.reload()
  }
}

test "a link asks about unfinished bending of the gallery's sign, and one to that sign keeps it" {
  tab = open_quiet_tab()
  bend_by_hand(tab, jazz, jazz_moves[..3])
  for control in ["Leave", "Light it"] { tab.click(control) }
  tab.visit(link_to_three)
  tab.click("Keep my work")
  tab.visit(friends_link())
  tab.click("Bend it")
  expect progress(tab) == "Tube 1 of 2, 4 runs bare"
  tab.visit(link_to_three)
  tab.click("Replace it")
  bend_by_hand(tab, jazz, [])
  expect progress(tab) == "Tube 1 of 2, 6 runs bare"
}

test "a yes to a link isn't taken to cover better work that another tab has done since" {
  (other, tab) = (open_quiet_tab(), open_quiet_tab())
  choose(other, "MURMUR")
  hang(other, [2, -2, 2, 2, -2, 1])
  tab.visit("/?night=1&word=MURMUR&hang=2,-2,2,2,0,0")
  expect tab.count(css("dialog", showing: "takes 2 tubes")) == 1
  hang(other, [2, -2, 2, 2, -2, 2])
  tab.click("Replace it")
  expect tab.count(css("dialog", showing: "takes 1 tube,")) == 1
  tab.press("escape")
  tab.reload()
  choose(tab, "MURMUR")
  expect heights(tab) == [2, -2, 2, 2, -2, 2]
}

test "a sender's route that the gallery didn't take gives way to the bender's after another word" {
  tab = open_quiet_tab()
  light_word(tab, "JAZZ", [0, 2, 1, -1])
  tab.visit(
    "{link_to_three}&route=42,6.41,8.32,8.42,0.33,0.32,2"
      + "_32,6.31,8.22,8.32,0.23,0.22,2.19,2.13,2.16,-2.19,2.22,6"
      + "_10,6.13,2.10,2.8,2.8,8.6,10.2,10.0,8"
  )
  tab.click("Light it")
  expect traced_sizes(tab) == [5, 10, 7]
  for word in ["TUNE", "JAZZ"] { choose(tab, word) }
  expect is_glowing(tab) and heights(tab) == [-1, 1, 0, 0] and traced_sizes(tab) == [4, 13, 5]
  expect cards(tab) == ["JAZZ Night 1 · 2 tubes"]
}
