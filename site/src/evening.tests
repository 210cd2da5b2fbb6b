// Plays generated evenings on the page, and compares it with a plain record of what the player did.
import random
import test_tabs { BrowserTab, css, role }
import ./helpers { choose, hang, heights, open_quiet_tab }
import ./sign { Height, Sign }

with test_tabs

// Nights 1 and 13 both deal MURMUR, so one night's work could be taken for the other's. A fair sign
// is within the budget, but takes one more tube than the best.
table Piece   | night: Int | word: Str | fair: [Int]          | best: [Int] {
  jazz        | 1          | "JAZZ"    | [0, 2, 1, 1]         | [0, 2, 1, -1]
  murmur      | 1          | "MURMUR"  | [2, -2, 2, 2, -2, 1] | [2, -2, 2, 2, -2, 2]
  murmur_anew | 13         | "MURMUR"  | [2, -2, 2, 2, -2, 1] | [2, -2, 2, 2, -2, 2]
}

type Move =
  | turn_to(Piece)
  | hang_fair
  | hang_best
  | level
  | light
  | trace_a_tube
  | take_from_gallery
  | reload
  | open_link(is_best: Bool, is_welcome: Bool)
  | open_bad_link

type Work {
  hung: List<Int>,
  best_lit: List<Int>? = none,
  is_finished: Bool = false,
  ever_lit: List<List<Int>> = [],
}

type Evening { piece: Piece, work: List<Work> }

fn level(piece: Piece) -> List<Int> { List.filled(piece.word.size, 0) }

fn Evening.play(edit self, move: Move, tab: BrowserTab) {
  piece = @piece
  edit work = @work[Int(piece)]
  match move {
    :hang_fair => work.rehang(piece.fair, tab)
    :hang_best => work.rehang(piece.best, tab)
    :level => work.rehang(level(piece), tab)
    :light => if work.hung != level(piece) {
      tab.press("l")
      if work.best_lit != piece.best { work.best_lit = work.hung }
      work.is_finished = true
      work.ever_lit.push(work.hung)
    }
    // The rod's tooltip has the same words, and comes up if the pointer rests there.
    :trace_a_tube => for _ in 0..2 { tab.click(role(:button, "Trace tube 1")) }
    :take_from_gallery => if work.best_lit is some(kept) {
      tab.click(card_of(piece, tab))
      is_work_better = piece.tubes(work.hung) < piece.tubes(kept)
      expect tab.count(css("dialog")) == if is_work_better { 1 } else { 0 }
      if is_work_better { tab.click("Replace it") }
      work.hung = kept
      work.is_finished = true
    }
    :reload => {
      tab.reload()
      @come_back()
      choose(tab, piece.word)
    }
    :open_link(is_best, is_welcome) => {
      sent: List<Int> = if is_best { piece.best } else { piece.fair }
      @visit_link(sent, tab)
      @take_link(sent, is_welcome, tab)
    }
    :open_bad_link => {
      @visit_link(level(piece), tab)
      choose(tab, piece.word)
    }
    :turn_to(next) => {
      if next.night != piece.night {
        tab.visit("/?night={next.night}")
        @come_back()
      }

      @piece = next
      choose(tab, next.word)
    }
  }
}

fn Evening.visit_link(edit self, sent: [Int], tab: BrowserTab) {
  album = tab.stored(:local, "album")
  tab.visit("/?night={@piece.night}&word={@piece.word}&hang={sent.map(it => "{it}").join(",")}")
  @come_back()
  expect tab.stored(:local, "album") == album
}

fn Evening.take_link(edit self, sent: [Int], is_welcome: Bool, tab: BrowserTab) {
  (piece, album) = (@piece, tab.stored(:local, "album"))
  edit work = @work[Int(piece)]
  is_asked = work.hung != work.best_lit and piece.tubes(work.hung) < piece.tubes(sent)
  expect tab.count(css("dialog")) == if is_asked { 1 } else { 0 }
  if is_asked {
    tab.click(if is_welcome { "Replace it" } else { "Keep my work" })
  }

  if is_welcome or not is_asked {
    work.hung = sent
    work.is_finished = work.hung == work.best_lit
  }

  expect tab.stored(:local, "album") == album
}

fn Work.rehang(edit self, wanted: [Int], tab: BrowserTab) {
  hang(tab, wanted)
  if wanted != @hung { @is_finished = false }
  @hung = wanted
}

// Unfinished work is where it was left, and a word that was left lit is at its best.
fn Evening.come_back(edit self) {
  for edit work in @work {
    if work.is_finished and work.best_lit is some(kept) { work.hung = kept }
  }
}

fn card_of(piece: Piece, tab: BrowserTab) -> Text {
  at = tab.texts(css(".caption"))
      .find_where(it => it.starts_with("{piece.word} Night {piece.night} "))
    else panic("no card")
  css(".gallery li:nth-child({at + 1}) button")
}

fn Piece.tubes(self, hung: [Int]) -> Int {
  Sign(@word, hung.map(height => Height(height))).tubes.size
}

expect Piece.all.all(piece => piece.tubes(piece.fair) == piece.tubes(piece.best) + 1)

// An evening takes a few seconds, so there are a few long ones. Each ends with a look at every
// piece.
fn moves_for(seed: Int, extra: [Move]) -> List<Move> {
  turns = Piece.all.map(piece => Move.turn_to(piece))
  choices = turns
    + [:hang_fair, :hang_best, :level, :light, :light, :trace_a_tube, :take_from_gallery, :reload]
    + extra
  var rng = random.new(seed)
  List.filled_by(40, _ => choices[rng.below(choices.size)]) + turns
}

test "every word is as the player left it" {
  set_time_limit(120s)
  play_evening(moves_for(each(0..8), []))
}

test "every word is as the player left it, or as a link that they let in hung it" {
  set_time_limit(240s)
  links: List<Move> = [
    :open_link(is_best: true, is_welcome: true),
    :open_link(is_best: false, is_welcome: true),
    :open_link(is_best: false, is_welcome: false),
    :open_bad_link,
  ]
  play_evening(moves_for(each(0..8), links))
}

fn play_evening(moves: [Move]) {
  tab = open_quiet_tab()
  choose(tab, "JAZZ")
  var evening = Evening { piece: :jazz, work: Piece.all.map(piece => Work { hung: level(piece) }) }
  for move in moves {
    evening.play(move, tab)
    work = evening.work[Int(evening.piece)]
    expect heights(tab) == work.hung

    // A sign stays lit until a letter is moved, and none glows that wasn't lit for this night.
    is_glowing = tab.count(css(".stage .neon")) == 1
    expect is_glowing or not work.is_finished
    expect work.ever_lit.has(work.hung) or not is_glowing
  }
}
