// The bending that's under way. The bench begins it, and lights the sign that comes of it.
import storage
import ./bending { Bending, Move }
import ./coach { cue_for }
import ./directions { News }
import ./night { NightNumber }
import ./notation { replay, route_so_far }
import ./sign { Sign }
import ./sketchbook { Sketch, Sketchbook, read_sketchbook }

// The bench's own sketchbook won't do, since lighting a sign ends its sketch and keeps its bending.
live saved = storage.slot("bendings", Sketchbook {}, from_text: read_sketchbook)
pub live unfinished = @saved.value
pub live is_saved = not @saved.has_failed

pub var work: Bending? = none
pub var news = News.begun
var night_number: NightNumber = 1

pub fn begin(number: NightNumber, sign: Sign) {
  @saved.read_again()
  @night_number = number
  @work = left_off(number, sign) else Bending(sign)
  @news = :begun
}

fn left_off(number: NightNumber, sign: Sign) -> Bending? {
  sketch = try @unfinished.find(number, sign.word)
  bending = try replay(sign, try sketch.route)
  if sketch.heights == sign.heights and not bending.bare.is_empty() { bending } else { none }
}

// This looks in storage again, since another tab may have been bending.
pub fn find_unfinished(number: NightNumber, word: Str) -> Sketch? {
  @saved.read_again()
  @unfinished.find(number, word)
}

// Drops any bending that was done while this word hung at other heights.
pub fn came_to_rest(number: NightNumber, sign: Sign) {
  if find_unfinished(number, sign.word) is some(sketch) and sketch.heights != sign.heights {
    @saved.change(it => it.discard(number, sign.word))
  }
}

pub fn finish(number: NightNumber, word: Str) { @saved.change(it => it.discard(number, word)) }

pub fn put_down() { @work = none }

// Returns the sign if this move finishes it. The saved bending then stays until `finish`.
pub fn make(move: Move) -> Sign? {
  var next = try copy @work
  if not next.make(move) { return none }
  if next.finished() is some(bent) { return bent }
  update(next, :made(move))
  none
}

pub fn undo() {
  current = @work else return
  if current.laid.last() is some(way) { update(current.without_last(1), :undone(way)) }
}

pub fn start_over() {
  current = @work else return
  if not current.is_untouched() { update(Bending(current.sign), :started_over) }
}

pub fn ask_for_hint() {
  if @work is some(current) { @news = :hinted(cue_for(current)) }
}

fn update(take next: Bending, happened: News) {
  (number, word, route) = (@night_number, next.sign.word, route_so_far(next))
  if route.is_empty() {
    @saved.change(it => it.discard(number, word))
  } else {
    sketch = Sketch { night: number, word, heights: next.sign.heights, route }
    @saved.change(it => it.keep(sketch))
  }

  @work = next
  @news = happened
}
