// The bending that's under way. The bench begins it, and lights the sign that comes of it.
import ./bending { Bending, Move }
import ./coach { cue_for }
import ./directions { News }
import ./night { NightNumber }
import ./saves
import ./sign { Sign }

pub var work: Bending? = none
pub var news = News.begun
var night_number: NightNumber = 1

pub fn begin(number: NightNumber, sign: Sign) {
  @night_number = number
  @work = saves.unfinished_bending(number, sign) else Bending(sign)
  @news = :begun
}

pub fn put_down() { @work = none }

// Returns the sign if this move finishes it. Saving that sign is up to the caller.
pub fn make(move: Move) -> Sign? {
  var next = try copy @work
  if not next.make(move) { return none }
  if next.finished() is some(bent) { return bent }
  update(next, :made(move))
  none
}

pub fn undo() {
  current = @work else return
  if current.laid.last() is some(way) { update(current.without_last(1), :undone(way)) }
}

pub fn start_over() {
  current = @work else return
  if not current.is_untouched() { update(Bending(current.sign), :started_over) }
}

pub fn ask_for_hint() {
  if @work is some(current) { @news = :hinted(cue_for(current)) }
}

fn update(take next: Bending, happened: News) {
  saves.save_bending(@night_number, next)
  @work = next
  @news = happened
}
