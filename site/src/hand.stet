// The bending that's under way. The bench begins it, and lights the sign that comes of it.
import ./bending { Bending, Move }
import ./coach { cue_for }
import ./directions { News }
import ./sign { Sign }

pub var work: Bending? = none
pub var news = News.begun

pub fn begin(sign: Sign) {
  @work = Bending(sign)
  @news = :begun
}

pub fn put_down() { @work = none }

// Returns the sign if this move finishes it.
pub fn make(move: Move) -> Sign? {
  var next = try copy @work
  if not next.make(move) { return none }
  update(next, :made(move))
  next.finished()
}

pub fn undo() {
  current = @work else return
  if current.laid.last() is some(way) { update(current.without_last(1), :undone(way)) }
}

pub fn start_over() {
  if @work is some(current) { update(Bending(current.sign), :started_over) }
}

pub fn ask_for_hint() {
  if @work is some(current) { @news = :hinted(cue_for(current)) }
}

fn update(take next: Bending, happened: News) {
  @work = next
  @news = happened
}
