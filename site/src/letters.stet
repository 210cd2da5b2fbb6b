// Moves the letters of the sign on the wall, by a nudge or by a drag.
import ./display
import ./hand
import ./saves
import ./show
import ./sign { Height, Sign }
import ./wall

// The letters that are being dragged, and how the word hung before the first of them was.
var held = Set<Size>()
var before_drag = List<Height>()

pub fn take_hold(index: Size) {
  if @held.is_empty() { @before_drag = wall.sign.heights }
  @held.add(index)
}

pub fn let_go(index: Size) {
  if @held.size == 1 and @held.has(index) { let_all_go() } else { @held.swap_remove(index) }
}

// Taking the rails away lets go too. A key can light the sign while its letter is still held.
pub fn let_all_go() {
  if not @held.is_empty() and wall.sign.heights != @before_drag {
    wall.come_to_rest(is_lit: show.power is not :off)
  }

  @held.clear()
}

// If the page is left in the middle of a drag, its letters come to rest there.
task let_go_on_leaving {
  loop {
    await Window.wait_for(["pagehide"])
    let_all_go()
  }
}

// Unlike a slide back by hand, this mends the glass. If no letter ever moved, a solo plays on.
pub fn undo_drag(index: Size, height: Int) {
  slide(index, height)
  let_go(index)
  if wall.was_lit and show.power is :off { display.present() }
}

pub fn slide(index: Size, height: Int) { hang(wall.sign.with_letter_at(index, height)) }

pub fn nudge(index: Size, notches: Int) { slide(index, wall.sign.heights[index] + notches) }

pub fn level() { hang(Sign.level(wall.sign.word)) }

fn hang(moved: Sign) {
  if hand.work is not none or moved.heights == wall.sign.heights { return }
  wall.move_letters(moved)

  // A drag may yet be undone, so it isn't saved until it's let go.
  if @held.is_empty() { wall.come_to_rest(is_lit: false) }
  display.follow_move()
  if wall.verdict is :hopeless {
    dragged_from = if @held.is_empty() { none } else { some(@before_drag) }
    saves.save_crossed_off(wall.night.number, wall.sign, dragged_from)
  }
}
