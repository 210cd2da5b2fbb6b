// How page tests hold a mouse or a finger down, and drag a letter with it.
import test_tabs { BrowserTab, css }

pub type Pointer = mouse | finger | second_finger

fn Pointer.finger_number(self) -> Int {
  if self is :second_finger { 2 } else { 1 }
}

// `x` and `y` are in pixels from the target's corner, or in an SVG's own units.
pub fn Pointer.down(self, tab: BrowserTab, target: Str, x: F64, y: F64) {
  if self is not :mouse {
    return tab.finger_down(target, x, y, finger: @finger_number())
  }

  tab.point_at(target, x, y)
  tab.pointer_down()
}

pub fn Pointer.move_to(self, tab: BrowserTab, target: Str, x: F64, y: F64) {
  if self is :mouse { return tab.point_at(target, x, y) }
  tab.finger_move(target, x, y, finger: @finger_number())
}

pub fn Pointer.up(self, tab: BrowserTab) {
  if self is :mouse { tab.pointer_up() } else { tab.finger_up(finger: @finger_number()) }
}

// A pointer that's down on a letter's rail, `x` pixels from its left edge.
pub type Hold { tab: BrowserTab, pointer: Pointer, rail: Text, x: F64, notch: F64 }

// A rise is in notches above the middle of the rail. With no rail, this takes the first letter's.
pub fn hold_letter(
  tab: BrowserTab,
  pointer: Pointer,
  rail: Str? = none,
  x: F64 = 20.0,
  rise: F64 = 0.0,
) -> Hold {
  target: Text = rail else css("#letter-0")
  hold = Hold { tab, pointer, rail: target, x, notch: tab.bounding_box(target).height / 8.0 }
  pointer.down(tab, target, x, hold.y_of(rise))
  hold
}

fn Hold.y_of(self, rise: F64) -> F64 { (4.0 - rise) * @notch }

pub fn Hold.pull_to(self, rise: F64) { @pointer.move_to(@tab, @rail, @x, @y_of(rise)) }

pub fn Hold.let_go(self) { @pointer.up(@tab) }

// A mouse's drag is undone by Escape, and a finger's by an interruption.
pub fn Hold.undo(self) {
  if @pointer is not :mouse { return @tab.cancel_touch() }
  @tab.press("escape")
  @let_go()
}

// Takes hold of a letter, and drags it through these rises. It's still held afterward.
pub fn drag(tab: BrowserTab, pointer: Pointer, path: [Int], rail: Str? = none) -> ignorable Hold {
  hold = hold_letter(tab, pointer, rail: rail)
  for rise in path { hold.pull_to(F64(rise)) }
  hold
}
