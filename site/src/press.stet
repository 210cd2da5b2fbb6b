// Follows a press on the picture from when it comes down until its click. A finger's click comes
// after it lifts, and by then the last run may have put the rails under it.
import ./hand

// Whether the latest press came down on the glass to bend, and hasn't had its click.
var is_for_bending = false

// A key or a screen reader can click too, and the browser counts no presses for such a click.
pub fn is_by_pointer(click: PointerEvent) -> Bool { click.click_count > 0 }

// Whether this click only ends a press that was for bending, so that the rails should ignore it.
pub fn is_left_from_bending(click: PointerEvent) -> Bool {
  is_by_pointer(click) and @is_for_bending
}

pub fn begin() { @is_for_bending = hand.work is not none }

// The bending moves the focus itself, so its press mustn't take that to whatever is under it.
pub fn keep_focus(mouse_down: PointerEvent) {
  if @is_for_bending { mouse_down.prevent_default() }
}

pub fn end(click: PointerEvent) {
  if is_by_pointer(click) { @is_for_bending = false }
}
