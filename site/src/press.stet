// Follows a press on the picture from when it comes down until its click. A finger's click comes
// after it lifts, and by then the last run may have put the rails under it.
//
// These take a click's count, since handing over its whole event has the browser lay the page out.
import ./hand

// Whether the latest press came down on the glass to bend, and hasn't had its click.
pub var is_for_bending = false

// A key or a screen reader can click too, and the browser counts no presses for such a click.
pub fn is_by_pointer(click_count: Int) -> Bool { click_count > 0 }

// Whether this click only ends a press that was for bending, so that the rails should ignore it.
pub fn is_left_from_bending(click_count: Int) -> Bool {
  is_by_pointer(click_count) and @is_for_bending
}

pub fn begin() { @is_for_bending = hand.work is not none }

pub fn end(click_count: Int) {
  if is_by_pointer(click_count) { @is_for_bending = false }
}
