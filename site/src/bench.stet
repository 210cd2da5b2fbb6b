// The sign that's being worked on.
import ./sign { Sign }

pub var sign = Sign.level("BLUES")

pub fn slide(index: Size, height: Int) { @sign = @sign.with_letter_at(index, height) }

pub fn nudge(index: Size, notches: Int) { slide(index, @sign.heights[index] + notches) }

pub fn level() { @sign = Sign.level(@sign.word) }
