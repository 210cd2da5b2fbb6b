// Tonight's order, and the signs that are being worked on for it.
import ./night { Night }
import ./sign { Sign }
import ./verdict { judge }

pub var night = Night(1)

// Each of tonight's words keeps its letters where they were left.
pub var drafts = @night.choices.map(choice => Sign.level(choice.word))
pub var chosen: Size = 0

pub live sign = @drafts[@chosen]
pub live verdict = judge(@night, @night.choices[@chosen], @sign)

pub fn choose(index: Size) { @chosen = index }

pub fn slide(index: Size, height: Int) { hang(@sign.with_letter_at(index, height)) }

pub fn nudge(index: Size, notches: Int) { slide(index, @sign.heights[index] + notches) }

pub fn level() { hang(Sign.level(@sign.word)) }

fn hang(moved: Sign) { @drafts[@chosen] = moved }
