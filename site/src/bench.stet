// Tonight's order, and the signs that are being worked on for it.
import ./night { Night }
import ./show
import ./sign { Sign }
import ./verdict { judge }

pub var night = Night(1)

// Each of tonight's words keeps its letters where they were left.
pub var drafts = @night.choices.map(choice => Sign.level(choice.word))
pub var chosen: Size = 0

pub live sign = @drafts[@chosen]
pub live verdict = judge(@night, @night.choices[@chosen], @sign)

pub fn choose(index: Size) {
  if index == @chosen { return }
  @chosen = index
  show.switch_off()
}

pub fn light() {
  if @night.accepts(@sign) { show.play(@sign) }
}

pub fn slide(index: Size, height: Int) { hang(@sign.with_letter_at(index, height)) }

pub fn nudge(index: Size, notches: Int) { slide(index, @sign.heights[index] + notches) }

pub fn level() { hang(Sign.level(@sign.word)) }

// Moving a letter breaks the glass, so the light goes out.
fn hang(moved: Sign) {
  if moved.heights == @sign.heights { return }
  @drafts[@chosen] = moved
  show.switch_off()
}
