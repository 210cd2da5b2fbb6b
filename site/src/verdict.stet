// What the bender makes of a sign.
import ./bender { Hint }
import ./night { Choice, Night }
import ./sign { Sign }

pub type Verdict = too_many | hopeless | good | perfect

// `choice` is the sign's word on tonight's list. A word is only called hopeless once the player has
// found its best, so that the verdict gives nothing away.
pub fn judge(night: Night, choice: Choice, sign: Sign) -> Verdict {
  claim (result is :good | :perfect) == night.accepts(sign)
  claim (result is :hopeless | :perfect) == (sign.tubes.size <= choice.fewest)

  // Nobody is told to give up on a word that the night has promised can meet the budget.
  claim if choice.word == sign.word and night.possible().has(choice) { result is not :hopeless }

  is_best = sign.tubes.size <= choice.fewest
  if night.accepts(sign) {
    if is_best { :perfect } else { :good }
  } else {
    if is_best { :hopeless } else { :too_many }
  }
}

pub fn tubes(count: Int) -> Text { count.with_noun("tube", "tubes") }

pub fn advice(verdict: Verdict, sign: Sign, budget: Int) -> Text {
  count = sign.tubes.size
  match verdict {
    :too_many =>
      "{tubes(count - budget)} too many. Slide letters up or down until ringed ends meet."
    :hopeless => "{sign.word} can’t be bent from fewer than {count}. Try another word."
    :good => "Within budget! Light it, or keep going: {sign.word} can take fewer still."
    :perfect => "Within budget, and as few as {sign.word} can take. Light it!"
  }
}

pub fn describe_hint(hint: Hint, sign: Sign) -> Text {
  rise = hint.height - sign.heights[hint.index]
  way = "{rise.abs().with_noun("notch", "notches")} {if rise > 0 { "up" } else { "down" }}"
  "The bender would move letter {hint.index + 1}, the {Char(sign.word[hint.index])}, {way}."
}

pub fn describe_tube(index: Size, sign: Sign) -> Text {
  covered = sign.tubes[index].steps.size
  "Tube {index + 1} covers {covered} of the sign’s {sign.strokes.size} strokes, in one unbroken line."
}

pub fn applause(verdict: Verdict, sign: Sign, budget: Int) -> Text {
  count = sign.tubes.size
  if count == 1 {
    return "One tube of neon! {sign.word} is lit in a single breath."
  }

  spare = if count < budget { ", and {budget - count} to spare" } else { "" }
  rest = if verdict is :perfect { "The club is open!" } else { "It can be done with fewer." }
  "{sign.word} is lit with {tubes(count)}{spare}. {rest}"
}
