// A night is the club's order: a subject, some words to choose from, and a budget of tubes.
import random
import ./alphabet { Word }
import ./bender { best_near }
import ./sign { Sign }
import ./subjects { subjects }

pub const last_night = 9999

pub type NightNumber = Int where 1 <= it <= last_night

// The tubes that the bender aims to use. Five shares no factor with the number of subjects, so each
// subject comes round with both.
const aims = [3, 3, 2, 3, 2]

// Each night has this many words that can meet the budget, and as many that can't.
const words_of_each_kind = 4

// This one opens the first night with BLUES, which is a fair first puzzle. Changing it, or a word
// list, deals other words, and a saved sign whose word has gone is then no longer shown.
const seed = 26

// A word on the night's list, and the fewest tubes that it can take.
pub data Choice { word: Word, fewest: Int }

pub type Night {
  pub readonly number: NightNumber,
  pub readonly subject: Text,
  pub readonly choices: List<Choice>,
  // The sign that the bender built, to see how much glass to bring.
  pub readonly house_sign: Sign,
}
  claim 2 <= @house_sign.tubes.size <= 3
  claim any choice in @choices {
    choice.word == @house_sign.word and choice.fewest == @house_sign.tubes.size
  }
  // The subjects come round in turn, and each word is from the list of the one that's named.
  claim @subject == subjects[(@number - 1) % subjects.size].title
  claim every choice in @choices {
    subjects[(@number - 1) % subjects.size].words.has(choice.word)
  }
  // A word's `fewest` is the count of a real sign, which the bender builds. bender.tests shows that
  // no arrangement of a listed word beats it.
  claim every choice in @choices { choice.fewest == benders_sign(choice.word).tubes.size }
  // No word meets the budget before a letter has been moved.
  claim every choice in @choices { Sign.level(choice.word).tubes.size > @house_sign.tubes.size }

spec fn benders_sign(word: Word) -> Sign { best_near(Sign.level(word)) }

pub fn Night.budget(self) -> Int { @house_sign.tubes.size }

// Whether this sign may be lit tonight.
pub fn Night.accepts(self, sign: Sign) -> Bool {
  claim result == (sign.tubes.size <= @budget() and any it in @choices { it.word == sign.word })

  sign.tubes.size <= @budget() and @choices.any(choice => choice.word == sign.word)
}

// No night asks for the impossible, and none lights a sign of more than three tubes.
pub proof fn can_be_won(night: Night) {
  claim night.accepts(night.house_sign)
  claim every sign: Sign {
    if night.accepts(sign) { sign.tubes.size <= 3 }
  }
}

// The choices that can meet the budget.
pub fn Night.possible(self) -> List<Choice> {
  // A word is promised just when the bender's sign for it is within the budget.
  claim every choice in @choices {
    result.has(choice) == (benders_sign(choice.word).tubes.size <= @budget())
  }

  claim every choice in result { @choices.has(choice) }
  claim any choice in result { choice.word == @house_sign.word }

  @choices.filter(choice => choice.fewest <= @budget())
}

// A night depends only on its number, so it's the same for everyone.
pub fn Night.new(number: NightNumber) -> Night {
  claim result.number == number

  subject = subjects[(number - 1) % subjects.size]
  aim = aims[(number - 1) % aims.size]
  signs = best_signs(subject.words, aim, number)
  house_sign = signs.first_where(sign => sign.tubes.size == aim) else panic("no sign meets the aim")
  var choices = [choice_of(house_sign)] + deal_beside(house_sign, signs).map(choice_of)
  choices.sort_by(choice => choice.word[..])
  Night { number, subject: subject.title, choices, house_sign }
}

// Builds each word's best sign, in a shuffled order. It leaves out a word that would meet the aim
// before anyone had touched it.
fn best_signs(words: [Word], aim: Int, number: NightNumber) -> List<Sign> {
  claim every sign in result { words.has(sign.word) }
  claim every sign in result { sign == benders_sign(sign.word) }
  claim every sign in result { Sign.level(sign.word).tubes.size > aim }

  var level_signs = words.map(word => Sign.level(word)).filter(sign => sign.tubes.size > aim)
  var rng = random.stream(seed, number)
  rng.shuffle(edit level_signs)
  level_signs.map(sign => best_near(sign))
}

// Picks the rest of the night's signs, including one that takes a single tube if there is one.
fn deal_beside(house_sign: Sign, signs: [Sign]) -> List<Sign> {
  claim every sign in result { signs.has(sign) }

  budget = house_sign.tubes.size
  others = signs.filter(sign => sign.word != house_sign.word)
  single = first(1, others.filter(sign => sign.tubes.size == 1))
  within = single + others.filter(sign => 2 <= sign.tubes.size <= budget)
  over = others.filter(sign => budget < sign.tubes.size <= budget + 2)
  first(words_of_each_kind - 1, within) + first(words_of_each_kind, over)
}

fn first(count: Size, signs: [Sign]) -> List<Sign> { signs[..min(count, signs.size)] }

fn choice_of(sign: Sign) -> Choice { Choice { word: sign.word, fewest: sign.tubes.size } }
