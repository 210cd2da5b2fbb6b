test "every subject deals a fair night at both budgets" {
  set_time_limit(120s)
  night = Night(each(1..=60))
  expect night.budget() == aims[(night.number - 1) % 5]
  expect Set.of(night.choices.map(choice => choice.word)).size == 8
  expect night.possible().size == 4
  for choice in night.choices {
    level = Sign.level(choice.word)
    expect not night.accepts(level)
    expect best_near(level).tubes.size == choice.fewest
    expect night.accepts(best_near(level)) == night.possible().has(choice)
  }
}

test "a night is the same each time, and its subject comes back with other words" {
  expect Night(1).choices == Night(1).choices
  expect Night(61).subject == Night(1).subject and Night(61).choices != Night(1).choices
  expect Night(last_night).choices.size == 8
}

test "a word that isn't on the list can't be lit, however few tubes it takes" {
  expect not Night(1).accepts(Sign.level("O"))
}

test "no list repeats a word" {
  for subject in subjects { expect Set.of(subject.words).size == subject.words.size }
}

test "the first night's words stay as they are, since people have saved signs for them" {
  expect Night(1).choices.map(choice => "{choice.word} {choice.fewest}").join(", ")
    == "BLUES 3, CROON 2, ENCORE 5, JAZZ 2, MURMUR 1, RIFF 4, SWING 4, TUNE 4"
}

test "every word can be improved by sliding, so that none is judged before it's been tried" {
  for word in subjects.flat_map(subject => subject.words) {
    expect best_near(Sign.level(word)).tubes.size < Sign.level(word).tubes.size
  }
}
