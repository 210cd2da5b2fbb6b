import codec
import sha256

test "every subject deals a fair night at both budgets" {
  set_time_limit(120s)
  night = Night(each(1..=60))
  expect night.budget() == aims[(night.number - 1) % 5]
  expect Set.of(night.choices.map(choice => choice.word)).size == 8
  expect night.possible().size == 4
  for choice in night.choices {
    level = Sign.level(choice.word)
    expect not night.accepts(level)
    expect best_near(level).tubes.size == choice.fewest
    expect night.accepts(best_near(level)) == night.possible().has(choice)
  }
}

test "a night is the same each time, and its subject comes back with other words" {
  expect Night(1).choices == Night(1).choices
  expect Night(61).subject == Night(1).subject and Night(61).choices != Night(1).choices
  expect Night(last_night).choices.size == 8
}

test "a word that isn't on the list can't be lit, however few tubes it takes" {
  expect not Night(1).accepts(Sign.level("O"))
}

test "no list repeats a word" {
  for subject in subjects { expect Set.of(subject.words).size == subject.words.size }
}

fn describe(night: Night) -> Text {
  words = night.choices.map(choice => "{choice.word} {choice.fewest}").join(", ")
  "{night.house_sign.word} in {night.budget()}: {words}"
}

fn deal_on(number: NightNumber) -> Text { describe(Night(number)) }

// People have saved signs for these words, and sent each other these addresses.
test deal_on {
  1  => "BLUES in 3: BLUES 3, CROON 2, ENCORE 5, JAZZ 2, MURMUR 1, RIFF 4, SWING 4, TUNE 4"
  2  => "STARS in 3: COMET 4, CRUX 2, CUSP 1, LYRA 3, NEBULA 4, ORBIT 5, STARS 3, VEGA 4"
  3  => "LEMUR in 2: CRANE 3, GRUB 1, HOUND 4, LEMUR 2, LOON 2, PUMA 3, RAVEN 3, WREN 2"
  4  => "NEON in 3: ALLEY 5, CORNER 3, CURB 1, MURAL 2, NEON 3, SUBWAY 4, TAXI 5, TRAIN 5"
  5  => "CORN in 2: BEANS 3, CAJUN 1, CORN 2, CRAB 2, CREAM 2, GRITS 4, MELON 3, WAFFLE 3"
  6  => "BOSSA in 3: BOSSA 3, BOUNCE 4, CURL 1, MAMBO 2, TANGO 4, TWIRL 4, WALTZ 3, WHIRL 4"
  7  => "STORM in 3: BALMY 5, BREEZE 5, CALM 1, FLASH 5, POUR 2, SLEET 4, STORM 3, SUNNY 3"
  8  => "GLASS in 2: CAVA 2, GLASS 2, LAGER 4, LEMON 3, LIME 4, PUNCH 4, SLURP 1, SOUR 2"
  9  => "SUGAR in 3: ADORE 4, CRUSH 3, CUPID 4, FLIRT 5, LURE 2, ROSES 3, SPARK 4, SUGAR 3"
  10 => "SURF in 2: GULL 1, KELP 3, PEARL 3, SCULL 2, SEAL 2, SHARK 4, SURF 2, WHALE 4"
  11 => "REED in 3: BONGO 3, COMBO 2, CONGA 4, GUITAR 5, ORGAN 3, PIANO 5, REED 3, TUBA 4"
  12 => "JEWEL in 3: BERET 5, CUFFS 3, GLOVE 3, JEWEL 3, PEARLS 3, SILK 4, TUXEDO 4, VELVET 4"
}

// Each is a digest of 1,111 nights' deals. If one changes, some address has become another puzzle,
// and signs that people saved for it may be lost to them. So undo the change, and leave these be.
const deal_digests = [
  "39813559ba6c4d6e", "35a61b058f2f0399", "4d04c787ed58cb24",
  "c6c33ac7c6e1cae0", "d9d36c75c293d681", "e92fb99f3d94ab71",
  "a1a18e59c7d8df05", "07c282357b02e623", "0811ceac46aa0ed5",
]

test "every night has eight words, of which four can meet the budget, and they never change" {
  set_time_limit(240s)
  expect deal_digests.size * 1111 == last_night
  block = each(0..deal_digests.size)
  nights = List.filled_by(1111, i => Night(block * 1111 + i + 1))
  for night in nights {
    expect night.choices.size == 8 and Set.of(night.choices.map(choice => choice.word)).size == 8
    expect night.possible().size == 4
  }

  expect codec.hex(sha256.sha256(nights.map(describe).join("\n")))[..16] == deal_digests[block]
}

test "the subjects come round in turn, each with words of its own" {
  turns = [
    ("Sounds of jazz", "BLUES"), ("The night sky", "STARS"), ("Night creatures", "LEMUR"),
    ("The big city", "TAXI"), ("Supper is served", "WAFFLE"), ("On the dance floor", "TANGO"),
    ("Stormy weather", "SLEET"), ("Behind the bar", "LAGER"), ("Matters of the heart", "CUPID"),
    ("Beyond the sea", "WHALE"), ("In the band", "TUBA"), ("Dressed to the nines", "TUXEDO"),
  ]
  for i, (title, word) in turns {
    expect Night(i + 1).subject == title and Night(i + 13).subject == title
    expect Night(i + 1).choices.any(choice => choice.word == word)
  }
}

test "every word can be improved by sliding, so that none is judged before it's been tried" {
  for word in subjects.flat_map(subject => subject.words) {
    expect best_near(Sign.level(word)).tubes.size < Sign.level(word).tubes.size
  }
}
