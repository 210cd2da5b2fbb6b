fn is_near(spot: Spot, other: Spot) -> Bool { spot.distance_to(other) < 0.001 }

test "a breath leaves the bell, enters its tube at one end, and lights it to the other" {
  for phrase in phrases_for(Sign("JAZZ", [0, 2, 1, -1])) {
    expect is_near(phrase.head(phrase.starts), bell)
    expect is_near(phrase.head(phrase.enters), phrase.corners[0])
    expect is_near(phrase.head(phrase.ends), phrase.corners[phrase.corners.size - 1])
    expect phrase.lit_share(phrase.enters) == 0.0 and phrase.lit_share(phrase.ends) == 1.0
    expect phrase.puffs(phrase.enters).size > 0 and phrase.puffs(phrase.ends + 0.01).is_empty()
  }
}

test "halfway through a V, the breath is at its point" {
  [phrase] = phrases_for(Sign.level("V")) else panic("a V takes one tube")
  expect is_near(phrase.head((phrase.enters + phrase.ends) / 2.0), Spot { x: 400.0, y: 252.0 })
}

test "the tubes are lit one after another" {
  phrases = phrases_for(Sign.level("H"))
  expect phrases.size == 3
  expect phrases[0].ends < phrases[1].starts and phrases[1].ends < phrases[2].starts
}
