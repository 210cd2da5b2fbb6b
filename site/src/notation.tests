import ./samples {
  back, bar, bend, croon, croon_moves, from_hook, from_tail, hook, jazz, jazz_in_three_moves,
  jazz_moves, left_crossing, left_foot, peak, points, right_foot, tail, tubes_laid_by, up_left_leg,
  up_right_leg,
}

test "bending reads back as it was, after any move" {
  (sign, moves) = each((jazz, jazz_moves), (croon, croon_moves(false)), (croon, croon_moves(true)))
  for made in 0..=moves.size {
    bending = bend(sign, moves[..made])
    expect route_so_far(bending) == tubes_laid_by(moves[..made])
    expect replay(sign, route_so_far(bending)) == bending
  }

  expect bent_along(sign, tubes_laid_by(moves)) == bend(sign, moves).finished()
}

test "a route is dropped unless the rules would have laid it" {
  moves: List<Text> = match each("unfinished", "twice", "three", "two starts", "other", "empty") {
    "unfinished" => jazz_moves[..7]
    "twice" => [tail, from_tail, back(bar), bar, back(peak), peak] + jazz_moves[4..]
    "three" => [
      hook, from_hook, back(up_left_leg), right_foot, up_right_leg, back(from_tail), left_crossing,
      bar, back(peak),
    ]
    "two starts" => [hook] + jazz_moves
    "other" => jazz_in_three_moves
    else => []
  }

  expect bent_along(jazz, tubes_laid_by(moves)) == jazz and not jazz.is_by_hand
}

test "a route is dropped if any corner is left out, repeated or moved" {
  sound = tubes_laid_by(jazz_moves)
  damage = each("left out", "repeated", "moved")
  for tube, corners in sound {
    for at, corner in corners {
      var route = copy sound
      match damage {
        "left out" => _ = route[tube].remove(at)
        "repeated" => route[tube].insert(at, corner)
        else => route[tube][at].y += 1
      }

      expect bent_along(jazz, route) == jazz
    }
  }
}
