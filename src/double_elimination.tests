import ./bracket

// Returns whether a four-team bracket passes with one source replaced.
fn passes_with(at: Size, side: Size, source: Source) -> Bool {
  var pairings = bracket.draw(4)
  pairings[at].sources[side] = source
  check(pairings, 4)
}

test "a bracket fails if any team is sent anywhere else" {
  pairings = bracket.draw(4)
  (at, side, number) = (each(0..7), each(0, 1), each(0..8))
  source: Source = each(:seed(number), :winner_of(number), :loser_of(number))
  expect passes_with(at, side, source) == (source == pairings[at].sources[side])
}

test "a bracket fails if it leaves out a team or the decider, or mixes its halves" {
  var pairings = bracket.draw(4)
  expect not check(pairings, 5) and not check(pairings[..6], 4)

  pairings[2].sources[1] = :loser_of(1)
  pairings[3].sources[1] = :winner_of(1)
  expect not check(pairings, 4)
}
