test "four teams" {
  expect draw(4) == [
    Pairing { round: :winners(1), sources: [:seed(0), :seed(3)] },
    Pairing { round: :winners(1), sources: [:seed(1), :seed(2)] },
    Pairing { round: :winners(2), sources: [:winner_of(0), :winner_of(1)] },
    Pairing { round: :losers(1), sources: [:loser_of(0), :loser_of(1)] },
    Pairing { round: :losers(2), sources: [:loser_of(2), :winner_of(3)] },
    Pairing { round: :final, sources: [:winner_of(2), :winner_of(4)] },
    Pairing { round: :decider, sources: [:winner_of(5), :loser_of(5)] },
  ]
}

test "the best seeds get the byes" {
  first_round = draw(6).filter(pairing => pairing.round == :winners(1))
  expect first_round.map(pairing => pairing.sources) == [[:seed(3), :seed(4)], [:seed(2), :seed(5)]]
}

test "at every size, a team goes on to one later match until it has lost twice" {
  for team_count in 2..=256 {
    pairings = draw(team_count)
    var used = Set<Source>()
    for at, pairing in pairings {
      for source in pairing.sources {
        expect used.add(source)
        if source.feeder() is some(feeder) { expect feeder < at }
      }
    }

    expect pairings.size == 2 * team_count - 1
    for seed in 0..team_count { expect used.has(:seed(seed)) }
    for at, pairing in pairings[..pairings.size - 1] {
      expect used.has(:winner_of(at))
      expect used.has(:loser_of(at)) == (pairing.round is not :losers(_))
    }
  }
}

test "the rounds are listed once each, in the order of their first matches" {
  expect rounds(2) == [:winners(1), :final, :decider]
  expect rounds(4) == [:winners(1), :winners(2), :losers(1), :losers(2), :final, :decider]
}
