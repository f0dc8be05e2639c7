// What makes a bracket a double elimination, apart from how it's drawn.
import ./bracket { Pairing, Source }

// How many losses a team has that comes from this source, which is any but the final.
pub spec fn losses_from(pairings: [Pairing], source: Source) -> Int {
  match source {
    :seed(_) => 0
    :winner_of(feeder) => Int(pairings.get(feeder)?.round is some(:losers(_)))
    :loser_of(feeder) => 1 + Int(pairings.get(feeder)?.round is some(:losers(_)))
  }
}

// Until the final, a team meets one with as many losses. The last two matches are the final and the
// decider.
pub spec fn is_fair_pairing(pairings: [Pairing], at: Int, team_count: Int) -> Bool {
  require 0 <= at < pairings.size

  [first, second] = pairings[at].sources
  losses = (losses_from(pairings, first), losses_from(pairings, second))
  final = pairings.size - 2
  comes_first = every source in pairings[at].sources {
    match source {
      :seed(team) => team < team_count
      :winner_of(feeder) | :loser_of(feeder) => feeder < at
    }
  }

  comes_first and match pairings[at].round {
    :winners(_) => at < final and losses == (0, 0)
    :losers(_) => at < final and losses == (1, 1)
    :final => at == final and losses == (0, 1)
    :decider => at == final + 1
      and first is :winner_of(won)
      and second is :loser_of(lost)
      and won == lost == final
  }
}

pub spec fn is_used(pairings: [Pairing], source: Source) -> Bool {
  any pairing in pairings { pairing.sources[0] == source or pairing.sources[1] == source }
}

pub spec fn uses_sources_once(pairings: [Pairing]) -> Bool {
  every at, pairing in pairings {
    pairing.sources[0] != pairing.sources[1] and every earlier in 0..at {
      every side in 0..2 {
        pairings[earlier].sources[side] != pairing.sources[0]
          and pairings[earlier].sources[side] != pairing.sources[1]
      }
    }
  }
}

// Every seed and every winner goes on to just one match, and so does a loser who has lost once.
pub spec fn is_double_elimination(pairings: [Pairing], team_count: Int) -> Bool {
  pairings.size >= 3
    and uses_sources_once(pairings)
    and (every at, _ in pairings { is_fair_pairing(pairings, at, team_count) })
    and (every team: Size {
      if team < team_count { is_used(pairings, :seed(team)) }
    })
    and every at: Size {
      if at < pairings.size - 1 {
        is_used(pairings, :winner_of(at))
          and (pairings[at].round is :losers(_) or is_used(pairings, :loser_of(at)))
      }
    }
}

pub fn check(pairings: [Pairing], team_count: Size) -> Bool {
  claim if result { is_double_elimination(pairings, team_count) }

  if pairings.size < 3 { return false }
  var used = Set<Source>()
  for at, pairing in pairings {
    if not is_fair(pairings, at, team_count) { return false }
    if not used.add(pairing.sources[0]) or not used.add(pairing.sources[1]) { return false }
  }

  prove every source: Source { used.has(source) == is_used(pairings, source) }
  (every team in 0..team_count { used.has(:seed(team)) }) and every at in 0..pairings.size - 1 {
    used.has(:winner_of(at)) and (pairings[at].round is :losers(_) or used.has(:loser_of(at)))
  }
}

fn is_fair(pairings: [Pairing], at: Size, team_count: Size) -> Bool {
  require at < pairings.size and pairings.size >= 3
  claim result == is_fair_pairing(pairings, at, team_count)

  Pairing { round, sources } = pairings[at]
  var losses = [0, 0]
  for side, source in sources {
    if source is :seed(team) and team >= team_count { return false }
    feeder = source.feeder() else continue
    if feeder >= at { return false }
    losses[side] = Int(source is :loser_of(_)) + Int(pairings[feeder].round is :losers(_))
  }

  final = pairings.size - 2
  match round {
    :winners(_) => at < final and losses == [0, 0]
    :losers(_) => at < final and losses == [1, 1]
    :final => at == final and losses == [0, 1]
    :decider => at == final + 1 and sources == [:winner_of(final), :loser_of(final)]
  }
}
