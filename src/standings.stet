// The proof that a team is out after its second loss, and not before. None of this runs.
import ./bracket { Pairing, Source }
import ./double_elimination { is_double_elimination, is_fair_pairing, is_used, losses_from }
import ./tournament { Match, Tournament }

pub type Fate = pending | played(winner: Size, loser: Size) | skipped

// A tournament without its times.
pub spec data Standings { team_count: Int, pairings: [Pairing], fates: [Fate] }

pub spec fn fate_of(game: Match) -> Fate {
  match game.status {
    :held(_) | :booked(_) => :pending
    :decided(outcome) => :played(outcome.winner, outcome.loser)
    :not_needed => :skipped
  }
}

pub spec fn of(tournament: Tournament) -> Standings {
  Standings {
    team_count: tournament.teams.size,
    pairings: tournament.matches.map(game => Pairing { round: game.round, sources: game.sources }),
    fates: tournament.matches.map(game => fate_of(game)),
  }
}

pub spec fn Standings.losses(self, team: Size) -> Int {
  @fates.count(fate => fate is :played(_, loser) and loser == team)
}

pub spec fn Standings.team_from(self, source: Source) -> Size? {
  match source {
    :seed(team) => team
    :winner_of(feeder) => if @fates.get(feeder) is some(:played(winner, _)) { winner } else { none }
    :loser_of(feeder) => if @fates.get(feeder) is some(:played(_, loser)) { loser } else { none }
  }
}

// The team that's waiting to play on one side of a match.
pub spec fn Standings.seated(self, at: Int, side: Int) -> Size? {
  if not (0 <= at < @pairings.size and 0 <= side < 2 and @fates.get(at) is some(:pending)) {
    return none
  }

  @team_from(@pairings[at].sources[side])
}

pub spec fn Standings.has_seat(self, team: Size) -> Bool {
  any at in 0..@pairings.size { @seated(at, 0) == team or @seated(at, 1) == team }
}

// The winner of the decider, or of a final that made it needless.
pub spec fn Standings.champion(self) -> Size? {
  match (@fates.get(@fates.size - 2), @fates.get(@fates.size - 1)) {
    (_, some(:played(winner, _))) => winner
    (some(:played(winner, _)), some(:skipped)) => winner
    else => none
  }
}

// A match is decided only after its feeders, and only a decider is skipped, after the final.
pub spec fn Standings.is_in_order(self) -> Bool {
  @fates.size == @pairings.size and every at, fate in @fates {
    if fate is not :pending {
      (fate is :played(_, _) or at == @fates.size - 1)
        and @team_from(@pairings[at].sources[0]) is not none
        and @team_from(@pairings[at].sources[1]) is not none
    }
  }
}

// A team that's waiting to play has as many losses as its place in the bracket says.
pub spec fn Standings.seats_match_losses(self) -> Bool {
  every at, pairing in @pairings {
    every side in 0..2 {
      if @seated(at, side) is some(team) {
        @losses(team)
          == if pairing.round is :decider {
            1
          } else {
            losses_from(@pairings, pairing.sources[side])
          }
      }
    }
  }
}

pub spec fn Standings.seats_teams_once(self) -> Bool {
  every at in 0..@pairings.size {
    every side in 0..2 {
      every other in 0..@pairings.size {
        every other_side in 0..2 {
          if @seated(at, side) is not none and @seated(at, side) == @seated(other, other_side) {
            at == other and side == other_side
          }
        }
      }
    }
  }
}

pub spec fn Standings.is_in(self, team: Size) -> Bool { @has_seat(team) or @champion() == team }

// **Two losses.** A team is still in until its second loss, and is out from then on.
pub spec fn Standings.is_out_at_two_losses(self) -> Bool {
  every team: Size {
    if team < @team_count { @losses(team) <= 2 and @is_in(team) == (@losses(team) < 2) }
  }
}

pub spec fn Standings.is_fair(self) -> Bool {
  opaque
  @pairings.size <= 1 << 48  // as any list in a program is
    and is_double_elimination(@pairings, @team_count)
    and @is_in_order()
    and @seats_match_losses()
    and @seats_teams_once()
    and @is_out_at_two_losses()
}

pub proof fn starts_fair(standings: Standings) {
  require is_double_elimination(standings.pairings, standings.team_count)
  require standings.fates.size == standings.pairings.size <= 1 << 48,
    every fate in standings.fates { fate is :pending }
  claim standings.is_fair()
}

// Whether `standings` is `was` after a result. The decider is skipped if the final's loser had
// already lost.
pub spec fn is_after_result(
  was: Standings,
  standings: Standings,
  at: Size,
  winner: Size,
  loser: Size,
) -> Bool {
  is_over = at == was.fates.size - 2 and was.losses(loser) >= 1
  standings.team_count == was.team_count
    and standings.pairings == was.pairings
    and at < was.fates.size == standings.fates.size
    and ((was.seated(at, 0) == winner and was.seated(at, 1) == loser)
      or (was.seated(at, 1) == winner and was.seated(at, 0) == loser))
    and every other, fate in standings.fates {
      fate
        == if other == at {
          :played(winner, loser)
        } else if other == at + 1 and is_over {
          :skipped
        } else {
          was.fates[other]
        }
    }
}

pub proof fn stays_fair(was: Standings, standings: Standings, at: Size, winner: Size, loser: Size) {
  require was.is_fair(), is_after_result(was, standings, at, winner, loser)
  claim standings.is_fair()

  no_champion_yet(was, at)
  prove winner != loser
  prove every team: Size {
    standings.losses(team) == was.losses(team) + Int(team == loser)
  } by {
    counts_the_loss(was, standings, at, winner, loser, team)
  }

  prove standings.is_in_order()
  prove every other in 0..was.pairings.size {
    every side in 0..2 { moves_on(was, standings, at, winner, loser, other, side) }
  }

  prove standings.seats_match_losses()
  prove standings.seats_teams_once()
  prove standings.is_in(winner)
  prove if was.losses(loser) == 0 { standings.has_seat(loser) } by {
    prove is_fair_pairing(was.pairings, at, was.team_count)
    prove is_used(was.pairings, :loser_of(at))
  }

  // The loser is still in just if this was its first loss, and no other team is affected.
  prove standings.is_in(loser) == (was.losses(loser) == 0)
  prove every team: Size {
    if team != winner and team != loser { standings.has_seat(team) == was.has_seat(team) }
  }
}

pub proof fn final_feeds_decider(standings: Standings, at: Size) {
  require standings.is_fair(), standings.pairings.get(at)?.round is some(:final)
  claim at == standings.pairings.size - 2
    and standings.pairings[at + 1].sources[0] == :winner_of(at)
}

// Each winner goes on to a later match, so the decider waits for them all.
pub proof fn no_champion_yet(standings: Standings, at: Size) {
  require standings.is_fair(), standings.fates.get(at) is some(:pending)
  decreases standings.fates.size - at
  claim standings.fates[standings.fates.size - 1] is :pending

  if at < standings.fates.size - 1 {
    next = standings.pairings.find_where(
      it => it.sources[0] == :winner_of(at) or it.sources[1] == :winner_of(at)
    )
    if next is some(later) { no_champion_yet(standings, later) }
  }
}

// Only the two teams of the match change seats.
spec fn moves_on(
  was: Standings,
  standings: Standings,
  at: Size,
  winner: Size,
  loser: Size,
  other: Int,
  side: Int,
) -> Bool {
  require 0 <= other < was.pairings.size, 0 <= side < 2

  source = was.pairings[other].sources[side]
  standings.seated(other, side)
    == if standings.fates.get(other) is not some(:pending) {
      none
    } else if source == :winner_of(at) {
      some(winner)
    } else if source == :loser_of(at) {
      some(loser)
    } else {
      was.seated(other, side)
    }
}

proof fn counts_the_loss(
  was: Standings,
  standings: Standings,
  at: Size,
  winner: Size,
  loser: Size,
  team: Size,
) {
  require was.is_fair(), is_after_result(was, standings, at, winner, loser)
  claim standings.losses(team) == was.losses(team) + Int(team == loser)

  played = was.fates.with_item_at(at, :played(winner, loser))
  prove standings.fates == played
    or (at + 1 < played.size
      and played[at + 1] is :pending
      and standings.fates == played.with_item_at(at + 1, :skipped))
}

pub spec fn same_results(was: Tournament, tournament: Tournament) -> Bool {
  tournament.teams.size == was.teams.size
    and tournament.matches.size == was.matches.size
    and every at, game in tournament.matches {
      earlier = was.matches[at]
      game.round == earlier.round
        and game.sources == earlier.sources
        and fate_of(game) == fate_of(earlier)
    }
}

pub proof fn times_dont_matter(was: Tournament, tournament: Tournament) {
  about of(was), of(tournament)
  claim if same_results(was, tournament) { identical(of(tournament), of(was)) }
}
