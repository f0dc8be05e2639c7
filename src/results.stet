// Deciding matches, and what that means for the rest of the bracket.
import error
import ./deadlines
import ./delays
import ./others { Others }
import ./soundness { is_sound, keeps_room }
import ./spans { Minute }
import ./staffing { is_staffed }
import ./standings
import ./timetable { earliest }
import ./tournament { Booking, Outcome, Side, Tournament }

// Records who won a booked match. Rest is counted from when it really finished.
pub fn report(
  edit tournament: Tournament,
  at: Size,
  winner: Side,
  finish: Minute,
  others: Others,
  now: Minute,
) {
  claim if succeeds {
    tournament.matches[at].status is :decided(outcome)
      and outcome.winner == (old tournament).team_at(at, winner)
      and outcome.loser == (old tournament).team_at(at, 1 - winner)
      and outcome.finish == finish <= now
  }

  claim if is_sound(old tournament) { is_sound(tournament) }
  claim if is_staffed(old tournament, others.duties) { is_staffed(tournament, others.duties) }

  tournament.check_teams_known(at)
  :booked(booking) = tournament.matches[at].status
    else fail error.conflict("only a booked match can have a result", code: "not_booked")
  if not (booking.slot.span.start < finish <= now) {
    fail error.conflict(
      "a match finishes after its start, and not in the future",
      code: "bad_finish",
    )
  }

  decide(edit tournament, at, outcome(tournament, at, winner, finish, booking), others, now)
}

// A forfeit is a loss, in a match that finishes when it's ruled.
pub fn forfeit(edit tournament: Tournament, at: Size, loser: Side, others: Others, now: Minute) {
  proved require at < tournament.matches.size and tournament.matches[at].status is :held(_)
  claim tournament.matches[at].status is :decided(outcome)
    and outcome.loser == (old tournament).team_at(at, loser)
    and outcome.winner == (old tournament).team_at(at, 1 - loser)
    and outcome.finish >= now
  claim if is_sound(old tournament) { is_sound(tournament) }
  claim if is_staffed(old tournament, others.duties) { is_staffed(tournament, others.duties) }

  // Even if the clock was set back, it can't finish before its feeders, or it would shorten a rest.
  var finish = now
  for source in tournament.matches[at].sources {
    feeder = source.feeder() else continue
    if tournament.matches[feeder].outcome() is some(earlier) {
      finish = max(finish, earlier.finish)
    }
  }

  decide(edit tournament, at, outcome(tournament, at, 1 - loser, finish, none), others, now)
}

fn outcome(
  tournament: Tournament,
  at: Size,
  winner: Side,
  finish: Minute,
  played: Booking?,
) -> Outcome {
  Outcome {
    winner: tournament.known_team(at, winner),
    loser: tournament.known_team(at, 1 - winner),
    finish,
    played,
  }
}

// Whether the match is still to be played, by the two teams in this outcome.
spec fn can_end_in(tournament: Tournament, at: Size, decided: Outcome) -> Bool {
  at < tournament.matches.size and tournament.matches[at].slot() is not none and any side in 0..2 {
    tournament.team_at(at, side) == decided.winner
      and tournament.team_at(at, 1 - side) == decided.loser
  }
}

fn decide(edit tournament: Tournament, at: Size, decided: Outcome, others: Others, now: Minute) {
  proved require can_end_in(tournament, at, decided)
  claim tournament.matches[at].status == :decided(decided)

  // A match whose teams were already known keeps its booking, so an agreed time is never dropped.
  claim every other, game in (old tournament).matches {
    if is_sound(old tournament)
        and other != at
        and (old tournament).has_teams(other)
        and game.status is :booked(_) {
      tournament.matches[other].status == game.status
    }
  }

  claim if is_sound(old tournament) { is_sound(tournament) }
  claim if is_staffed(old tournament, others.duties) { is_staffed(tournament, others.duties) }

  record(edit tournament, at, decided)
  delays.absorb_delay(edit tournament, others, now)

  // A match whose feeders were already decided has the same earliest start, so it isn't dropped.
  prove every other, _ in tournament.matches {
    if is_sound(old tournament) and (old tournament).has_teams(other) {
      earliest(tournament, tournament.period.start, other)
        == earliest(old tournament, tournament.period.start, other)
    }
  } by {
    soundness.earliest_is_settled(old tournament, tournament, other)
  }

  prove if is_sound(old tournament) { is_sound(tournament) }
  deadlines.update(edit tournament, now)
}

fn record(edit tournament: Tournament, at: Size, decided: Outcome) {
  proved require can_end_in(tournament, at, decided)
  claim if is_sound(old tournament) {
    keeps_room(tournament) and standings.of(tournament).is_fair()
  }

  claim tournament.has_setup_of(old tournament) and every other, game in tournament.matches {
    was = (old tournament).matches[other]
    game.sources == was.sources
      and if other == at {
        game.status == :decided(decided)
      } else if game.status is :not_needed and was.status is not :not_needed {
        not is_sound(old tournament)
          or (was.slot() is not none and not (old tournament).has_teams(other))
      } else {
        game == was
      }
  }

  spec before = standings.of(tournament)
  tournament.matches[at].status = :decided(decided)
  prove if is_sound(old tournament) and tournament.matches[at].round is :final {
    before.fates[at + 1] is :pending and not (old tournament).has_teams(at + 1)
  } by {
    standings.final_feeds_decider(before, at)
    standings.no_champion_yet(before, at)
  }

  if tournament.matches[at].round is :final and is_eliminated(tournament, decided.loser) {
    tournament.matches[at + 1].status = :not_needed
  }

  prove if is_sound(old tournament) { standings.of(tournament).is_fair() } by {
    standings.stays_fair(before, standings.of(tournament), at, decided.winner, decided.loser)
  }
}

pub fn losses(tournament: Tournament, team: Size) -> Int {
  claim result == standings.of(tournament).losses(team)

  tournament.matches.count(game => game.outcome()?.loser == team)
}

pub fn is_eliminated(tournament: Tournament, team: Size) -> Bool {
  // A team is shown as out just when it has no match to come and isn't the champion.
  claim if is_sound(tournament) and team < tournament.teams.size {
    result == not standings.of(tournament).is_in(team)
      and result == (standings.of(tournament).losses(team) == 2)
  }

  losses(tournament, team) >= 2
}

pub fn champion(tournament: Tournament) -> Size? {
  claim if is_sound(tournament) { result == standings.of(tournament).champion() }

  spec now = standings.of(tournament)
  prove every at, game in tournament.matches {
    if is_sound(tournament) and game.slot() is not none { now.champion() is none }
  } by {
    standings.no_champion_yet(now, at)
  }

  if tournament.matches.any(game => game.slot() is not none) { return none }
  tournament.matches.filter_map(game => game.outcome()).last()?.winner
}
