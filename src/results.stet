// Deciding matches, and what that means for the rest of the bracket.
import error
import ./deadlines
import ./holds
import ./soundness { is_sound }
import ./spans { Minute }
import ./staffing { is_staffed }
import ./tournament { Booking, Duty, Outcome, Side, Tournament }

// Records who won a booked match. Rest is counted from when it really finished.
pub fn report(
  edit tournament: Tournament,
  at: Size,
  winner: Side,
  finish: Minute,
  elsewhere: [Duty],
  now: Minute,
) {
  claim if is_sound(old tournament) { is_sound(tournament) }
  claim if is_staffed(old tournament, elsewhere) { is_staffed(tournament, elsewhere) }

  tournament.check_teams_known(at)
  :booked(booking) = tournament.matches[at].status
    else fail error.conflict("only a booked match can have a result", code: "not_booked")
  if not (booking.slot.span.start < finish <= now) {
    fail error.conflict(
      "a match finishes after its start, and not in the future",
      code: "bad_finish",
    )
  }

  decide(edit tournament, at, outcome(tournament, at, winner, finish, booking), elsewhere, now)
}

// A forfeit is a loss, in a match that finishes when it's ruled.
pub fn forfeit(edit tournament: Tournament, at: Size, loser: Side, elsewhere: [Duty], now: Minute) {
  claim if is_sound(old tournament) { is_sound(tournament) }
  claim if is_staffed(old tournament, elsewhere) { is_staffed(tournament, elsewhere) }

  // Even if the clock was set back, it can't finish before its feeders, or it would shorten a rest.
  var finish = now
  for source in tournament.matches[at].sources {
    feeder = source.feeder() else continue
    if tournament.matches[feeder].outcome() is some(earlier) {
      finish = max(finish, earlier.finish)
    }
  }

  decide(edit tournament, at, outcome(tournament, at, 1 - loser, finish, none), elsewhere, now)
}

fn outcome(
  tournament: Tournament,
  at: Size,
  winner: Side,
  finish: Minute,
  played: Booking?,
) -> Outcome {
  Outcome {
    winner: tournament.known_team(at, winner),
    loser: tournament.known_team(at, 1 - winner),
    finish,
    played,
  }
}

fn decide(edit tournament: Tournament, at: Size, decided: Outcome, elsewhere: [Duty], now: Minute) {
  claim if is_sound(old tournament) { is_sound(tournament) }
  claim if is_staffed(old tournament, elsewhere) { is_staffed(tournament, elsewhere) }

  tournament.matches[at].status = :decided(decided)
  if tournament.matches[at].round is :final and is_eliminated(tournament, decided.loser) {
    tournament.matches[at + 1].status = :not_needed
  }

  holds.absorb_delay(edit tournament, elsewhere, now)
  deadlines.update(edit tournament, now)
}

pub fn losses(tournament: Tournament, team: Size) -> Int {
  tournament.matches.count(game => game.outcome()?.loser == team)
}

pub fn is_eliminated(tournament: Tournament, team: Size) -> Bool { losses(tournament, team) >= 2 }

pub fn champion(tournament: Tournament) -> Size? {
  if tournament.matches.any(game => game.slot() is not none) { return none }
  tournament.matches.filter_map(game => game.outcome()).last()?.winner
}
