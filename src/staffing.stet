// The rule that every slot has a free referee, as the claims use it. None of this runs.
import ./rota { avoids, is_available }
import ./tournament { Duty, Match, Slot, Tournament }

// Holds are planned from the last match back. While those before `from` are still to be planned,
// only their bookings count.
pub spec fn planned_slot(game: Match, at: Int, from: Int) -> Slot? {
  if game.status is :booked(_) or at >= from { game.slot() } else { none }
}

// Whether this referee could take a match that starts then, beside the planned slots, apart from
// any given match's.
pub spec fn could_take(
  tournament: Tournament,
  apart_from: Int?,
  elsewhere: [Duty],
  referee: Int,
  start: Int,
  from: Int,
) -> Bool {
  finish = start + tournament.terms.match_minutes
  0 <= referee < tournament.referees.size
    and is_available(tournament.referees[referee], elsewhere, start, finish)
    and every other, game in tournament.matches {
      if other != apart_from
          and planned_slot(game, other, from) is some(slot)
          and slot.referee == referee {
        avoids(slot.span, start, finish)
      }
    }
}

pub spec fn is_staffed_from(tournament: Tournament, elsewhere: [Duty], from: Int) -> Bool {
  has_distinct_referees(tournament) and every at, game in tournament.matches {
    if planned_slot(game, at, from) is some(slot) {
      slot.span.finish == slot.span.start + tournament.terms.match_minutes
        and could_take(tournament, at, elsewhere, slot.referee, slot.span.start, from)
    }
  }
}

// Whether the bookings have free referees, whatever the holds have.
pub spec fn has_staffed_bookings(tournament: Tournament, elsewhere: [Duty]) -> Bool {
  is_staffed_from(tournament, elsewhere, tournament.matches.size)
}

// **Referees.** No booking or hold has a referee who is away, or has another match at that time.
pub spec fn is_staffed(tournament: Tournament, elsewhere: [Duty]) -> Bool {
  is_staffed_from(tournament, elsewhere, 0)
}

pub spec fn has_distinct_referees(tournament: Tournament) -> Bool {
  every at, referee in tournament.referees {
    every earlier in 0..at { tournament.referees[earlier].person.id != referee.person.id }
  }
}
