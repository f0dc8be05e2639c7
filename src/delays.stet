// What a late finish does to the matches after it.
import ./chances { only_hold_moved, spares_or_rescues }
import ./holds
import ./others { Others }
import ./overdue
import ./soundness { keeps_room }
import ./spans { Minute }
import ./staffing { is_staffed }
import ./timetable { earliest, is_early, keeps_rest }
import ./tournament { Match, Tournament }

// After a match has finished late, drops the broadcasts that would cut into a team's rest, and
// finds later holds where it can.
pub fn absorb_delay(edit tournament: Tournament, others: Others, now: Minute) {
  claim keeps_rest(tournament)
  claim chances.takes_no_time(old tournament, tournament, now)
  claim spares_or_rescues(old tournament, tournament, others.neighbors, now)
  claim if keeps_room(old tournament) { keeps_room(tournament) }
  claim if is_staffed(old tournament, others.duties) { is_staffed(tournament, others.duties) }

  // A booking is dropped only if it would cut into a rest, and is then marked.
  claim tournament.has_setup_of(old tournament) and every at, game in tournament.matches {
    only_hold_moved((old tournament).matches[at], game)
      or was_dropped(old tournament, tournament, at)
  }

  drop_early_bookings(edit tournament)
  spec rested = tournament
  lapsed = overdue.lapsed_slots(tournament, now)
  if any at, game in tournament.matches { game.status is :held(_) and lapsed[at] } {
    holds.relax_holds(edit tournament, others, now)
  }

  proof soundness.same_earliest(rested, tournament, tournament.period.start)
}

pub spec fn was_dropped(was: Tournament, tournament: Tournament, at: Int) -> Bool {
  require 0 <= at < was.matches.size == tournament.matches.size

  game = tournament.matches[at]
  was.matches[at].status is :booked(booking)
    and booking.slot.span.start < earliest(tournament, tournament.period.start, at)
    and game.status is :held(_)
    and game == Match { ..was.matches[at], status: game.status, lost_broadcast: true }
}

fn drop_early_bookings(edit tournament: Tournament) {
  claim keeps_rest(tournament) and tournament.has_setup_of(old tournament)
  claim every at, game in tournament.matches {
    game == (old tournament).matches[at]
      or (was_dropped(old tournament, tournament, at)
        and game.slot() == (old tournament).matches[at].slot())
  }

  spec var done = 0
  while timetable.first_early_booking(tournament) is some(at) {
    invariant every earlier in 0..done { not is_early(tournament, earlier) }
    invariant every other, game in tournament.matches {
      game == (old tournament).matches[other]
        or (other < done
          and was_dropped(old tournament, tournament, other)
          and game.slot() == (old tournament).matches[other].slot())
    }

    spec before = tournament
    slot = tournament.matches[at].slot() else panic("a booked match has a slot")
    tournament.matches[at].status = :held(slot)
    tournament.matches[at].lost_broadcast = true
    proof soundness.same_earliest_until(before, tournament, tournament.period.start, at)
    spec done = at + 1
  }
}
