// What time each match has left when holds are planned again, as the claims use it. None of this
// runs.
import ./soundness
import ./spans { Minute }
import ./timetable { earliest }
import ./tournament { Duty, Tournament }

// Whether this match's slot can no longer be used.
pub spec fn has_lapsed(tournament: Tournament, at: Int, now: Int) -> Bool {
  0 <= at < tournament.matches.size
    and tournament.matches[at].slot() is some(slot)
    and slot.span.start < earliest(tournament, max(tournament.period.start, now + 1), at)
}

// Whether every match that had a usable slot still has one.
pub spec fn keeps_usable_slots(was: Tournament, tournament: Tournament, now: Int) -> Bool {
  every at, _ in tournament.matches {
    if has_lapsed(tournament, at, now) { has_lapsed(was, at, now) }
  }
}

// Whether no slot has moved earlier.
pub spec fn keeps_time(was: Tournament, tournament: Tournament) -> Bool {
  every at, game in tournament.matches {
    if game.slot() is some(slot) {
      was.matches.get(at)?.slot() is some(earlier) and earlier.span.start <= slot.span.start
    }
  }
}

// Whether a match has a usable hold in place of a slot that it couldn't have used.
pub spec fn rescues_a_match(was: Tournament, tournament: Tournament, now: Int) -> Bool {
  any at, game in tournament.matches {
    game.status is :held(hold)
      and was.matches.get(at)?.slot() is some(earlier)
      and earlier.span.start
        < earliest(tournament, max(tournament.period.start, now + 1), at)
        <= hold.span.start
  }
}

// **Making room.** It costs no match any time, unless another one had no usable slot.
pub spec fn takes_no_time(was: Tournament, tournament: Tournament, now: Int) -> Bool {
  keeps_time(was, tournament) or rescues_a_match(was, tournament, now)
}

// Whether this match is held, and has a time left: its hold, or any other that could be booked.
pub spec fn is_playable(tournament: Tournament, at: Int, elsewhere: [Duty], now: Int) -> Bool {
  tournament.matches.get(at)?.status is some(:held(_))
    and (not has_lapsed(tournament, at, now)
      or any start: Minute { timetable.can_book(tournament, at, start, elsewhere, now) })
}

// **Last chances.** No match that had a time left is waiting with none.
pub spec fn keeps_playable(
  was: Tournament,
  tournament: Tournament,
  elsewhere: [Duty],
  now: Int,
) -> Bool {
  every at, game in tournament.matches {
    if game.status is :held(_) and is_playable(was, at, elsewhere, now) {
      is_playable(tournament, at, elsewhere, now)
    }
  }
}

// Whether the slots and results are the same, and each referee is at least as free.
pub spec fn is_no_tighter(was: Tournament, tournament: Tournament) -> Bool {
  soundness.same_bracket(was, tournament)
    and tournament.period == was.period
    and (every at, game in tournament.matches {
      game.status == was.matches[at].status
        and if game.slot() is some(slot) {
          (slot.referee < tournament.referees.size) == (slot.referee < was.referees.size)
        }
    })
    and every at, referee in was.referees {
      tournament.referees.get(at) is some(same)
        and same.person.id == referee.person.id
        and every span in same.away { referee.away.has(span) }
    }
}

pub proof fn stays_playable(was: Tournament, tournament: Tournament, elsewhere: [Duty], now: Int) {
  require is_no_tighter(was, tournament)
  claim keeps_playable(was, tournament, elsewhere, now)

  soundness.same_earliest(was, tournament, max(was.period.start, now + 1), was.matches.size)
}
