// What time each match has left when holds are planned again, as the claims use it. None of this
// runs.
import ./others { Neighbors }
import ./rota { avoids }
import ./soundness
import ./spans { Minute }
import ./timetable { bookable_from, earliest }
import ./tournament { Duty, Match, Tournament }

// Whether this match is as it was, except that its hold may have moved.
pub spec fn only_hold_moved(was: Match, game: Match) -> Bool {
  game == was
    or (was.status is :held(_)
      and game.status is :held(_)
      and game == Match { ..was, status: game.status })
}

pub spec fn only_holds_moved(was: Tournament, tournament: Tournament) -> Bool {
  tournament.has_setup_of(was)
    and every at, game in tournament.matches { only_hold_moved(was.matches[at], game) }
}

// Whether this match's slot can no longer be used.
pub spec fn has_lapsed(tournament: Tournament, at: Int, now: Int) -> Bool {
  0 <= at < tournament.matches.size
    and tournament.matches[at].slot() is some(slot)
    and slot.span.start < earliest(tournament, bookable_from(tournament, now), at)
}

// Whether every match that had a usable slot still has one.
pub spec fn keeps_usable_slots(was: Tournament, tournament: Tournament, now: Int) -> Bool {
  every at, _ in tournament.matches {
    if has_lapsed(tournament, at, now) { has_lapsed(was, at, now) }
  }
}

// Whether no slot has moved earlier.
pub spec fn keeps_time(was: Tournament, tournament: Tournament) -> Bool {
  every at, game in tournament.matches {
    if game.slot() is some(slot) {
      was.matches.get(at)?.slot() is some(earlier) and earlier.span.start <= slot.span.start
    }
  }
}

// Whether a match has a usable hold in place of a slot that it couldn't have used.
pub spec fn rescues_a_match(was: Tournament, tournament: Tournament, now: Int) -> Bool {
  any at, game in tournament.matches {
    game.status is :held(hold)
      and was.matches.get(at)?.slot() is some(earlier)
      and earlier.span.start
        < earliest(tournament, bookable_from(tournament, now), at)
        <= hold.span.start
  }
}

// **Making room.** It costs no match any time, unless another one had no usable slot.
pub spec fn takes_no_time(was: Tournament, tournament: Tournament, now: Int) -> Bool {
  keeps_time(was, tournament) or rescues_a_match(was, tournament, now)
}

// Whether this match is held, and has a time left: its hold, or any other that could be booked.
pub spec fn is_playable(tournament: Tournament, at: Int, elsewhere: [Duty], now: Int) -> Bool {
  tournament.matches.get(at)?.status is some(:held(_))
    and (not has_lapsed(tournament, at, now)
      or any start: Minute { timetable.can_book(tournament, at, start, elsewhere, now) })
}

// **Last chances.** No match that had a time left is waiting with none.
pub spec fn keeps_playable(
  was: Tournament,
  tournament: Tournament,
  elsewhere: [Duty],
  now: Int,
) -> Bool {
  every at, game in tournament.matches {
    if game.status is :held(_) and is_playable(was, at, elsewhere, now) {
      is_playable(tournament, at, elsewhere, now)
    }
  }
}

// Whether this referee could take a neighbor's match that starts then: they have no other match
// there, none in `tournament`, and none in any third one.
pub spec fn is_free_beside(
  neighbor: Tournament,
  at: Int,
  referee: Int,
  start: Int,
  duties: [Duty],
  tournament: Tournament,
) -> Bool {
  timetable.is_referee_free(neighbor, at, [], referee, start) and every duty: Duty {
    is_elsewhere = tournament.has_duty(duty) or (duties.has(duty) and not neighbor.has_duty(duty))
    if is_elsewhere and duty.referee_id == neighbor.referees[referee].person.id {
      avoids(duty.span, start, start + neighbor.terms.match_minutes)
    }
  }
}

// Whether a neighbor's match is held, and has a time left beside this tournament's slots.
pub spec fn is_playable_beside(
  neighbor: Tournament,
  at: Int,
  duties: [Duty],
  tournament: Tournament,
  now: Int,
) -> Bool {
  neighbor.matches.get(at)?.status is some(:held(_))
    and (not has_lapsed(neighbor, at, now) or any start: Minute {
      timetable.is_in_room(neighbor, at, start, now) and any referee in 0..neighbor.referees.size {
        is_free_beside(neighbor, at, referee, start, duties, tournament)
      }
    })
}

// **Neighbors.** No match of another tournament had a time left, and has none after this change.
pub spec fn spares_neighbors(
  was: Tournament,
  tournament: Tournament,
  neighbors: Neighbors,
  now: Int,
) -> Bool {
  every neighbor in neighbors.tournaments {
    every at, _ in neighbor.matches {
      if is_playable_beside(neighbor, at, neighbors.their_duties, was, now) {
        is_playable_beside(neighbor, at, neighbors.their_duties, tournament, now)
      }
    }
  }
}

// A change that's always taken may cost a neighbor its last time only as part of a rescue.
pub spec fn spares_or_rescues(
  was: Tournament,
  tournament: Tournament,
  neighbors: Neighbors,
  now: Int,
) -> Bool {
  spares_neighbors(was, tournament, neighbors, now) or rescues_a_match(was, tournament, now)
}

// A neighbor sees nothing of a tournament but its referees' duties.
pub proof fn looks_the_same(
  was: Tournament,
  tournament: Tournament,
  neighbors: Neighbors,
  now: Int,
) {
  require every duty: Duty { tournament.has_duty(duty) == was.has_duty(duty) }
  claim every neighbor in neighbors.tournaments {
    every at, _ in neighbor.matches {
      is_playable_beside(neighbor, at, neighbors.their_duties, tournament, now)
        == is_playable_beside(neighbor, at, neighbors.their_duties, was, now)
    }
  }
}

// Whether the slots and results are the same, and each referee is at least as free.
pub spec fn is_no_tighter(was: Tournament, tournament: Tournament) -> Bool {
  soundness.same_bracket(was, tournament)
    and tournament.period == was.period
    and (every at, game in tournament.matches {
      game.status == was.matches[at].status
        and if game.slot() is some(slot) {
          (slot.referee < tournament.referees.size) == (slot.referee < was.referees.size)
        }
    })
    and every at, referee in was.referees {
      tournament.referees.get(at) is some(same)
        and same.person.id == referee.person.id
        and every span in same.away { referee.away.has(span) }
    }
}

pub proof fn stays_playable(was: Tournament, tournament: Tournament, elsewhere: [Duty], now: Int) {
  require is_no_tighter(was, tournament)
  claim keeps_playable(was, tournament, elsewhere, now)

  soundness.same_earliest(was, tournament, bookable_from(was, now))
}
