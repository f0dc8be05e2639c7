// The time that's left to overdue matches. A slot has lapsed once its match can't start by then,
// and a match is overdue once its hold has lapsed.
//
// There may be hundreds of those, and their referees may have a great many duties elsewhere. So the
// referees' free time is worked out once for a tournament, and only where such a match could use
// it.
import ./chances { has_lapsed, is_playable, is_playable_beside, keeps_playable, spares_neighbors }
import ./others { Neighbors }
import ./spans { Minute, Span, covers, is_merged }
import ./timetable { is_in_room, is_referee_free }
import ./tournament { Duty, Match, Tournament }

fn has_lapsed_slot(game: Match, earliest_start: Minute) -> Bool {
  game.slot() is some(slot) and slot.span.start < earliest_start
}

// Returns, for each match, whether its hold or its booking has lapsed.
pub fn lapsed_slots(tournament: Tournament, now: Minute) -> List<Bool> {
  claim result.size == tournament.matches.size
  claim every at, lapsed in result { lapsed == has_lapsed(tournament, at, now) }

  starts = timetable.earliest_starts(tournament, timetable.first_open_minute(tournament, now))
  List.filled_by(starts.size, at => has_lapsed_slot(tournament.matches[at], starts[at]))
}

// Whether a match that had a time left has none. One that has missed its hold may still have
// others.
pub fn strands_a_match(
  was: Tournament,
  changed: Tournament,
  elsewhere: [Duty],
  now: Minute,
) -> Bool {
  claim result != keeps_playable(was, changed, elsewhere, now)

  (before, after) = (playable(was, elsewhere, now), playable(changed, elsewhere, now))
  any at, game in changed.matches {
    game.status is :held(_) and before.get(at) == true and not after[at]
  }
}

// Whether the changed slots leave a neighbor's match that had a time with none.
pub fn strands_a_neighbor(
  was: Tournament,
  changed: Tournament,
  neighbors: Neighbors,
  now: Minute,
) -> Bool {
  claim result != spares_neighbors(was, changed, neighbors, now)

  neighbors.tournaments.any(
    neighbor => is_stranded(neighbor, neighbors.their_duties, was, changed, now)
  )
}

fn is_stranded(
  neighbor: Tournament,
  duties: [Duty],
  was: Tournament,
  changed: Tournament,
  now: Minute,
) -> Bool {
  claim result == any at, _ in neighbor.matches {
    is_playable_beside(neighbor, at, duties, was, now)
      and not is_playable_beside(neighbor, at, duties, changed, now)
  }

  span = reach(neighbor, now) else return false
  (before, after) = (during(was.duties(), span), during(changed.duties(), span))
  if before == after {
    // The same duties decide what time it has, before the change and after it.
    spec near = during(duties, span).filter(duty => not neighbor.has_duty(duty)) + before
    proof near_duties_decide(neighbor, duties, changed, near, span, now)
    return false
  }

  own = Set.of(neighbor.duties())
  in_third_ones = during(duties, span).filter(duty => not own.has(duty))
  proof near_duties_decide(neighbor, duties, was, in_third_ones + before, span, now)
  proof near_duties_decide(neighbor, duties, changed, in_third_ones + after, span, now)
  has_time = playable(neighbor, in_third_ones + after, now)
  any at, had_time in playable(neighbor, in_third_ones + before, now) {
    had_time and not has_time[at]
  }
}

// Whether each overdue match's room is inside the span.
spec fn is_reach(tournament: Tournament, reach: Span?, now: Int) -> Bool {
  every at, game in tournament.matches {
    every start: Minute {
      if game.status is :held(_)
          and has_lapsed(tournament, at, now)
          and is_in_room(tournament, at, start, now) {
        reach is some(span) and is_inside(tournament, start, span)
      }
    }
  }
}

// Returns the span in which the overdue matches could still be played, if any could.
pub fn reach(tournament: Tournament, now: Minute) -> Span? {
  claim is_reach(tournament, result, now)

  spans.hull(overdue_rooms(tournament, now).filter_map(room => room))
}

// Only the duties inside a neighbor's reach bear on whether its matches have time left.
proof fn near_duties_decide(
  neighbor: Tournament,
  duties: [Duty],
  tournament: Tournament,
  near: [Duty],
  span: Span,
  now: Int,
) {
  require is_reach(neighbor, span, now),
    every duty: Duty {
      near.has(duty)
        == (duty.span.overlaps(span)
          and (tournament.has_duty(duty) or (duties.has(duty) and not neighbor.has_duty(duty))))
    }

  claim every at, _ in neighbor.matches {
    is_playable(neighbor, at, near, now)
      == is_playable_beside(neighbor, at, duties, tournament, now)
  }
}

// Returns, for each match, whether it's held and has a time left.
fn playable(tournament: Tournament, elsewhere: [Duty], now: Minute) -> List<Bool> {
  claim result.size == tournament.matches.size
  claim every at, has_time in result { has_time == is_playable(tournament, at, elsewhere, now) }

  (lapsed, rooms) = (lapsed_slots(tournament, now), overdue_rooms(tournament, now))

  // These starts are in no match's slot.
  unused = if spans.hull(rooms.filter_map(room => room)) is some(span) {
    free_starts(tournament, none, elsewhere, span)
  } else {
    []
  }

  List.filled_by(rooms.size, at => {
    if rooms[at] is some(room) {
      has_start(tournament, at, room, unused, elsewhere)
    } else {
      tournament.matches[at].status is :held(_) and not lapsed[at]
    }
  })
}

// Returns, for each overdue match, its room, unless that's too small to play it in.
fn overdue_rooms(tournament: Tournament, now: Minute) -> List<Span?> {
  claim result.size == tournament.matches.size
  claim every at, room in result {
    is_overdue = tournament.matches[at].status is :held(_) and has_lapsed(tournament, at, now)
    (is_overdue or room is none) and every start: Minute {
      (is_overdue and is_in_room(tournament, at, start, now))
        == (room is some(span) and is_inside(tournament, start, span))
    }
  }

  starts = timetable.earliest_starts(tournament, timetable.first_open_minute(tournament, now))
  finishes = timetable.latest_finishes(tournament)
  List.filled_by(starts.size, at => {
    (game, start, finish) = (tournament.matches[at], starts[at], finishes[at])
    is_overdue = game.status is :held(_) and has_lapsed_slot(game, start)
    has_room = start + tournament.terms.match_minutes <= finish
    if is_overdue and has_room { some(Span { start, finish }) } else { none }
  })
}

// Whether all of a match that starts then is inside the span.
spec fn is_inside(tournament: Tournament, start: Int, span: Span) -> Bool {
  span.start <= start and start + tournament.terms.match_minutes <= span.finish
}

// Whether a referee is free for a match that starts then, apart from any given match's slot.
spec fn has_referee(
  tournament: Tournament,
  apart_from: Int?,
  elsewhere: [Duty],
  start: Int,
) -> Bool {
  any referee in 0..tournament.referees.size {
    is_referee_free(tournament, apart_from, elsewhere, referee, start)
  }
}

// Returns the starts inside `span` that have a free referee, apart from any given match's slot.
fn free_starts(
  tournament: Tournament,
  apart_from: Size?,
  elsewhere: [Duty],
  span: Span,
) -> List<Span> {
  claim is_merged(result)
  claim every start: Minute {
    covers(result, start)
      == (is_inside(tournament, start, span)
        and has_referee(tournament, apart_from, elsewhere, start))
  }

  rota = timetable.rota_without(tournament, apart_from, during(elsewhere, span))
  rota.free_starts(span, tournament.terms.match_minutes)
}

// Whether a match can start in its room, either at one of the `unused` starts, or in what's left of
// its own hold.
fn has_start(
  tournament: Tournament,
  at: Size,
  room: Span,
  unused: [Span],
  elsewhere: [Duty],
) -> Bool {
  proved require is_merged(unused) and every start: Minute {
    if is_inside(tournament, start, room) {
      covers(unused, start) == has_referee(tournament, none, elsewhere, start)
    }
  }

  claim result == any start: Minute {
    is_inside(tournament, start, room) and has_referee(tournament, at, elsewhere, start)
  }

  length = tournament.terms.match_minutes
  in_room = spans.starts_inside([room], length)
  if spans.earliest(spans.common(in_room, unused)) is not none { return true }

  hold = tournament.matches[at].slot() else return false
  if hold.span.finish <= room.start { return false }
  near = Span { start: room.start, finish: min(room.finish, hold.span.finish + length) }
  spans.earliest(free_starts(tournament, at, elsewhere, near)) is not none
}

fn during(duties: [Duty], span: Span) -> List<Duty> {
  duties.filter(duty => duty.span.overlaps(span))
}
