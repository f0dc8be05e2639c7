// How organizers and referees adjust a tournament that's under way.
import error
import ./chances
import ./deadlines
import ./holds
import ./others { Others }
import ./overdue
import ./soundness { is_sound, is_widened }
import ./spans { Minute, covers }
import ./staffing { is_staffed }
import ./timetable
import ./tournament { Calendar, Duty, Referee, Tournament }

pub fn extend(edit tournament: Tournament, finish: Minute, others: Others, now: Minute) {
  claim if is_sound(old tournament) { is_sound(tournament) }
  claim if is_staffed(old tournament, others.duties) { is_staffed(tournament, others.duties) }
  claim chances.takes_no_time(old tournament, tournament, now)
  claim chances.spares_or_rescues(old tournament, tournament, others.neighbors, now)

  if finish < tournament.period.finish {
    fail error.conflict("a tournament can't be shortened", code: "too_early")
  }

  tournament.period.finish = finish
  holds.relax_holds(edit tournament, others, now)
  deadlines.update(edit tournament, now)
}

// Replaces the rounds' windows. Holds move, but not bookings.
pub fn set_rounds(edit tournament: Tournament, rounds: Calendar, others: Others, now: Minute) {
  claim if is_sound(old tournament) { is_sound(tournament) }
  claim if is_staffed(old tournament, others.duties) { is_staffed(tournament, others.duties) }
  claim if fails { identical(tournament, old tournament) }
  claim if succeeds {
    tournament.has_setup_of(Tournament { ..old tournament, rounds })
  }

  // Bookings, results and offers stay, and a deadline can only be brought forward.
  claim every at, game in (old tournament).matches {
    kept = tournament.matches[at]
    if game.status is :held(_) {
      kept.status is :held(_)
        and kept.cancellations == game.cancellations
        and if game.deadline is some(earlier) {
          kept.deadline is some(set) and deadlines.is_kept_or_advanced(earlier, set, now)
        }
    } else {
      kept == game
    }
  }

  // Widening is always taken, and moves holds as an extension does. Any other change leaves each
  // match its usable hold, or else a time, here and in other tournaments.
  claim if is_widened(old tournament, Tournament { ..old tournament, rounds }) {
    chances.takes_no_time(old tournament, tournament, now)
      and chances.spares_or_rescues(old tournament, tournament, others.neighbors, now)
      and if is_sound(old tournament) { succeeds }
  } else {
    chances.keeps_usable_slots(old tournament, tournament, now)
      and chances.keeps_playable(old tournament, tournament, others.duties, now)
      and chances.spares_neighbors(old tournament, tournament, others.neighbors, now)
  }

  var changed = Tournament { ..tournament, rounds }
  prove every at, _ in changed.matches {
    if is_sound(tournament) and is_widened(tournament, changed) {
      not timetable.is_early(changed, at)
    }
  } by {
    soundness.widening_delays_nothing(tournament, changed, at)
  }

  spec asked = changed
  proof chances.looks_the_same(tournament, changed, others.neighbors, now)
  if rules_out_a_booking(changed) {
    fail error.conflict("those dates would rule out a match that's booked", code: "round_booked")
  }

  if only_widens(tournament, changed) {
    holds.relax_holds(edit changed, others, now)
  } else {
    changed = holds.make_way(tournament, changed, others, now)
  }

  proof soundness.same_earliest(asked, changed, changed.period.start)
  tournament = changed
  deadlines.update(edit tournament, now)
}

fn rules_out_a_booking(tournament: Tournament) -> Bool {
  timetable.first_early_booking(tournament) is not none or tournament.matches.any(game => {
    game.status is :booked(booking)
      and not tournament.dates_of(game.round).contains(booking.slot.span)
  })
}

// Whether each match that's still to be played keeps all of its dates.
fn only_widens(was: Tournament, changed: Tournament) -> Bool {
  was.matches.all(game => {
    game.slot() is none or changed.dates_of(game.round).contains(was.dates_of(game.round))
  })
}

// Adds a referee, or replaces the times at which one is away. Their holds move, but not their
// bookings. There are three kinds of change:
// - An absence that takes time which a match needs is planned around, and may be refused.
// - An unrelated absence is taken, and moves holds only if that strands no neighbor's match.
// - Any other change is always taken, and moves holds as an extension does.
pub fn set_referee(edit tournament: Tournament, referee: Referee, others: Others, now: Minute) {
  claim if is_sound(old tournament) { is_sound(tournament) }
  claim if is_staffed(old tournament, others.duties) { is_staffed(tournament, others.duties) }
  claim if is_staffed(old tournament, others.duties) and referee.away.is_empty() {
    chances.takes_no_time(old tournament, tournament, now)
  }

  // An absence takes no match's last time. One may still go to another match that's overdue.
  claim chances.keeps_playable(old tournament, tournament, others.duties, now)
    or (chances.rescues_a_match(old tournament, tournament, now)
      and chances.keeps_playable(
        old tournament,
        Tournament { ..old tournament, referees: tournament.referees },
        others.duties,
        now,
      ))

  // Nor does it take one from another tournament. Only a change that's always taken may, in a
  // rescue.
  claim if is_staffed(old tournament, others.duties) {
    chances.spares_or_rescues(old tournament, tournament, others.neighbors, now)
  }

  claim if is_staffed(old tournament, others.duties) and is_absence(old tournament, referee) {
    chances.spares_neighbors(old tournament, tournament, others.neighbors, now)
  }

  var changed = copy tournament
  match changed.referees.find_where(other => other.person.id == referee.person.id) {
    some(at) => changed.referees[at] = referee
    none => changed.referees.push(referee)
  }

  if changed.bookings().any(booking => changed.is_referee_away(booking.slot)) {
    fail error.conflict("the referee has a match booked then", code: "referee_booked")
  }

  // Until holds move, a referee who is never away takes no time here, and none takes a neighbor's.
  prove if is_staffed(tournament, others.duties) and referee.away.is_empty() {
    chances.keeps_playable(tournament, changed, others.duties, now)
  }

  prove if is_staffed(tournament, others.duties) {
    chances.spares_neighbors(tournament, changed, others.neighbors, now)
  }

  if takes_needed_time(tournament, changed, others.duties, now) {
    changed = holds.make_way(tournament, changed, others, now)
  } else if adds_time_away(tournament, referee) {
    relax_sparing_neighbors(edit changed, others, now)
  } else {
    holds.relax_holds(edit changed, others, now)
  }

  proof soundness.same_earliest(tournament, changed, tournament.period.start)
  tournament = changed
  deadlines.update(edit tournament, now)
}

// Whether a referee would now be away for a hold, or for an overdue match's last time.
fn takes_needed_time(was: Tournament, changed: Tournament, elsewhere: [Duty], now: Minute) -> Bool {
  changed.has_slot_with_referee_away() or overdue.strands_a_match(was, changed, elsewhere, now)
}

// Like `holds.relax_holds`, but not even a rescue may take the last time of a neighbor's match.
fn relax_sparing_neighbors(edit tournament: Tournament, others: Others, now: Minute) {
  var relaxed = copy tournament
  holds.relax_holds(edit relaxed, others, now)
  if not overdue.strands_a_neighbor(tournament, relaxed, others.neighbors, now) {
    tournament = relaxed
  }
}

// Whether one of the referees would be away in a minute when they weren't. Any other change of
// referees is always taken.
spec fn is_absence(tournament: Tournament, referee: Referee) -> Bool {
  any was in tournament.referees {
    was.person.id == referee.person.id and any minute: Minute {
      covers(referee.away, minute) and not covers(was.away, minute)
    }
  }
}

fn adds_time_away(tournament: Tournament, referee: Referee) -> Bool {
  claim result == is_absence(tournament, referee)

  tournament.referees.any(was => {
    was.person.id == referee.person.id
      and referee.away.any(span => not spans.includes(was.away, span))
  })
}

// Frees a match's time. Its captains begin again, with a new deadline and no offers, so that nobody
// is judged on what they did or didn't say while the match was booked.
pub fn cancel_booking(edit tournament: Tournament, at: Size, others: Others, now: Minute) {
  claim if is_sound(old tournament) { is_sound(tournament) }
  claim if is_staffed(old tournament, others.duties) { is_staffed(tournament, others.duties) }
  claim chances.takes_no_time(old tournament, tournament, now)
  claim chances.spares_or_rescues(old tournament, tournament, others.neighbors, now)

  edit game = tournament.matches[at]
  :booked(booking) =
    game.status else fail error.conflict("the match isn't booked", code: "not_booked")
  game.status = :held(booking.slot)
  game.deadline = none
  game.cancellations += 1
  prove if is_sound(old tournament) { is_sound(tournament) } by {
    soundness.room_keeps_rest(old tournament, tournament)
  }

  proof chances.looks_the_same(old tournament, tournament, others.neighbors, now)
  holds.relax_holds(edit tournament, others, now)
  deadlines.update(edit tournament, now)
}
