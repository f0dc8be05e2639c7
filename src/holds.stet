// Keeping room for every match that has no time yet.
//
// Each such match has a hold: a slot with a referee, which is its last chance. After a change,
// planner.stet proposes new holds, and this module decides whether to use them.
import error
import ./chances {
  keeps_playable, keeps_time, keeps_usable_slots, only_holds_moved, rescues_a_match,
  spares_neighbors, spares_or_rescues,
}
import ./others { Others }
import ./overdue
import ./planner
import ./soundness { is_good_slot, keeps_room }
import ./spans { Minute }
import ./staffing { has_staffed_bookings, is_staffed }
import ./timetable { bookable_from, keeps_rest }
import ./tournament { Duty, Tournament }

// Moves the holds later where there's room. A new plan makes the most of it, but may put some holds
// earlier. It's then used only if it gives a usable hold to a match that postponing leaves with
// none.
pub fn relax_holds(edit tournament: Tournament, others: Others, now: Minute) {
  claim only_holds_moved(old tournament, tournament)
    and keeps_usable_slots(old tournament, tournament, now)
  claim chances.takes_no_time(old tournament, tournament, now)

  // Two overdue matches may have had only one time between them.
  claim keeps_playable(old tournament, tournament, others.duties, now)
    or rescues_a_match(old tournament, tournament, now)
  claim spares_or_rescues(old tournament, tournament, others.neighbors, now)

  claim if keeps_room(old tournament) { keeps_room(tournament) }
  claim if keeps_rest(old tournament) { keeps_rest(tournament) }
  claim if is_staffed(old tournament, others.duties) { is_staffed(tournament, others.duties) }

  var relaxed = copy tournament
  planner.postpone_holds(edit relaxed, others.duties)
  spec floor = bookable_from(tournament, now)
  proof soundness.same_earliest(tournament, relaxed, floor)
  if replanned(relaxed, copy tournament, others.duties, now) is some(planned) {
    proof soundness.same_earliest(tournament, planned, floor)
    beats_postponing = revives_a_slot(relaxed, planned, now)
    prove if beats_postponing { rescues_a_match(tournament, planned, now) }
    if beats_postponing or not moves_a_slot_up(tournament, planned) { relaxed = planned }
  }

  // A hold that has moved may cover an overdue match's last time, here or in another tournament.
  // Only a rescue is worth that: a usable hold for a match that had none before this call.
  is_rescue = revives_a_slot(tournament, relaxed, now)
  prove if is_rescue { rescues_a_match(tournament, relaxed, now) }
  if is_rescue or not strands_any(tournament, relaxed, others, now) { tournament = relaxed }

  proof soundness.same_earliest(old tournament, tournament, tournament.period.start)
}

// Whether a slot that couldn't be used now can.
fn revives_a_slot(was: Tournament, planned: Tournament, now: Minute) -> Bool {
  still_lapsed = overdue.lapsed_slots(planned, now)
  any at, lapsed in overdue.lapsed_slots(was, now) { lapsed and not still_lapsed[at] }
}

fn moves_a_slot_up(was: Tournament, planned: Tournament) -> Bool {
  claim if only_holds_moved(was, planned) { result != keeps_time(was, planned) }

  for at, game in planned.matches {
    (some(before), some(after)) = (was.matches[at].slot(), game.slot()) else continue
    if after.span.start < before.span.start { return true }
  }

  false
}

// Returns `changed` with its holds planned around a reservation, an absence or a narrower calendar,
// or fails if that leaves a match with no time, here or in another tournament.
pub fn make_way(
  was: Tournament,
  take changed: Tournament,
  others: Others,
  now: Minute,
) -> Tournament {
  claim if succeeds {
    only_holds_moved(changed, result)
      and keeps_usable_slots(was, result, now)
      and keeps_playable(was, result, others.duties, now)
      and spares_neighbors(was, result, others.neighbors, now)
  }

  claim if succeeds and has_whole_bookings(changed) { keeps_room(result) }
  claim if succeeds and has_staffed_bookings(changed, others.duties) {
    is_staffed(result, others.duties)
  }

  planned = replanned(was, changed, others.duties, now) else fail no_room()
  if strands_any(was, planned, others, now) { fail no_room() }
  planned
}

fn strands_any(was: Tournament, planned: Tournament, others: Others, now: Minute) -> Bool {
  overdue.strands_a_match(was, planned, others.duties, now)
    or overdue.strands_a_neighbor(was, planned, others.neighbors, now)
}

// Returns `changed` with new holds, or none if a match that had a usable slot would lose it, or a
// booked match would lose the rest after it.
fn replanned(
  was: Tournament,
  take changed: Tournament,
  elsewhere: [Duty],
  now: Minute,
) -> Tournament? {
  claim if result is some(planned) {
    only_holds_moved(changed, planned) and keeps_usable_slots(was, planned, now)
  }

  claim if result is some(planned) and has_whole_bookings(changed) { keeps_room(planned) }
  claim if result is some(planned) and has_staffed_bookings(changed, elsewhere) {
    is_staffed(planned, elsewhere)
  }

  planner.plan_holds(edit changed, elsewhere)
  if crowds_a_booking(changed) { return none }
  (lapsed_before, lapsed_after) =
    (overdue.lapsed_slots(was, now), overdue.lapsed_slots(changed, now))
  if any at, lapsed in lapsed_after { lapsed and not lapsed_before[at] } { none } else { changed }
}

// Whether each booking holds a whole match, and ends within the tournament and its round's dates.
pub spec fn has_whole_bookings(tournament: Tournament) -> Bool {
  every game in tournament.matches {
    if game.status is :booked(booking) {
      booking.slot.span.start + tournament.terms.match_minutes
        == booking.slot.span.finish
        <= min(tournament.period.finish, tournament.dates_of(game.round).finish)
    }
  }
}

// Whether a slot begins before the teams of a booked feeder have rested. `lapsed_slots` doesn't
// show that if the slot had already lapsed, because its other feeder is overdue.
fn crowds_a_booking(tournament: Tournament) -> Bool {
  claim if not result and has_whole_bookings(tournament) {
    every at, game in tournament.matches {
      if game.status is :booked(booking) { is_good_slot(tournament, at, booking.slot) }
    }
  }

  for game in tournament.matches {
    slot = game.slot() else continue
    for source in game.sources {
      :booked(booking) = tournament.matches[source.feeder() else continue].status else continue
      if booking.slot.span.finish + tournament.terms.rest_minutes > slot.span.start { return true }
    }
  }

  false
}

pub fn no_room() -> error.Error {
  error.conflict("that would leave a match with no time or no referee", code: "no_room")
}
