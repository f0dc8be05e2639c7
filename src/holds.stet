// Keeping room for every match that has no time yet.
//
// Each such match has a hold: a slot with a referee, which is its last chance. Holds are planned
// backward from the end of the tournament.
import error
import ./bracket
import ./deadlines
import ./rota { Rota }
import ./spans { Minute }
import ./timetable
import ./tournament { Booking, Duty, Match, Reason, Slot, Tournament }

// Draws the bracket of a new tournament, and holds a slot for each match. `elsewhere` has its
// referees' duties in other tournaments.
pub fn draw_up(edit tournament: Tournament, elsewhere: [Duty], now: Minute) {
  unplanned = Slot { span: tournament.period, referee: 0 }
  tournament.matches = bracket.draw(tournament.teams.size).map(pairing => {
    Match { round: pairing.round, sources: pairing.sources, status: :held(unplanned) }
  })

  plan_holds(edit tournament, elsewhere)
  if lapsed_slots(tournament, now).has(true) { fail no_room() }
  deadlines.update(edit tournament, now)
}

// Like `timetable.book`, but the other matches' holds are planned again around it.
pub fn book_over_holds(
  edit tournament: Tournament,
  at: Size,
  start: Minute,
  reason: Reason,
  elsewhere: [Duty],
  now: Minute,
) {
  require tournament.matches[at].status is :held(_)

  span = tournament.span_from(start)
  timetable.window(tournament, at, now).admit(span)
  referee = timetable.rota_without(tournament, at, elsewhere).free_referee(span)
    else rota_of_bookings(tournament, elsewhere).free_referee(span)
    else fail timetable.no_referee()

  var changed = copy tournament
  changed.matches[at].status = :booked(Booking { slot: Slot { span, referee }, reason })
  tournament = replanned(tournament, changed, elsewhere, now) else fail no_room()
  deadlines.update(edit tournament, now)
}

// After a match has finished late, drops the broadcasts that would cut into a team's rest, and
// finds later holds where it can.
pub fn absorb_delay(edit tournament: Tournament, elsewhere: [Duty], now: Minute) {
  while timetable.first_early_booking(tournament) is some(at) {
    slot = tournament.matches[at].slot() else panic("a booked match has a slot")
    tournament.matches[at].status = :held(slot)
    tournament.matches[at].lost_broadcast = true
  }

  lapsed = lapsed_slots(tournament, now)
  if any at, game in tournament.matches { game.status is :held(_) and lapsed[at] } {
    relax_holds(edit tournament, elsewhere, now)
  }
}

// Plans the holds again, unless the old plan is better for some match.
pub fn relax_holds(edit tournament: Tournament, elsewhere: [Duty], now: Minute) {
  if replanned(tournament, tournament, elsewhere, now) is some(planned) { tournament = planned }
}

// Returns `changed` with new holds, or none if a match that had a usable slot would lose it, or a
// booked match would lose the rest after it.
pub fn replanned(
  was: Tournament,
  take changed: Tournament,
  elsewhere: [Duty],
  now: Minute,
) -> Tournament? {
  plan_holds(edit changed, elsewhere)
  if crowds_a_booking(changed) { return none }
  (lapsed_before, lapsed_after) = (lapsed_slots(was, now), lapsed_slots(changed, now))
  if any at, lapsed in lapsed_after { lapsed and not lapsed_before[at] } { none } else { changed }
}

// Whether a slot begins before the teams of a booked feeder have rested. `lapsed_slots` doesn't
// show that if the slot had already lapsed, because its other feeder is overdue.
fn crowds_a_booking(tournament: Tournament) -> Bool {
  for game in tournament.matches {
    slot = game.slot() else continue
    for source in game.sources {
      :booked(booking) = tournament.matches[source.feeder() else continue].status else continue
      if booking.slot.span.finish + tournament.terms.rest_minutes > slot.span.start { return true }
    }
  }

  false
}

// Returns, for each match, whether its slot can no longer be used.
pub fn lapsed_slots(tournament: Tournament, now: Minute) -> List<Bool> {
  starts = timetable.earliest_starts(tournament, timetable.first_open_minute(tournament, now))
  List.filled_by(starts.size, at => {
    tournament.matches[at].slot() is some(slot) and slot.span.start < starts[at]
  })
}

// Puts each hold as late as the later rounds and the referees allow.
fn plan_holds(edit tournament: Tournament, elsewhere: [Duty]) {
  var rota = rota_of_bookings(tournament, elsewhere)
  for at in reverse 0..tournament.matches.size {
    if tournament.matches[at].status is not :held(_) { continue }
    slot =
      rota.assign_latest(timetable.latest_finish(tournament, at), tournament.terms.match_minutes)
    tournament.matches[at].status = :held(slot)
  }
}

fn rota_of_bookings(tournament: Tournament, elsewhere: [Duty]) -> Rota {
  Rota(tournament, tournament.bookings().map(booking => tournament.duty(booking.slot)) + elsewhere)
}

pub fn no_room() -> error.Error {
  error.conflict("that would leave a match with no time or no referee", code: "no_room")
}
