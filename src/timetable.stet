// When each match may be played.
//
// Every match that's still to be played has a slot, with a referee. Until it's booked, that's a
// hold: its last chance, which is planned backward from the end of the tournament. A match has to
// finish a rest period before the slots of those that it feeds, so they always have room.
import error
import ./bracket
import ./deadlines
import ./rota { Rota }
import ./spans { Minute, Span }
import ./tournament { Booking, Duty, Match, Reason, Slot, Tournament }

// Draws the bracket of a new tournament, and holds a slot for each match. `elsewhere` has its
// referees' duties in other tournaments.
pub fn draw_up(edit tournament: Tournament, elsewhere: [Duty], now: Minute) {
  unplanned = Slot { span: tournament.period, referee: 0 }
  tournament.matches = bracket.draw(tournament.teams.size).map(pairing => {
    Match { round: pairing.round, sources: pairing.sources, status: :held(unplanned) }
  })

  plan_holds(edit tournament, elsewhere)
  if lapsed_slots(tournament, now).has(true) { fail no_room() }
  deadlines.update(edit tournament, now)
}

// Returns the earliest start of each match that allows for its feeders' play and their teams' rest,
// if no match begins before `floor`.
pub fn earliest_starts(tournament: Tournament, floor: Minute) -> List<Minute> {
  var starts = List<Minute>()
  for game in tournament.matches {
    var start = floor
    for source in game.sources {
      feeder = source.feeder() else continue
      finish = match tournament.matches[feeder].status {
        :held(_) => starts[feeder] + tournament.terms.match_minutes
        :booked(booking) => booking.slot.span.finish
        :decided(outcome) => outcome.finish
        :not_needed => panic("a decider feeds no match")
      }

      start = max(start, finish + tournament.terms.rest_minutes)
    }

    starts.push(start)
  }

  starts
}

// The first minute that can still be booked.
pub fn first_open_minute(tournament: Tournament, now: Minute) -> Minute {
  max(tournament.period.start, now + 1)
}

// Returns the latest finish of a match that leaves room for the later rounds.
pub fn latest_finish(tournament: Tournament, at: Size) -> Minute {
  var latest = tournament.period.finish
  for game in tournament.matches {
    if game.is_fed_by(at) and game.slot() is some(slot) {
      latest = min(latest, slot.span.start - tournament.terms.rest_minutes)
    }
  }

  latest
}

// The limits on a match's time. There may be no room between them.
pub data Window { earliest_start: Minute, latest_finish: Minute }

pub fn window(tournament: Tournament, at: Size, now: Minute) -> Window {
  Window {
    earliest_start: earliest_starts(tournament, first_open_minute(tournament, now))[at],
    latest_finish: latest_finish(tournament, at),
  }
}

pub fn Window.admit(self, span: Span) {
  if span.start < @earliest_start {
    fail error.conflict(
      "the match can't start before {spans.moment_of(@earliest_start)}",
      code: "too_early",
    )
  }

  if span.finish > @latest_finish {
    fail error.conflict(
      "the match has to finish by {spans.moment_of(@latest_finish)}",
      code: "too_late",
    )
  }
}

pub fn no_referee() -> error.Error {
  error.conflict("no referee is free then", code: "no_referee")
}

// Returns the minutes at which this match could be booked to start.
pub fn open_starts(tournament: Tournament, at: Size, elsewhere: [Duty], now: Minute) -> List<Span> {
  limits = window(tournament, at, now)
  if limits.latest_finish <= limits.earliest_start { return [] }
  room = Span { start: limits.earliest_start, finish: limits.latest_finish }
  rota_without(tournament, at, elsewhere).free_starts(room, tournament.terms.match_minutes)
}

// Books a match that's only held, which frees its hold.
pub fn book(
  edit tournament: Tournament,
  at: Size,
  start: Minute,
  reason: Reason,
  elsewhere: [Duty],
  now: Minute,
) {
  require tournament.matches[at].status is :held(_)

  span = tournament.span_from(start)
  window(tournament, at, now).admit(span)
  referee = rota_without(tournament, at, elsewhere).free_referee(span) else fail no_referee()
  tournament.matches[at].status = :booked(Booking { slot: Slot { span, referee }, reason })
}

// Like `book`, but the other matches' holds are planned again around it.
pub fn book_over_holds(
  edit tournament: Tournament,
  at: Size,
  start: Minute,
  reason: Reason,
  elsewhere: [Duty],
  now: Minute,
) {
  require tournament.matches[at].status is :held(_)

  span = tournament.span_from(start)
  window(tournament, at, now).admit(span)
  referee = rota_without(tournament, at, elsewhere).free_referee(span)
    else rota_of_bookings(tournament, elsewhere).free_referee(span)
    else fail no_referee()

  var changed = copy tournament
  changed.matches[at].status = :booked(Booking { slot: Slot { span, referee }, reason })
  tournament = replanned(tournament, changed, elsewhere, now) else fail no_room()
  deadlines.update(edit tournament, now)
}

fn no_room() -> error.Error {
  error.conflict("that would leave a match with no time or no referee", code: "no_room")
}

// Returns the first match that's booked to start before its feeders can finish and rest.
pub fn first_early_booking(tournament: Tournament) -> Size? {
  starts = earliest_starts(tournament, tournament.period.start)
  for at, game in tournament.matches {
    if game.status is :booked(booking) and booking.slot.span.start < starts[at] { return at }
  }

  none
}

// After a match has finished late, drops the broadcasts that would cut into a team's rest, and
// finds later holds where it can.
pub fn absorb_delay(edit tournament: Tournament, elsewhere: [Duty], now: Minute) {
  while first_early_booking(tournament) is some(at) {
    slot = tournament.matches[at].slot() else panic("a booked match has a slot")
    tournament.matches[at].status = :held(slot)
    tournament.matches[at].lost_broadcast = true
  }

  lapsed = lapsed_slots(tournament, now)
  if any at, game in tournament.matches { game.status is :held(_) and lapsed[at] } {
    relax_holds(edit tournament, elsewhere, now)
  }
}

// Plans the holds again, unless the old plan is better for some match.
fn relax_holds(edit tournament: Tournament, elsewhere: [Duty], now: Minute) {
  if replanned(tournament, tournament, elsewhere, now) is some(planned) { tournament = planned }
}

// Returns `changed` with new holds, or none if a match that had a usable slot would lose it.
fn replanned(
  was: Tournament,
  take changed: Tournament,
  elsewhere: [Duty],
  now: Minute,
) -> Tournament? {
  plan_holds(edit changed, elsewhere)
  (lapsed_before, lapsed_after) = (lapsed_slots(was, now), lapsed_slots(changed, now))
  if any at, lapsed in lapsed_after { lapsed and not lapsed_before[at] } { none } else { changed }
}

fn rota_of_bookings(tournament: Tournament, elsewhere: [Duty]) -> Rota {
  Rota(tournament, tournament.bookings().map(booking => tournament.duty(booking.slot)) + elsewhere)
}

// The referees' duties, apart from this match's own slot.
fn rota_without(tournament: Tournament, at: Size, elsewhere: [Duty]) -> Rota {
  var duties = copy elsewhere
  for other, game in tournament.matches {
    if other != at and game.slot() is some(slot) { duties.push(tournament.duty(slot)) }
  }

  Rota(tournament, duties)
}

// Returns, for each match, whether its slot can no longer be used.
pub fn lapsed_slots(tournament: Tournament, now: Minute) -> List<Bool> {
  starts = earliest_starts(tournament, first_open_minute(tournament, now))
  List.filled_by(starts.size, at => {
    tournament.matches[at].slot() is some(slot) and slot.span.start < starts[at]
  })
}

// Puts each hold as late as the later rounds and the referees allow.
fn plan_holds(edit tournament: Tournament, elsewhere: [Duty]) {
  var rota = rota_of_bookings(tournament, elsewhere)
  for at in reverse 0..tournament.matches.size {
    if tournament.matches[at].status is not :held(_) { continue }
    slot = rota.assign_latest(latest_finish(tournament, at), tournament.terms.match_minutes)
    tournament.matches[at].status = :held(slot)
  }
}
