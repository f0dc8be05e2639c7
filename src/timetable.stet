// When each match may be played, and booking it.
//
// A match has to be inside its round's dates. It also has to finish a rest period before the slots
// of those that it feeds, so they always have room. Until one of those is booked, its slot is a
// hold (holds.stet).
import error
import ./rota { Rota, avoids, is_available }
import ./soundness { is_sound }
import ./spans { Minute, Span, covers, is_merged }
import ./staffing { is_staffed }
import ./tournament { Booking, Duty, Reason, Slot, Tournament }

// When a match can finish, if `earliest` is its earliest start. The claims use this.
spec fn can_finish(tournament: Tournament, at: Int, earliest: Int) -> Int {
  require 0 <= at < tournament.matches.size

  match tournament.matches[at].status {
    :booked(booking) => booking.slot.span.finish
    :decided(outcome) => outcome.finish
    else => earliest + tournament.terms.match_minutes
  }
}

// Whether this match, starting then, lets each of its feeders finish and its teams rest, if those
// start as `starts` says.
pub spec fn follows_feeders(tournament: Tournament, starts: [Int], at: Int, start: Int) -> Bool {
  require 0 <= at < tournament.matches.size and at <= starts.size

  every source in tournament.matches[at].sources {
    if source is :winner_of(feeder) | :loser_of(feeder) {
      feeder < at
        and start >= can_finish(tournament, feeder, starts[feeder]) + tournament.terms.rest_minutes
    }
  }
}

// The earliest start of one match, if no match begins before `floor`.
pub spec fn earliest(tournament: Tournament, floor: Int, at: Int) -> Int {
  require 0 <= at < tournament.matches.size
  decreases at
  claim result >= floor and result >= tournament.dates_of(tournament.matches[at].round).start

  [first, second] = tournament.matches[at].sources
  var start = max(floor, tournament.dates_of(tournament.matches[at].round).start)
  if first is :winner_of(feeder) | :loser_of(feeder)
      and feeder < at
      and tournament.matches[feeder].status is not :not_needed {
    start = max(
      start,
      can_finish(tournament, feeder, earliest(tournament, floor, feeder))
        + tournament.terms.rest_minutes,
    )
  }

  if second is :winner_of(feeder) | :loser_of(feeder)
      and feeder < at
      and tournament.matches[feeder].status is not :not_needed {
    start = max(
      start,
      can_finish(tournament, feeder, earliest(tournament, floor, feeder))
        + tournament.terms.rest_minutes,
    )
  }

  start
}

// Returns the earliest start of each match that allows for its round's dates, its feeders' play and
// their teams' rest, if no match begins before `floor`.
pub fn earliest_starts(tournament: Tournament, floor: Minute) -> List<Minute> {
  claim result.size == tournament.matches.size
  claim every at, start in result { start == earliest(tournament, floor, at) }
  claim every at, start in result {
    start >= floor and follows_feeders(tournament, result, at, start)
  }

  // No match is kept waiting for even a minute longer.
  claim every at, start in result {
    start == max(floor, tournament.dates_of(tournament.matches[at].round).start)
      or not follows_feeders(tournament, result, at, start - 1)
  }

  var starts = List<Minute>()
  for game in tournament.matches {
    var start = max(floor, tournament.dates_of(game.round).start)
    for source in game.sources {
      feeder = source.feeder() else continue
      finish = match tournament.matches[feeder].status {
        :held(_) => starts[feeder] + tournament.terms.match_minutes
        :booked(booking) => booking.slot.span.finish
        :decided(outcome) => outcome.finish
        :not_needed => panic("a decider feeds no match")
      }

      start = max(start, finish + tournament.terms.rest_minutes)
    }

    starts.push(start)
  }

  starts
}

// The first minute that can still be booked, as the claims use it.
pub spec fn bookable_from(tournament: Tournament, now: Int) -> Int {
  max(tournament.period.start, now + 1)
}

pub fn first_open_minute(tournament: Tournament, now: Minute) -> Minute {
  claim result == bookable_from(tournament, now)

  max(tournament.period.start, now + 1)
}

// Whether this match, finishing then, is over within its round's dates, and lets its teams rest
// before the slot of each match that it feeds.
pub spec fn leaves_room(tournament: Tournament, at: Int, finish: Int) -> Bool {
  0 <= at < tournament.matches.size
    and finish <= tournament.period.finish
    and finish <= tournament.dates_of(tournament.matches[at].round).finish
    and every game in tournament.matches {
      if game.slot() is some(slot) and any source in game.sources { source.feeder() == at } {
        finish + tournament.terms.rest_minutes <= slot.span.start
      }
    }
}

// Returns the latest finish of a match that's in its round's dates and leaves room for later
// rounds.
pub fn latest_finish(tournament: Tournament, at: Size) -> Minute {
  claim leaves_room(tournament, at, result) and not leaves_room(tournament, at, result + 1)

  var latest =
    min(tournament.period.finish, tournament.dates_of(tournament.matches[at].round).finish)
  for game in tournament.matches {
    if game.is_fed_by(at) and game.slot() is some(slot) {
      latest = min(latest, slot.span.start - tournament.terms.rest_minutes)
    }
  }

  latest
}

// Returns every match's `latest_finish`, in one pass.
pub fn latest_finishes(tournament: Tournament) -> List<Minute> {
  claim result.size == tournament.matches.size
  claim every at, finish in result {
    leaves_room(tournament, at, finish) and not leaves_room(tournament, at, finish + 1)
  }

  var latest = tournament.matches.map(game => {
    min(tournament.period.finish, tournament.dates_of(game.round).finish)
  })

  for done, game in tournament.matches {
    invariant latest.size == tournament.matches.size and every at, finish in latest {
      not leaves_room(tournament, at, finish + 1)
        and finish
          <= min(tournament.period.finish, tournament.dates_of(tournament.matches[at].round).finish)
        and every later in tournament.matches[..done] {
          if later.is_fed_by(at) and later.slot() is some(slot) {
            finish + tournament.terms.rest_minutes <= slot.span.start
          }
        }
    }

    slot = game.slot() else continue
    for source in game.sources {
      feeder = source.feeder() else continue
      latest[feeder] = min(latest[feeder], slot.span.start - tournament.terms.rest_minutes)
    }
  }

  latest
}

// The limits on one match's time, from its round's window and the matches before and after it. They
// take no account of referees, and may leave no time between them.
pub data Room { earliest_start: Minute, latest_finish: Minute }

pub fn room_of(tournament: Tournament, at: Size, now: Minute) -> Room {
  claim every start: Minute {
    is_in_room(tournament, at, start, now)
      == (result.earliest_start <= start
        and start + tournament.terms.match_minutes <= result.latest_finish)
  }

  Room {
    earliest_start: earliest_starts(tournament, first_open_minute(tournament, now))[at],
    latest_finish: latest_finish(tournament, at),
  }
}

pub fn Room.admit(self, span: Span) {
  if span.start < @earliest_start {
    fail error.conflict(
      "the match can't start before {spans.moment_of(@earliest_start)}",
      code: "too_early",
    )
  }

  if span.finish > @latest_finish {
    fail error.conflict(
      "the match has to finish by {spans.moment_of(@latest_finish)}",
      code: "too_late",
    )
  }
}

pub fn no_referee() -> error.Error {
  error.conflict("no referee is free then", code: "no_referee")
}

// Whether this referee could take a match that starts then: they aren't away, and have no match
// here or elsewhere, apart from the one that's given, if any.
pub spec fn is_referee_free(
  tournament: Tournament,
  apart_from: Int?,
  elsewhere: [Duty],
  referee: Int,
  start: Int,
) -> Bool {
  Tournament { referees, matches, terms, .. } = tournament
  0 <= referee < referees.size
    and is_available(referees[referee], elsewhere, start, start + terms.match_minutes)
    and every other, game in matches {
      if other != apart_from
          and game.slot() is some(slot)
          and slot.referee < referees.size
          and referees[slot.referee].person.id == referees[referee].person.id {
        avoids(slot.span, start, start + terms.match_minutes)
      }
    }
}

// Whether a start is in the future and the round's dates, follows the match's feeders and leaves
// room for later rounds.
pub spec fn is_in_room(tournament: Tournament, at: Int, start: Int, now: Int) -> Bool {
  0 <= at < tournament.matches.size
    and start >= earliest(tournament, bookable_from(tournament, now), at)
    and leaves_room(tournament, at, start + tournament.terms.match_minutes)
}

pub spec fn can_book(
  tournament: Tournament,
  at: Int,
  start: Int,
  elsewhere: [Duty],
  now: Int,
) -> Bool {
  is_in_room(tournament, at, start, now) and any referee in 0..tournament.referees.size {
    is_referee_free(tournament, at, elsewhere, referee, start)
  }
}

// Returns the minutes at which this match could be booked to start.
pub fn open_starts(tournament: Tournament, at: Size, elsewhere: [Duty], now: Minute) -> List<Span> {
  claim is_merged(result)
  claim every start: Minute {
    covers(result, start) == can_book(tournament, at, start, elsewhere, now)
  }

  room = room_of(tournament, at, now)
  if room.latest_finish <= room.earliest_start { return [] }
  within = Span { start: room.earliest_start, finish: room.latest_finish }
  rota_without(tournament, at, elsewhere).free_starts(within, tournament.terms.match_minutes)
}

// Books a match that's only held, which frees its hold.
pub fn book(
  edit tournament: Tournament,
  at: Size,
  start: Minute,
  reason: Reason,
  elsewhere: [Duty],
  now: Minute,
) {
  require tournament.matches[at].status is :held(_)
  proved require tournament.has_teams(at)  // Otherwise its feeders' holds may have to move.
  claim if succeeds {
    tournament.matches[at].status is :booked(booking)
      and booking.slot.span.start == start > now
      and booking.slot.span.finish == start + tournament.terms.match_minutes
      and leaves_room(old tournament, at, booking.slot.span.finish)
      and follows_feeders(
        old tournament,
        earliest_starts(old tournament, first_open_minute(old tournament, now)),
        at,
        start,
      )
  }

  // It's refused only if it has to be, and then nothing changes.
  claim succeeds == can_book(old tournament, at, start, elsewhere, now)
  claim if fails { identical(tournament, old tournament) }

  // Its referee is free, and the other matches keep their bookings and their holds.
  claim if succeeds {
    tournament.differs_only_at(old tournament, at)
      and tournament.matches[at].status is :booked(booking)
      and booking.reason == reason
      and is_referee_free(old tournament, at, elsewhere, booking.slot.referee, start)
  }

  claim if is_sound(old tournament) { is_sound(tournament) }
  claim if is_staffed(old tournament, elsewhere) { is_staffed(tournament, elsewhere) }

  span = tournament.span_from(start)
  room_of(tournament, at, now).admit(span)
  referee = rota_without(tournament, at, elsewhere).free_referee(span) else fail no_referee()
  tournament.matches[at].status = :booked(Booking { slot: Slot { span, referee }, reason })

  // A start that follows its feeders from now also follows them from the tournament's start.
  proof soundness.later_floor(
    old tournament,
    tournament.period.start,
    bookable_from(tournament, now),
    at,
  )
  prove if is_sound(old tournament) { is_sound(tournament) } by {
    soundness.room_keeps_rest(old tournament, tournament)
  }
}

// Whether this match is booked to start before its round does, or before its feeders can finish and
// their teams rest.
pub spec fn is_early(tournament: Tournament, at: Int) -> Bool {
  0 <= at < tournament.matches.size
    and tournament.matches[at].status is :booked(booking)
    and booking.slot.span.start < earliest(tournament, tournament.period.start, at)
}

// **Rest.** Every booked match follows its feeders.
pub spec fn keeps_rest(tournament: Tournament) -> Bool {
  every at, _ in tournament.matches { not is_early(tournament, at) }
}

// Returns the first match that's booked to start before its round, or its feeders' play and rest,
// allow.
pub fn first_early_booking(tournament: Tournament) -> Size? {
  claim (result is none) == keeps_rest(tournament)
  claim if result is some(first) {
    is_early(tournament, first) and every at in 0..first { not is_early(tournament, at) }
  }

  starts = earliest_starts(tournament, tournament.period.start)
  for at, game in tournament.matches {
    if game.status is :booked(booking) and booking.slot.span.start < starts[at] { return at }
  }

  none
}

// The referees' duties, apart from the slot of the match that's given, if any.
pub fn rota_without(tournament: Tournament, apart_from: Size?, elsewhere: [Duty]) -> Rota {
  claim result.size() == tournament.referees.size
  claim every referee in 0..tournament.referees.size {
    every start: Minute {
      result.is_free(referee, start, start + tournament.terms.match_minutes)
        == is_referee_free(tournament, apart_from, elsewhere, referee, start)
    }
  }

  var duties = copy elsewhere
  for other, game in tournament.matches {
    invariant every done in 0..other {
      if done != apart_from and tournament.matches[done].slot() is some(slot) {
        any duty in duties { tournament.is_duty_for(duty, slot) }
      }
    }

    invariant every duty in duties {
      elsewhere.has(duty) or any done in 0..other {
        done != apart_from
          and tournament.matches[done].slot() is some(slot)
          and tournament.is_duty_for(duty, slot)
      }
    }

    if other != apart_from and game.slot() is some(slot) { duties.push(tournament.duty(slot)) }
  }

  Rota(tournament, duties)
}
