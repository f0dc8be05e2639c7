// The rules on rest, on room for the later rounds and on elimination, as one fact about a
// tournament, and the lemmas by which each change is proved to keep it. None of this runs.
import ./standings
import ./timetable { earliest, keeps_rest, leaves_room }
import ./tournament { Slot, Tournament }

// Whether the slot holds a whole match, and leaves room for the later rounds.
pub spec fn is_good_slot(tournament: Tournament, at: Int, slot: Slot) -> Bool {
  slot.span.finish == slot.span.start + tournament.terms.match_minutes
    and leaves_room(tournament, at, slot.span.finish)
}

// **Room.** Every booking and every hold leaves room for the later rounds.
pub spec fn keeps_room(tournament: Tournament) -> Bool {
  every at, game in tournament.matches {
    if game.slot() is some(slot) { is_good_slot(tournament, at, slot) }
  }
}

pub spec fn is_sound(tournament: Tournament) -> Bool {
  keeps_rest(tournament) and keeps_room(tournament) and standings.of(tournament).is_fair()
}

// Whether this match, starting then, is inside any window that its round has.
pub spec fn is_on_calendar(tournament: Tournament, at: Int, start: Int) -> Bool {
  0 <= at < tournament.matches.size and every window in tournament.rounds {
    if window.round == tournament.matches[at].round {
      window.span.start <= start and start + tournament.terms.match_minutes <= window.span.finish
    }
  }
}

// **Windows.** Every route keeps a tournament sound, so none books a match outside its window.
pub proof fn bookings_are_on_calendar(tournament: Tournament) {
  require is_sound(tournament)
  claim every at, game in tournament.matches {
    if game.status is :booked(booking) { is_on_calendar(tournament, at, booking.slot.span.start) }
  }
}

// Whether only the calendar differs, and each match that's still to be played keeps all its dates.
pub spec fn is_widened(was: Tournament, tournament: Tournament) -> Bool {
  identical(tournament, Tournament { ..was, rounds: tournament.rounds })
    and every game in was.matches {
      if game.status is :held(_) | :booked(_) {
        tournament.dates_of(game.round).start <= was.dates_of(game.round).start
          and tournament.dates_of(game.round).finish >= was.dates_of(game.round).finish
      }
    }
}

pub proof fn widening_delays_nothing(was: Tournament, tournament: Tournament, at: Int) {
  require is_widened(was, tournament), 0 <= at < was.matches.size
  decreases at
  claim if was.matches[at].slot() is not none {
    earliest(tournament, was.period.start, at) <= earliest(was, was.period.start, at)
  }

  [first, second] = was.matches[at].sources
  if first.feeder() is some(feeder) and feeder < at {
    widening_delays_nothing(was, tournament, feeder)
  }

  if second.feeder() is some(feeder) and feeder < at {
    widening_delays_nothing(was, tournament, feeder)
  }
}

pub spec fn same_bracket(was: Tournament, tournament: Tournament) -> Bool {
  tournament.terms == was.terms
    and tournament.period.start == was.period.start
    and tournament.rounds == was.rounds
    and tournament.matches.size == was.matches.size
    and every at, game in tournament.matches {
      game.round == was.matches[at].round and game.sources == was.matches[at].sources
    }
}

// Whether the matches before `end` have the same bookings and results. Their holds may differ.
pub spec fn same_times(was: Tournament, tournament: Tournament, end: Int) -> Bool {
  same_bracket(was, tournament) and every at, game in tournament.matches {
    if at < end {
      earlier = was.matches[at].status
      game.status == earlier or (game.status is :held(_) and earlier is :held(_))
    }
  }
}

// An earliest start depends only on the bookings and results of the matches before it.
pub proof fn same_earliest_until(was: Tournament, tournament: Tournament, floor: Int, end: Int) {
  require 0 <= end <= was.matches.size, same_times(was, tournament, end)
  decreases end
  claim every at, _ in tournament.matches {
    if at <= end { earliest(tournament, floor, at) == earliest(was, floor, at) }
  }

  if end > 0 { same_earliest_until(was, tournament, floor, end - 1) }
}

// So moving holds or deadlines changes no match's earliest start.
pub proof fn same_earliest(was: Tournament, tournament: Tournament, floor: Int) {
  require same_times(was, tournament, was.matches.size)
  claim every at, _ in tournament.matches {
    earliest(tournament, floor, at) == earliest(was, floor, at)
  }

  same_earliest_until(was, tournament, floor, was.matches.size)
}

pub proof fn later_floor(tournament: Tournament, floor: Int, later: Int, at: Int) {
  require 0 <= at < tournament.matches.size, floor <= later
  decreases at
  claim earliest(tournament, floor, at) <= earliest(tournament, later, at)

  [first, second] = tournament.matches[at].sources
  if first.feeder() is some(feeder) and feeder < at {
    later_floor(tournament, floor, later, feeder)
  }

  if second.feeder() is some(feeder) and feeder < at {
    later_floor(tournament, floor, later, feeder)
  }
}

// Whether only bookings and holds have changed, and each booking follows its feeders as they were.
pub spec fn is_rescheduled(was: Tournament, tournament: Tournament) -> Bool {
  same_bracket(was, tournament) and every at, game in tournament.matches {
    earlier = was.matches[at]
    match game.status {
      :held(_) => earlier.slot() is not none
      :booked(booking) => booking.slot.span.start >= earliest(was, was.period.start, at)
      else => game.status == earlier.status
    }
  }
}

// A booking can't cut into the rest before a match several rounds later, since each slot between
// the two leaves room for the next.
pub proof fn room_keeps_rest(was: Tournament, tournament: Tournament) {
  require is_sound(was), is_rescheduled(was, tournament), keeps_room(tournament)
  claim keeps_rest(tournament)

  prove every at, game in tournament.matches {
    if game.slot() is some(slot) {
      earliest(tournament, was.period.start, at)
        <= max(earliest(was, was.period.start, at), slot.span.start)
    }
  } by {
    slot_bounds_delay(was, tournament, at)
  }
}

proof fn slot_bounds_delay(was: Tournament, tournament: Tournament, at: Int) {
  require is_sound(was), is_rescheduled(was, tournament), keeps_room(tournament)
  require 0 <= at < tournament.matches.size
  decreases at
  claim if tournament.matches[at].slot() is some(slot) {
    earliest(tournament, was.period.start, at)
      <= max(earliest(was, was.period.start, at), slot.span.start)
  }

  [first, second] = tournament.matches[at].sources
  if first.feeder() is some(feeder) and feeder < at { slot_bounds_delay(was, tournament, feeder) }
  if second.feeder() is some(feeder) and feeder < at { slot_bounds_delay(was, tournament, feeder) }
}

// Once a match's feeders are decided, nothing changes its earliest start.
pub proof fn earliest_is_settled(was: Tournament, tournament: Tournament, at: Int) {
  require same_bracket(was, tournament), was.has_teams(at)
  require every other, game in was.matches {
    if game.status is :decided(_) { tournament.matches[other].status == game.status }
  }

  claim earliest(tournament, was.period.start, at) == earliest(was, was.period.start, at)
}
