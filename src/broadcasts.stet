// Reserving a broadcast slot for a match whose teams aren't known yet.
import error
import ./chances
import ./deadlines
import ./holds
import ./others { Others }
import ./planner
import ./rota { avoids }
import ./soundness { is_sound }
import ./spans { Minute, Span }
import ./staffing { is_staffed }
import ./timetable { bookable_from }
import ./tournament { Booking, Channel, Reason, Slot, Tournament }

// Fixes the match's time, and moves the earlier rounds' holds up to make way. `on_air` has the
// times at which other tournaments use the channel.
pub fn reserve(
  edit tournament: Tournament,
  at: Size,
  start: Minute,
  channel: Channel,
  on_air: [Span],
  others: Others,
  now: Minute,
) {
  claim if is_sound(old tournament) { is_sound(tournament) }
  claim if is_staffed(old tournament, others.duties) { is_staffed(tournament, others.duties) }
  claim chances.keeps_playable(old tournament, tournament, others.duties, now)
  claim chances.spares_neighbors(old tournament, tournament, others.neighbors, now)

  // No other match is on the channel then, here or in `on_air`.
  claim if succeeds {
    finish = start + tournament.terms.match_minutes
    (every span in on_air { avoids(span, start, finish) })
      and every other, game in tournament.matches {
        if other != at
            and game.status is :booked(booking)
            and booking.reason == :broadcast(channel) {
          avoids(booking.slot.span, start, finish)
        }
      }
  }

  claim if succeeds {
    tournament.matches[at].status is :booked(booking)
      and booking.reason == :broadcast(channel)
      and booking.slot.span.start == start
      and not (old tournament).has_teams(at)
  }

  if tournament.knows_teams(at) {
    fail error.conflict(
      "the match's teams are known, so its time is theirs to agree",
      code: "teams_known",
    )
  }

  tournament.check_unsettled(at)
  span = tournament.span_from(start)
  if (tournament.airtime(channel) + on_air).any(other => other.overlaps(span)) {
    fail error.conflict("the channel has another match then", code: "channel_taken")
  }

  book_over_holds(edit tournament, at, start, :broadcast(channel), others, now)
}

// Like `timetable.book`, but the other matches' holds are planned again around it.
fn book_over_holds(
  edit tournament: Tournament,
  at: Size,
  start: Minute,
  reason: Reason,
  others: Others,
  now: Minute,
) {
  require tournament.matches[at].status is :held(_)
  claim if fails { identical(tournament, old tournament) }
  claim if succeeds {
    tournament.matches[at].status is :booked(booking)
      and booking.reason == reason
      and booking.slot.span.start == start
      and timetable.is_in_room(old tournament, at, start, now)
  }

  // The other matches keep their bookings and results, and any usable slot that they had.
  claim if succeeds {
    tournament.has_setup_of(old tournament)
      and chances.keeps_usable_slots(old tournament, tournament, now)
      and every other, game in (old tournament).matches {
        if other != at {
          if game.status is :held(_) {
            tournament.matches[other].status is :held(_)
          } else {
            tournament.matches[other] == game
          }
        }
      }
  }

  claim chances.keeps_playable(old tournament, tournament, others.duties, now)
  claim chances.spares_neighbors(old tournament, tournament, others.neighbors, now)
  claim if is_sound(old tournament) { is_sound(tournament) }
  claim if is_staffed(old tournament, others.duties) { is_staffed(tournament, others.duties) }

  span = tournament.span_from(start)
  timetable.room_of(tournament, at, now).admit(span)
  referee = timetable.rota_without(tournament, at, others.duties).free_referee(span)
    else planner.rota_of_bookings(tournament, others.duties).free_referee(span)
    else fail timetable.no_referee()

  var changed = copy tournament
  changed.matches[at].status = :booked(Booking { slot: Slot { span, referee }, reason })
  tournament = holds.make_way(tournament, changed, others, now)
  proof soundness.later_floor(
    old tournament,
    tournament.period.start,
    bookable_from(tournament, now),
    at,
  )
  prove if is_sound(old tournament) { is_sound(tournament) } by {
    soundness.room_keeps_rest(old tournament, tournament)
  }

  deadlines.update(edit tournament, now)
}

// Whether the matches before a broadcast that starts then can no longer finish, with their rests.
// Bookings and results always leave those, so only a match that's unbooked can be too late.
pub fn is_at_risk(tournament: Tournament, at: Size, start: Minute, now: Minute) -> Bool {
  starts = timetable.earliest_starts(tournament, timetable.first_open_minute(tournament, now))
  last_start = start - tournament.terms.rest_minutes - tournament.terms.match_minutes

  // For each match, whether it's too late, or is waiting for one that is.
  var is_behind = List<Bool>()
  for earlier, game in tournament.matches[..at + 1] {
    is_late = game.status is :held(_) and starts[earlier] > last_start
    is_waiting = game.sources.any(source => source.feeder() is some(feeder) and is_behind[feeder])
    is_behind.push(is_late or is_waiting)
  }

  is_behind[at]
}
