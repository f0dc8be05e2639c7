// Reserving a broadcast slot for a match whose teams aren't known yet.
import error
import ./holds
import ./rota { avoids }
import ./soundness { is_sound }
import ./spans { Minute, Span }
import ./staffing { is_staffed }
import ./tournament { Channel, Duty, Tournament }
import ./chances

// Fixes the match's time, and moves the earlier rounds' holds up to make way. `on_air` has the
// times at which other tournaments use the channel.
pub fn reserve(
  edit tournament: Tournament,
  at: Size,
  start: Minute,
  channel: Channel,
  on_air: [Span],
  elsewhere: [Duty],
  now: Minute,
) {
  claim if is_sound(old tournament) { is_sound(tournament) }
  claim if is_staffed(old tournament, elsewhere) { is_staffed(tournament, elsewhere) }
  claim chances.keeps_playable(old tournament, tournament, elsewhere, now)

  // No other match is on the channel then, here or in `on_air`.
  claim if succeeds {
    finish = start + tournament.terms.match_minutes
    (every span in on_air { avoids(span, start, finish) })
      and every other, game in tournament.matches {
        if other != at
            and game.status is :booked(booking)
            and booking.reason == :broadcast(channel) {
          avoids(booking.slot.span, start, finish)
        }
      }
  }

  claim if succeeds {
    tournament.matches[at].status is :booked(booking)
      and booking.reason == :broadcast(channel)
      and booking.slot.span.start == start
      and not (old tournament).has_teams(at)
  }

  if tournament.knows_teams(at) {
    fail error.conflict(
      "the match's teams are known, so its time is theirs to agree",
      code: "teams_known",
    )
  }

  tournament.check_unsettled(at)
  span = tournament.span_from(start)
  if (tournament.airtime(channel) + on_air).any(other => other.overlaps(span)) {
    fail error.conflict("the channel has another match then", code: "channel_taken")
  }

  holds.book_over_holds(edit tournament, at, start, :broadcast(channel), elsewhere, now)
}
