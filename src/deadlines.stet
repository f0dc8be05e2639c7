// How long captains have to agree.
import ./chances { keeps_playable, spares_neighbors }
import ./others { Neighbors }
import ./soundness { is_sound }
import ./spans { Minute }
import ./timetable { bookable_from, earliest, leaves_room }
import ./tournament { Deadline, Duty, Match, Tournament }

// Whether the timetable gives the captains their full chance if their deadline is at `due`. The
// hold can be used, with a reply period's notice, and the match's room after `due` holds the
// required offer.
pub spec fn is_full_chance(tournament: Tournament, at: Int, due: Int, now: Int) -> Bool {
  require 0 <= at < tournament.matches.size

  first_start = earliest(tournament, bookable_from(tournament, now), at)
  tournament.matches[at].status is :held(hold)
    and hold.span.start >= max(first_start, due + tournament.terms.reply_minutes)
    and leaves_room(tournament, at, max(first_start, due) + tournament.terms.offer_minutes)
}

// A new deadline, ahead of any bringing forward.
spec fn first_promised(tournament: Tournament, at: Int, now: Int) -> Int {
  require 0 <= at < tournament.matches.size

  usual = now + tournament.terms.agree_minutes
  window = tournament.window_of(tournament.matches[at].round) else return usual
  max(usual, window.start - tournament.terms.reply_minutes)
}

// Whether `deadline` is the one that this match should now have.
spec fn is_updated(was: Tournament, at: Int, deadline: Deadline?, now: Int) -> Bool {
  require 0 <= at < was.matches.size

  game = was.matches[at]
  :held(hold) = game.status else return deadline == game.deadline
  promised = if game.deadline is some(earlier) { earlier.at } else { first_promised(was, at, now) }
  if not was.has_teams(at) or promised <= now { return deadline == game.deadline }

  deadline is some(set)
    and set.at == min(promised, max(hold.span.start - was.terms.reply_minutes, now + 1))
    and set.is_rushed
      == (game.deadline?.is_rushed == true or not is_full_chance(was, at, promised, now))
    and if game.deadline is some(earlier) {
      set.time_begins == earlier.time_begins
    } else {
      (set.time_begins else now) == promised - was.terms.agree_minutes and set.time_begins != now
    }
}

// Whether a deadline is as it was, or was brought forward to a time that's still to come.
pub spec fn is_kept_or_advanced(was: Deadline, deadline: Deadline, now: Int) -> Bool {
  deadline.time_begins == was.time_begins and (deadline.at == was.at or now < deadline.at < was.at)
}

// Gives a deadline to each match whose teams have become known, and brings forward any that the
// timetable no longer has room for. Call it after any change to the holds or the results.
pub fn update(edit tournament: Tournament, now: Minute) {
  claim every at, game in tournament.matches { is_updated(old tournament, at, game.deadline, now) }
  claim tournament.has_setup_of(old tournament) and every at, game in tournament.matches {
    game == Match { ..(old tournament).matches[at], deadline: game.deadline }
  }

  claim if is_sound(old tournament) { is_sound(tournament) }

  // Deadlines have no bearing on when a match can be played, here or in another tournament. So a
  // change can end with this call, and what it showed of its holds is still true.
  claim every at, _ in tournament.matches {
    floor = bookable_from(tournament, now)
    earliest(tournament, floor, at) == earliest(old tournament, floor, at)
  }

  claim every elsewhere: List<Duty> {
    keeps_playable(old tournament, tournament, elsewhere, now)
  } by {
    chances.stays_playable(old tournament, tournament, elsewhere, now)
  }

  claim every neighbors: Neighbors {
    spares_neighbors(old tournament, tournament, neighbors, now)
  } by {
    chances.looks_the_same(old tournament, tournament, neighbors, now)
  }

  // No captain loses time that they were promised, and can still forfeit for it.
  claim every at, game in tournament.matches {
    if game.deadline is some(set) and not set.is_rushed {
      if (old tournament).matches[at].deadline is some(earlier) {
        set == earlier
      } else {
        set.at - tournament.terms.agree_minutes == (set.time_begins else now) >= now
      }
    }
  }

  starts = timetable.earliest_starts(tournament, timetable.first_open_minute(tournament, now))
  updated = List.filled_by(starts.size, at => deadline_for(tournament, at, starts[at], now))
  for at, deadline in updated { tournament.matches[at].deadline = deadline }
  proof soundness.same_earliest(old tournament, tournament, tournament.period.start)
  proof soundness.same_earliest(old tournament, tournament, bookable_from(tournament, now))
}

fn deadline_for(tournament: Tournament, at: Size, first_start: Minute, now: Minute) -> Deadline? {
  claim if first_start == earliest(tournament, bookable_from(tournament, now), at) {
    is_updated(tournament, at, result, now)
  }

  (game, terms) = (tournament.matches[at], tournament.terms)
  :held(hold) = game.status else return game.deadline
  if not tournament.knows_teams(at) { return game.deadline }
  var deadline = game.deadline else new_deadline(tournament, at, now)
  if deadline.has_passed(now) { return deadline }  // The record that it closed mustn't change.

  // If the hold has to be the default time, the teams need notice of it.
  last_call = hold.span.start - terms.reply_minutes
  if last_call < deadline.at {
    deadline = Deadline { ..deadline, at: max(last_call, now + 1), is_rushed: true }
  }

  // Even a captain who waits until the deadline has to have enough time left to offer.
  room = timetable.latest_finish(tournament, at) - max(first_start, deadline.at)
  if room < terms.offer_minutes or hold.span.start < first_start { deadline.is_rushed = true }
  deadline
}

// Nobody has to agree sooner than a reply period before their round's window.
fn new_deadline(tournament: Tournament, at: Size, now: Minute) -> Deadline {
  terms = tournament.terms
  usual = Deadline { at: now + terms.agree_minutes }
  window = tournament.window_of(tournament.matches[at].round) else return usual
  due = window.start - terms.reply_minutes
  if due > usual.at { Deadline { at: due, time_begins: due - terms.agree_minutes } } else { usual }
}
