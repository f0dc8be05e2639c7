// The rules on deadlines, and on forfeits for missing one.
part of state

import /src/tournament { Deadline, Terms }

fn guard_deadlines(before: State, after: State, edit tx: Tx) {
  now = spans.minute_of(tx.now)
  fair_deadlines = after.tournaments.all_changes(before.tournaments, (_, was, saved) => {
    saved is not some(tournament) or has_fair_deadlines(was, tournament, now)
  })

  tx.guard_rule("a deadline gives the captains their full chance, or is rushed", fair_deadlines)

  fair_forfeits = all_edited(before, after, (was, saved) => not has_rushed_forfeit(was, saved))
  tx.guard_rule("no team forfeits on a rushed deadline", fair_forfeits)
}

fn has_fair_deadlines(was: Tournament?, saved: Tournament, now: Minute) -> Bool {
  for at, game in saved.matches {
    promised = if was is some(earlier)
        and earlier.matches.get(at) is some(same)
        and same.cancellations == game.cancellations {
      same.deadline
    } else {
      none
    }

    is_fair = match (promised, game.deadline) {
      (none, none) => not (game.status is :held(_) and saved.knows_teams(at))
      (none, some(set)) => saved.knows_teams(at) and is_set_by_terms(saved, game, set, now)
      (some(_), none) => false
      (some(first), some(set)) => set == first
        or (set.is_rushed and now < set.at <= first.at and set.time_begins == first.time_begins)
    }

    if not is_fair { return false }

    // If the clock is set back, a deadline that had passed may be short of room through no fault of
    // this change.
    if is_short_of_room(saved, at, now) {
      if not (was is some(earlier)
          and at < earlier.matches.size
          and is_short_of_room(earlier, at, now)) {
        return false
      }
    }
  }

  true
}

// Whether the captains' time begins now, or as late as their round's window calls for, and runs in
// full unless it's rushed.
fn is_set_by_terms(tournament: Tournament, game: Match, set: Deadline, now: Minute) -> Bool {
  Terms { agree_minutes, reply_minutes, .. } = tournament.terms
  var begins = now
  if tournament.window_of(game.round) is some(window) {
    begins = max(now, window.start - reply_minutes - agree_minutes)
  }

  (set.time_begins else now) == begins and (set.is_rushed or set.at == begins + agree_minutes)
}

// Whether a deadline that's still to come should be rushed, and isn't.
fn is_short_of_room(tournament: Tournament, at: Size, now: Minute) -> Bool {
  (game, terms) = (tournament.matches[at], tournament.terms)
  (:held(hold), some(Deadline { at: due, is_rushed: false, time_begins: _ })) =
    (game.status, game.deadline) else return false
  if due <= now { return false }

  var rested = tournament.dates_of(game.round).start
  for source in game.sources {
    outcome = tournament.matches[source.feeder() else continue].outcome() else continue
    rested = max(rested, outcome.finish + terms.rest_minutes)
  }

  hold.span.start < max(rested, due + terms.reply_minutes)
    or timetable.latest_finish(tournament, at) - max(rested, due) < terms.offer_minutes
}

// Only a new forfeit counts, since older data may have such a one, and results are final.
fn has_rushed_forfeit(was: Tournament, saved: Tournament) -> Bool {
  any at, game in was.matches {
    game.status is not :decided(_)
      and game.deadline?.is_rushed == true
      and saved.matches.get(at)?.status is some(:decided(Outcome { played: none, .. }))
  }
}
