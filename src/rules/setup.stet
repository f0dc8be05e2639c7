// The rules on what organizers set up.
part of state

import /src/access

fn guard_setup(before: State, after: State, edit tx: Tx) {
  is_organizer = tx.role >= access.organizer_role
  by_organizer = after.tournaments.all_changes(before.tournaments, (_, was, saved) => {
    (was is not none and saved is not none) or is_organizer
  })

  tx.guard_rule("only an organizer creates or deletes a tournament", by_organizer)

  calendar_kept = all_edited(before, after, (was, saved) => {
    was.rounds == saved.rounds or (is_organizer and keeps_bookings(was, saved))
  })

  tx.guard_rule("only an organizer changes the calendar, and that moves no booking", calendar_kept)

  same_terms = all_edited(before, after, keeps_terms)
  tx.guard_rule("the teams, terms and bracket are fixed, and the period only grows", same_terms)
}

fn keeps_bookings(was: Tournament, saved: Tournament) -> Bool {
  every at, game in was.matches {
    game.status is not :booked(_) or saved.matches.get(at) == game
  }
}

fn keeps_terms(was: Tournament, saved: Tournament) -> Bool {
  saved.teams == was.teams
    and saved.terms == was.terms
    and saved.period.start == was.period.start
    and saved.period.finish >= was.period.finish
    and saved.matches.map(game => (game.round, game.sources))
      == was.matches.map(game => (game.round, game.sources))
}
