// The rules on results.
part of state

import /src/tournament { Outcome }

fn guard_results(before: State, after: State, edit tx: Tx) {
  tx.guard_rule("a result is final", all_edited(before, after, keeps_results))

  impartial =
    all_edited(before, after, (was, saved) => not decides_own_match(tx.user_id, was, saved))
  tx.guard_rule("no captain decides their own team's match", impartial)

  two_losses = all_saved(before, after, (_, saved) => has_true_standings(saved))
  tx.guard_rule("a team is out after its second loss, and not before", two_losses)
}

fn keeps_results(was: Tournament, saved: Tournament) -> Bool {
  every at, game in was.matches { game.outcome() is none or saved.matches.get(at) == game }
}

fn decides_own_match(user_id: Str, was: Tournament, saved: Tournament) -> Bool {
  any at, game in saved.matches {
    game.outcome() != was.matches.get(at)?.outcome() and saved.side_of(at, user_id) is not none
  }
}

// Whether each result is between its match's own teams, and each team either has two losses, or has
// one match to play next, or has won.
fn has_true_standings(tournament: Tournament) -> Bool {
  var losses = List.filled(tournament.teams.size, 0), seats = List.filled(tournament.teams.size, 0)
  var last_winner: Size? = none
  for at, game in tournament.matches {
    teams = [tournament.team_at(at, 0), tournament.team_at(at, 1)]
    match game.status {
      :decided(Outcome { winner, loser, .. }) => {
        if teams != [winner, loser] and teams != [loser, winner] { return false }
        losses[loser] += 1
        last_winner = winner
      }
      :held(_) | :booked(_) => for team in teams { seats[team else continue] += 1 }
      :not_needed => {}
    }
  }

  if tournament.matches.all(game => game.slot() is none) {
    seats[last_winner else return false] += 1
  }

  every team, lost in losses {
    if lost < 2 { seats[team] == 1 } else { lost == 2 and seats[team] == 0 }
  }
}
