// The routes by which referees report results.
import json { Json }
import server/http { Request, Response, SignedIn }
import server/verbs { Verbs }
import ./access
import ./inputs
import ./results
import ./spans
import ./state { database }
import ./tournament { Name }
import ./views

pub fn add_routes(edit router: http.Router<Text>) {
  router.write("POST /tournaments/:id/matches/:number/result", report)
}

data Report is Json { winner: Name, finish: Text }

fn report(
  caller: SignedIn<Text>,
  request: Request,
  id: Str,
  number: Int,
  sent: Report,
) -> Response {
  database.write(request, caller, (state, tx) => {
    now = spans.minute_of(tx.now)
    var tournament = access.tournament_for(state, caller, id)
    at = tournament.match_numbered(number)
    access.permit_result(tournament, at, caller)

    home = tournament.zone_for(caller.id)
    winner = inputs.side_named(tournament, at, sent.winner, "winner")
    finish = inputs.minute(sent.finish, home, "finish")
    elsewhere = state.duties_elsewhere(id, tournament)
    results.report(edit tournament, at, winner, finish, elsewhere, now)
    state.tournaments.put(id, tournament)
    http.json_of(200, views.match_view(tournament, at, home, now))
  })
}
