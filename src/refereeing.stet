// The routes by which referees rule on missed deadlines and report results.
import error
import json { Json }
import server/http { Request, Response, SignedIn }
import server/verbs { Verbs }
import ./access
import ./inputs
import ./results
import ./rulings
import ./spans
import ./state { database }
import ./tournament { Name }
import ./views

pub fn add_routes(edit router: http.Router<Text>) {
  router.write("POST /tournaments/:id/matches/:number/ruling", rule)
  router.write("POST /tournaments/:id/matches/:number/result", report)
}

// Exactly one of these is sent.
data Ruling is Json { default_time: Text?, forfeit: Name? }

fn rule(caller: SignedIn<Text>, request: Request, id: Str, number: Int, sent: Ruling) -> Response {
  database.write(request, caller, (state, tx) => {
    now = spans.minute_of(tx.now)
    var talks = access.negotiation_for(state, caller, id, number)
    access.permit_ruling(talks.tournament, caller)

    (at, home) = (talks.at, talks.tournament.zone_for(caller.id))
    ruled = match (sent.default_time, sent.forfeit) {
      (some(time), none) => {
        rulings.set_default_time(edit talks, inputs.minute(time, home, "default_time"), now)
        take talks.tournament
      }
      (none, some(team)) => {
        side = inputs.side_named(talks.tournament, at, team, "forfeit")
        neighbors = state.neighbors(id, talks.tournament.referees, now)
        rulings.declare_forfeit(talks, side, neighbors, now)
      }
      else => fail error.bad_request("send either default_time or forfeit")
    }

    state.tournaments.put(id, ruled)
    http.json_of(200, views.match_view(ruled, at, home, now))
  })
}

data Report is Json { winner: Name, finish: Text }

fn report(
  caller: SignedIn<Text>,
  request: Request,
  id: Str,
  number: Int,
  sent: Report,
) -> Response {
  database.write(request, caller, (state, tx) => {
    now = spans.minute_of(tx.now)
    var tournament = access.tournament_for(state, caller, id)
    at = tournament.match_numbered(number)
    access.permit_result(tournament, at, caller)

    home = tournament.zone_for(caller.id)
    winner = inputs.side_named(tournament, at, sent.winner, "winner")
    finish = inputs.minute(sent.finish, home, "finish")
    others = state.others(id, tournament.referees, now)
    results.report(edit tournament, at, winner, finish, others, now)
    state.tournaments.put(id, tournament)
    http.json_of(200, views.match_view(tournament, at, home, now))
  })
}
