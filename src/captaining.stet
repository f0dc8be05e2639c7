// The routes by which captains agree on a time.
import error
import json { Json }
import server/http { Request, Response, SignedIn }
import server/verbs { Verbs }
import ./access
import ./inputs { Period }
import ./negotiation { Negotiation }
import ./offers { max_times_per_offer }
import ./spans { Minute }
import ./state { database }
import ./tournament { Side }
import ./views

pub fn add_routes(edit router: http.Router<Text>) {
  router.write("POST /tournaments/:id/matches/:number/offers", make_offer)
  router.write("POST /tournaments/:id/matches/:number/offers/:offer/accept", accept)
  router.write("POST /tournaments/:id/matches/:number/offers/:offer/decline", decline)
}

type Times = List<Period> where 1 <= it.size <= max_times_per_offer
data NewOffer is Json { times: Times }

fn make_offer(
  caller: SignedIn<Text>,
  request: Request,
  id: Str,
  number: Int,
  new: NewOffer,
) -> Response {
  as_captain(caller, request, id, number, 201, (talks, side, now) => {
    home = talks.tournament.zone_for(caller.id)
    talks.offer(side, inputs.spans_of(new.times, home, "times"), now)
  })
}

data Acceptance is Json { start: Text }

fn accept(
  caller: SignedIn<Text>,
  request: Request,
  id: Str,
  number: Int,
  offer: Int,
  chosen: Acceptance,
) -> Response {
  as_captain(caller, request, id, number, 200, (talks, side, now) => {
    start = inputs.minute(chosen.start, talks.tournament.zone_for(caller.id), "start")
    talks.accept(side, offer, start, now)
  })
}

fn decline(caller: SignedIn<Text>, request: Request, id: Str, number: Int, offer: Int) -> Response {
  as_captain(
    caller,
    request,
    id,
    number,
    200,
    (talks, side, now) => talks.decline(side, offer, now),
  )
}

// Takes a step for the caller's team in one change, and replies with the negotiation as it then is.
fn as_captain(
  caller: SignedIn<Text>,
  request: Request,
  id: Str,
  number: Int,
  status: u16,
  step: pure fn(edit Negotiation, Side, Minute) fails error.Error,
) -> Response {
  database.write(request, caller, (state, tx) => {
    now = spans.minute_of(tx.now)
    var talks = access.negotiation_for(state, caller, id, number)
    step(edit talks, access.side_of(talks, caller), now)
    state.save_negotiation(id, talks)
    http.json_of(status, views.negotiation_view(talks, talks.tournament.zone_for(caller.id), now))
  })
}
