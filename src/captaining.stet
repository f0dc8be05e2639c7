// The routes by which captains agree on a time.
import error
import json { Json }
import server/http { Request, Response, SignedIn }
import server/verbs { Verbs }
import ./access
import ./inputs { Period }
import ./negotiation { Negotiation }
import ./offers { max_times_per_offer }
import ./spans { Minute }
import ./state { State, database }
import ./tournament { Side }
import ./views

pub fn add_routes(edit router: http.Router<Text>) {
  router.write("POST /tournaments/:id/matches/:number/offers", make_offer)
  router.write("POST /tournaments/:id/matches/:number/offers/:offer/accept", accept)
  router.write("POST /tournaments/:id/matches/:number/offers/:offer/decline", decline)
  router.write("POST /tournaments/:id/matches/:number/offers/:offer/withdraw", withdraw)
}

type Times = List<Period> where 1 <= it.size <= max_times_per_offer
data NewOffer is Json { times: Times }

fn make_offer(
  caller: SignedIn<Text>,
  request: Request,
  id: Str,
  number: Int,
  new: NewOffer,
) -> Response {
  as_captain(caller, request, id, number, 201, (talks, side, now) => {
    home = talks.tournament.zone_for(caller.id)
    talks.offer(side, inputs.spans_of(new.times, home, "times"), now)
  })
}

data Acceptance is Json { start: Text }

fn accept(
  caller: SignedIn<Text>,
  request: Request,
  id: Str,
  number: Int,
  offer: Int,
  chosen: Acceptance,
) -> Response {
  recorded: List<Str> = ["too_early", "too_late", "no_referee", "short_notice"]
  as_captain(caller, request, id, number, 200, recorded, (talks, side, now) => {
    start = inputs.minute(chosen.start, talks.tournament.zone_for(caller.id), "start")
    talks.accept(side, offer, start, now)
  })
}

fn decline(caller: SignedIn<Text>, request: Request, id: Str, number: Int, offer: Int) -> Response {
  as_captain(
    caller,
    request,
    id,
    number,
    200,
    (talks, side, now) => talks.decline(side, offer, now),
  )
}

fn withdraw(
  caller: SignedIn<Text>,
  request: Request,
  id: Str,
  number: Int,
  offer: Int,
) -> Response {
  as_captain(
    caller,
    request,
    id,
    number,
    200,
    (talks, side, now) => talks.withdraw(side, offer, now),
  )
}

// Takes a step for the caller's team in one change, and replies with the negotiation as it then is.
// A step that's refused saves nothing, unless its code is one of `recorded` and it edited an offer.
fn as_captain(
  caller: SignedIn<Text>,
  request: Request,
  id: Str,
  number: Int,
  status: u16,
  recorded: [Str] = [],
  step: Step,
) -> Response {
  database.write(request, caller, (state, tx) => {
    take_step(edit state, caller, id, number, status, spans.minute_of(tx.now), step).to_response()
  }) catch e {
    if not recorded.has(e.client_code()) { fail e }

    // The store discards a write that's refused, but keeps a plain change. Other requests may have
    // come in between, so the step is taken afresh, and this answer is the one that counts.
    answer = database.change(caller, (state, tx) => {
      take_step(edit state, caller, id, number, status, spans.minute_of(tx.now), step)
    })

    answer.to_response()
  }
}

type Step = pure fn(edit Negotiation, Side, Minute) fails error.Error

// A refusal is returned, and not raised, so that the caller chooses whether its edits are kept.
fn take_step(
  edit state: State,
  caller: SignedIn<Text>,
  id: Str,
  number: Int,
  status: u16,
  now: Minute,
  step: Step,
) -> http.Attempt<Response> {
  claim State.neighbors never called  // They're slow to find, and a captain moves no hold.

  var talks = access.negotiation_for(state, caller, id, number)
  side = access.side_of(talks, caller)
  offers_before = talks.offers
  step(edit talks, side, now) catch e {
    if talks.offers != offers_before { state.save_negotiation(id, talks) }
    return :refused(e)
  }

  state.save_negotiation(id, talks)
  home = talks.tournament.zone_for(caller.id)
  :passed(http.json_of(status, views.negotiation_view(talks, home, now)))
}
