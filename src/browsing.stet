// The routes that show tournaments to those who take part in them.
import json { Json }
import server/http { Request, SignedIn }
import server/verbs { Verbs }
import ./access
import ./spans
import ./state { database }
import ./views { NegotiationView, TournamentView }

pub fn add_routes(edit router: http.Router<Text>) {
  router.read("GET /tournaments", list)
  router.read("GET /tournaments/:id", show)
  router.read("GET /tournaments/:id/matches/:number", show_match)
}

type PageSize = Int where 1 <= it <= 200
data Wanted is http.Query { from: Text = "", limit: PageSize = 50 }
data Listed { id: Text, name: Text }
data Listing is Json { tournaments: List<Listed>, next: Text? }

fn list(caller: SignedIn<Text>, request: Request, wanted: Wanted) -> Listing {
  database.read(request, state => {
    page = access.tournament_names(state, caller, wanted.from, wanted.limit)
    Listing { tournaments: page.items.map(((id, name)) => Listed { id, name }), next: page.next }
  })
}

fn show(caller: SignedIn<Text>, request: Request, id: Str) -> TournamentView {
  now = spans.minute_of(Clock.now())
  database.read(request, state => {
    tournament = access.tournament_for(state, caller, id)
    views.tournament_view(id, tournament, tournament.zone_for(caller.id), now)
  })
}

fn show_match(caller: SignedIn<Text>, request: Request, id: Str, number: Int) -> NegotiationView {
  now = spans.minute_of(Clock.now())
  database.read(request, state => {
    talks = access.negotiation_for(state, caller, id, number)
    views.negotiation_view(talks, talks.tournament.zone_for(caller.id), now)
  })
}
