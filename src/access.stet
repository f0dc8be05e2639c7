// Who may do what. Handlers don't test the caller themselves.
import error
import server/http { SignedIn }
import server/store
import ./negotiation { Negotiation }
import ./offers { Offer }
import ./state { State }
import ./tournament { Side, Tournament }

// The publisher's staff have this role, and run every tournament.
pub const organizer_role = 1

fn is_organizer(caller: SignedIn<Text>) -> Bool { caller.role >= organizer_role }

// Someone who has no part in a tournament gets 404, as if it didn't exist.
pub fn tournament_for(state: State, caller: SignedIn<Text>, id: Str) -> Tournament {
  found = error.found(state.tournaments.get(id))
  takes_part = found.has_captain(caller.id) or found.has_referee(caller.id)
  if not takes_part and not is_organizer(caller) { fail error.not_found() }
  found
}

// Returns a page of the ids and names of the tournaments that the caller may see.
pub fn tournament_names(
  state: State,
  caller: SignedIn<Text>,
  cursor: Str,
  limit: Int,
) -> store.Page<(Text, Text)> {
  if is_organizer(caller) {
    state.tournaments.all().page(cursor, limit, (id, found) => (id, found.name))
  } else {
    own = state.tournaments.all_with_key(it => it.person, caller.id)
    own.page(cursor, limit, (id, found) => (id, found.name))
  }
}

// A match's offers are for its two captains, the referees and the organizers.
spec fn may_see_offers(tournament: Tournament, caller: SignedIn<Text>, number: Int) -> Bool {
  1 <= number <= tournament.matches.size
    and (caller.role >= organizer_role
      or (any referee in tournament.referees { referee.person.id == caller.id })
      or any side in 0..2 { tournament.is_captain_of(number - 1, side, caller.id) })
}

pub fn negotiation_for(state: State, caller: SignedIn<Text>, id: Str, number: Int) -> Negotiation {
  // It's the stored match that was asked for, with all of its stored offers.
  claim if succeeds {
    state.tournaments.row(id) == result.tournament
      and result.at == number - 1 < result.tournament.matches.size
      and result.offers == state.offers_for(id, result.at, result.tournament.matches[result.at])
  }

  claim succeeds
    == (state.tournaments.row(id) is some(stored) and may_see_offers(stored, caller, number))

  found = tournament_for(state, caller, id)
  at = found.match_numbered(number)
  is_official = is_organizer(caller) or found.has_referee(caller.id)
  if not is_official and found.side_of(at, caller.id) is none { fail not_a_captain() }
  state.negotiation(id, found, at)
}

type Loaded = found(Negotiation) | refused(error.Error)

fn load(state: State, caller: SignedIn<Text>, id: Str, number: Int) -> Loaded {
  :found(negotiation_for(state, caller, id, number) catch e { return :refused(e) })
}

// A proof, which nothing calls. Changing the offers of a match that the caller may not see makes no
// difference to any match that they ask for, or to how they're refused.
pub fn keeps_offers_hidden(
  edit state: State,
  caller: SignedIn<Text>,
  asked_id: Str,
  asked_number: Int,
  hidden: (Text, Int, Int),
  other_offers: List<Offer>,
) -> ProofOnly<Bool> fails nothing {
  claim result

  spec is_allowed =
    state.tournaments.row(hidden.0) is some(stored) and may_see_offers(stored, caller, hidden.1 + 1)
  before = load(state, caller, asked_id, asked_number)
  state.offers.put(hidden, other_offers)
  after = load(state, caller, asked_id, asked_number)
  proof_only(is_allowed or identical(before, after))
}

pub fn side_of(talks: Negotiation, caller: SignedIn<Text>) -> Side {
  talks.tournament.side_of(talks.at, caller.id) else fail not_a_captain()
}

// Organizers appoint referees, who may then say when they're away.
pub fn permit_referee_change(tournament: Tournament, caller: SignedIn<Text>, referee_id: Str?) {
  is_own = referee_id == caller.id and tournament.has_referee(caller.id)
  if not is_own and not is_organizer(caller) { fail error.forbidden(code: "not_allowed") }
}

// Any of the tournament's referees may rule, since a match that has no time has no referee yet.
pub fn permit_ruling(tournament: Tournament, caller: SignedIn<Text>) {
  if not tournament.has_referee(caller.id) {
    fail error.forbidden("you aren't a referee of this tournament", code: "not_a_referee")
  }
}

// An organizer may stand in, so that an absent referee can't stall the bracket.
pub fn permit_result(tournament: Tournament, at: Size, caller: SignedIn<Text>) {
  claim if succeeds {
    every side in 0..2 { not tournament.is_captain_of(at, side, caller.id) }
  }

  if tournament.side_of(at, caller.id) is not none {
    fail error.forbidden("you can't report your own team's match", code: "own_match")
  }

  slot = tournament.matches[at].slot() else tournament.matches[at].outcome()?.played?.slot
  is_its_referee = slot is some(found) and tournament.duty(found).referee_id == caller.id
  if not is_its_referee and not is_organizer(caller) {
    fail error.forbidden("you aren't this match's referee", code: "not_the_referee")
  }
}

fn not_a_captain() -> error.Error {
  error.forbidden("you don't captain a team in this match", code: "not_a_captain")
}
