// The routes by which organizers set up and run a tournament.
import error
import json { Json }
import unicode
import server/http { Created, Request, Response, SignedIn, Staff }
import server/saved_state { Tx }
import server/verbs { Verbs }
import ./access
import ./broadcasts
import ./changes
import ./draw
import ./inputs { Period, RoundPeriod, invalid }
import ./spans
import ./state { database }
import ./tournament {
  Channel, Name, Person, Referee, Team, Terms, Tournament, max_absences, max_referees, max_teams,
}
import ./views

pub fn add_routes(edit router: http.Router<Text>) {
  router.write("POST /tournaments", create)
  router.write("PATCH /tournaments/:id", extend)
  router.write("DELETE /tournaments/:id", delete)
  router.write("PUT /tournaments/:id/rounds", set_rounds)
  router.write("PUT /tournaments/:id/referees/:name", set_referee)
  router.write("POST /tournaments/:id/matches/:number/broadcast", reserve)
  router.write("DELETE /tournaments/:id/matches/:number/booking", cancel_booking)
}

data NewTeam { name: Name, captain: Name, zone: Text? }
type NewTeams = List<NewTeam> where 2 <= it.size <= max_teams
type NewReferees = List<Name> where 1 <= it.size <= max_referees

data NewTournament is Json {
  name: Name,
  zone: Text = "UTC",
  start: Text,
  finish: Text,
  terms: Terms,
  teams: NewTeams,
  referees: NewReferees,
  rounds: List<RoundPeriod> = [],
}

fn create(caller: Staff<Text>, request: Request, new: NewTournament) -> Response {
  database.write(request, caller, (state, tx) => {
    now = spans.minute_of(tx.now)
    home = inputs.zone_named(new.zone, "zone")
    var tournament = Tournament {
      name: new.name,
      zone: new.zone,
      period: Period { start: new.start, finish: new.finish }.span(home),
      terms: new.terms,
      teams: teams_from(tx, new.teams, new.zone),
      referees: [],
    }

    for at, name in new.referees {
      person = referee_named(tournament, tx, name, "referees[{at}]")
      if tournament.has_referee(person.id) { fail invalid("referees[{at}]", "is listed twice") }
      tournament.referees.push(Referee { person })
    }

    tournament.rounds = inputs.calendar(tournament, new.rounds, home)
    id = tx.new_id()
    draw.draw_up(edit tournament, state.others(id, tournament.referees, now), now)
    state.tournaments.insert(id, tournament)
    Created(views.tournament_view(id, tournament, home, now)).respond()
  })
}

fn teams_from(tx: Tx, entries: [NewTeam], default_zone: Str) -> List<Team> {
  var teams = List<Team>(), names = Set<Text>()
  for at, entry in entries {
    captain = inputs.person_named(tx, entry.captain, "teams[{at}].captain")
    if teams.any(team => team.captain == captain) {
      fail invalid("teams[{at}].captain", "a member can captain only one team")
    }

    if not names.add(unicode.name_key(entry.name)) {
      fail invalid("teams[{at}].name", "two teams have this name")
    }

    if entry.zone is some(name) { _ = inputs.zone_named(name, "teams[{at}].zone") }
    teams.push(Team { name: entry.name, captain, zone: entry.zone else default_zone })
  }

  teams
}

fn referee_named(tournament: Tournament, tx: Tx, name: Str, field: Str) -> Person {
  person = inputs.person_named(tx, name, field)
  if tournament.has_captain(person.id) { fail invalid(field, "a captain can't referee") }
  person
}

data Extension is Json { finish: Text }

fn extend(caller: Staff<Text>, request: Request, id: Str, sent: Extension) -> Response {
  database.write(request, caller, (state, tx) => {
    now = spans.minute_of(tx.now)
    var tournament = error.found(state.tournaments.get(id))
    home = tournament.zone_for(caller.id)
    finish = inputs.minute(sent.finish, home, "finish")
    changes.extend(edit tournament, finish, state.others(id, tournament.referees, now), now)
    state.tournaments.put(id, tournament)
    http.json_of(200, views.tournament_view(id, tournament, home, now))
  })
}

data NewRounds is Json { rounds: List<RoundPeriod> }

fn set_rounds(caller: Staff<Text>, request: Request, id: Str, sent: NewRounds) -> Response {
  database.write(request, caller, (state, tx) => {
    now = spans.minute_of(tx.now)
    var tournament = error.found(state.tournaments.get(id))
    home = tournament.zone_for(caller.id)
    rounds = inputs.calendar(tournament, sent.rounds, home)
    changes.set_rounds(edit tournament, rounds, state.others(id, tournament.referees, now), now)
    state.tournaments.put(id, tournament)
    http.json_of(200, views.tournament_view(id, tournament, home, now))
  })
}

fn delete(caller: Staff<Text>, request: Request, id: Str) -> Response {
  database.write(request, caller, (state, _) => {
    if not state.tournaments.has(id) { fail error.not_found() }
    state.remove_tournament(id)
    http.empty(204)
  })
}

type Absences = List<Period> where it.size <= max_absences
data RefereeTimes is Json { away: Absences }

fn set_referee(
  caller: SignedIn<Text>,
  request: Request,
  id: Str,
  name: Str,
  sent: RefereeTimes,
) -> Response {
  database.write(request, caller, (state, tx) => {
    now = spans.minute_of(tx.now)
    var tournament = access.tournament_for(state, caller, id)
    access.permit_referee_change(tournament, caller, tx.members.by_name(name)?.id)
    person = referee_named(tournament, tx, name, "name")
    if tournament.referees.size == max_referees and not tournament.has_referee(person.id) {
      fail error.conflict(
        "a tournament may have {max_referees} referees",
        code: "too_many_referees",
      )
    }

    home = tournament.zone_for(caller.id)
    referee = Referee { person, away: spans.merged(inputs.spans_of(sent.away, home, "away")) }
    others = state.others(id, tournament.referees + [referee], now)
    changes.set_referee(edit tournament, referee, others, now)
    state.tournaments.put(id, tournament)
    http.json_of(200, views.tournament_view(id, tournament, home, now))
  })
}

data Reservation is Json { start: Text, channel: Channel }

fn reserve(
  caller: Staff<Text>,
  request: Request,
  id: Str,
  number: Int,
  sent: Reservation,
) -> Response {
  database.write(request, caller, (state, tx) => {
    now = spans.minute_of(tx.now)
    var tournament = error.found(state.tournaments.get(id))
    at = tournament.match_numbered(number)
    home = tournament.zone_for(caller.id)
    broadcasts.reserve(
      edit tournament,
      at,
      inputs.minute(sent.start, home, "start"),
      sent.channel,
      state.airtime_elsewhere(id, sent.channel),
      state.others(id, tournament.referees, now),
      now,
    )
    state.tournaments.put(id, tournament)
    Created(views.match_view(tournament, at, home, now)).respond()
  })
}

fn cancel_booking(caller: Staff<Text>, request: Request, id: Str, number: Int) -> Response {
  database.write(request, caller, (state, tx) => {
    now = spans.minute_of(tx.now)
    var tournament = error.found(state.tournaments.get(id))
    at = tournament.match_numbered(number)
    changes.cancel_booking(edit tournament, at, state.others(id, tournament.referees, now), now)
    state.tournaments.put(id, tournament)
    http.json_of(200, views.match_view(tournament, at, tournament.zone_for(caller.id), now))
  })
}
