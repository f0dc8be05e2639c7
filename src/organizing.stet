// The routes by which organizers set up and run a tournament.
import json { Json }
import unicode
import server/http { Created, Request, Response, Staff }
import server/saved_state { Tx }
import server/verbs { Verbs }
import ./bracket
import ./inputs { Period, invalid }
import ./state { database }
import ./tournament { Match, Name, Team, Tournament, max_teams }
import ./views

pub fn add_routes(edit router: http.Router<Text>) { router.write("POST /tournaments", create) }

data NewTeam { name: Name, captain: Name, zone: Text? }
type NewTeams = List<NewTeam> where 2 <= it.size <= max_teams

data NewTournament is Json {
  name: Name,
  zone: Text = "UTC",
  start: Text,
  finish: Text,
  teams: NewTeams,
}

fn create(caller: Staff<Text>, request: Request, new: NewTournament) -> Response {
  database.write(request, caller, (state, tx) => {
    home = inputs.zone_named(new.zone, "zone")
    tournament = Tournament {
      name: new.name,
      zone: new.zone,
      period: Period { start: new.start, finish: new.finish }.span(home),
      teams: teams_from(tx, new.teams, new.zone),
      matches: bracket.draw(new.teams.size)
        .map(it => Match { round: it.round, sources: it.sources }),
    }

    id = tx.new_id()
    state.tournaments.insert(id, tournament)
    Created(views.tournament_view(id, tournament, home)).respond()
  })
}

fn teams_from(tx: Tx, entries: [NewTeam], default_zone: Str) -> List<Team> {
  var teams = List<Team>(), names = Set<Text>()
  for at, entry in entries {
    captain = inputs.person_named(tx, entry.captain, "teams[{at}].captain")
    if teams.any(team => team.captain == captain) {
      fail invalid("teams[{at}].captain", "a member can captain only one team")
    }

    if not names.add(unicode.name_key(entry.name)) {
      fail invalid("teams[{at}].name", "two teams have this name")
    }

    if entry.zone is some(name) { _ = inputs.zone_named(name, "teams[{at}].zone") }
    teams.push(Team { name: entry.name, captain, zone: entry.zone else default_zone })
  }

  teams
}
