// The routes by which organizers set up and run a tournament.
import error
import json { Json }
import unicode
import server/http { Created, Request, Response, Staff }
import server/saved_state { Tx }
import server/verbs { Verbs }
import ./bracket
import ./state { database }
import ./tournament { Match, Name, Person, Team, Tournament, max_teams }
import ./views

pub fn add_routes(edit router: http.Router<Text>) { router.write("POST /tournaments", create) }

data NewTeam { name: Name, captain: Name }
type NewTeams = List<NewTeam> where 2 <= it.size <= max_teams
data NewTournament is Json { name: Name, teams: NewTeams }

fn create(caller: Staff<Text>, request: Request, new: NewTournament) -> Response {
  database.write(request, caller, (state, tx) => {
    id = tx.new_id()
    matches = bracket.draw(new.teams.size).map(it => Match { round: it.round, sources: it.sources })
    tournament = Tournament { name: new.name, teams: teams_from(tx, new.teams), matches }
    state.tournaments.insert(id, tournament)
    Created(views.tournament_view(id, tournament)).respond()
  })
}

fn teams_from(tx: Tx, entries: [NewTeam]) -> List<Team> {
  var teams = List<Team>(), names = Set<Text>()
  for at, entry in entries {
    captain = person_named(tx, entry.captain, "teams[{at}].captain")
    if teams.any(team => team.captain == captain) {
      fail invalid("teams[{at}].captain", "a member can captain only one team")
    }

    if not names.add(unicode.name_key(entry.name)) {
      fail invalid("teams[{at}].name", "two teams have this name")
    }

    teams.push(Team { name: entry.name, captain })
  }

  teams
}

fn person_named(tx: Tx, name: Str, field: Str) -> Person {
  member = tx.members.by_name(name) else fail invalid(field, "no member has this name")
  Person { id: member.id, name: member.name }
}

fn invalid(field: Str, reason: error.Sentence) -> error.Error {
  error.with_field(error.bad_request(reason), field)
}
