// How a scene gets its people and its tournaments. The types here are the tests' own, so that a
// change to the server's can't go unnoticed.
import json { Json }
import server/scenarios { Reply, TestClient, anonymous, as_user }
import ./march { Window, local, window }

fn enter(path: Str, name: Str) -> TestClient {
  as_user(name).with_login(anonymous().post(path, "name={name}&password={name}+password", :form))
}

pub fn sign_up(name: Str) -> TestClient { enter("/join", name) }

// Each call begins another of Olga's sessions.
pub fn organizer() -> TestClient { enter("/login", "olga") }

pub data Team { name: Text, captain: Text, zone: Text? = none }

pub data Terms {
  match_minutes: Int = 60,
  rest_minutes: Int = 30,
  agree_minutes: Int = 2880,
  offer_minutes: Int = 240,
  reply_minutes: Int = 720,
}

pub const owls_team = Team { name: "Owls", captain: "ann" }
pub const foxes_team = Team { name: "Foxes", captain: "bo" }
pub const owls_in_seoul = Team { ..owls_team, zone: "Asia/Seoul" }

pub const four_teams: List<Team> = [
  owls_in_seoul,
  foxes_team,
  Team { name: "Hares", captain: "cy" },
  Team { name: "Moles", captain: "di" },
]

// What an organizer sends to create a tournament. With these defaults, everything is in UTC, and
// match 1's deadline is on the 3rd at 00:00.
pub data Setup {
  name: Text = "Cup",
  zone: Text? = none,
  start: Text = "2035-03-01",
  finish: Text = "2035-03-30",
  terms: Terms = Terms {},
  referees: List<Text> = ["rita"],
  teams: List<Team> = [owls_team, foxes_team],
  rounds: List<Window>? = none,
}

pub Setup is Json

// Owls are in Seoul and Foxes in New York, and Olga referees as well as organizing.
pub const far_apart = Setup {
  start: local("02T00:00"),
  finish: local("20T00:00"),
  teams: [owls_in_seoul, Team { ..foxes_team, zone: "America/New_York" }],
  referees: ["olga"],
}

pub const first_window = window("winners 1", "10T00:00", "12T00:00")
pub const final_window = window("final", "17T00:00", "19T00:00")

// Match 1's deadline is on the 9th at 12:00, and the decider has no window. Owls are in Seoul.
pub const dated = Setup { teams: [owls_in_seoul, foxes_team], rounds: [final_window, first_window] }

pub fn create(client: TestClient, setup: Setup = Setup {}) -> Reply {
  client.post("/tournaments", json.encode(setup))
}

pub fn path_of(made: Reply) -> Text { "/tournaments/{made.text_at("id")}" }

// A tournament, and a client for each of its people.
pub data Cup {
  olga: TestClient,
  captains: List<TestClient>,
  referees: List<TestClient>,
  path: Text,
  // The rest are short for the first two captains, the first referee, and matches 1 and 2.
  owls: TestClient,
  foxes: TestClient,
  rita: TestClient,
  first: Text,
  final: Text,
}

// Signs up the tournament's captains and referees, and has Olga create it.
pub fn start_cup(setup: Setup = Setup {}) -> Cup {
  olga = organizer()
  captains = setup.teams.map(team => client_for(team.captain, olga))
  referees = setup.referees.map(name => client_for(name, olga))
  path = path_of(create(olga, setup))
  Cup {
    olga,
    captains,
    referees,
    path,
    owls: captains[0],
    foxes: captains[1],
    rita: referees[0],
    first: "{path}/matches/1",
    final: "{path}/matches/2",
  }
}

fn client_for(name: Str, olga: TestClient) -> TestClient {
  if name == "olga" { olga } else { sign_up(name) }
}
