// The requests that scenes send, and how they read the replies. `path` is a tournament's, and
// `match_path` is one of its matches'.
import json
import server/scenarios { Reply, TestClient, anonymous }
import ./march { Period, Window, march }

fn body(name: Str, value: Str) -> Text { json.object().put(name, value).finish() }

pub fn join_as(name: Str, password: Str = "a long password") -> Reply {
  anonymous().post("/join", json.object().put("name", name).put("password", password).finish())
}

pub fn log_in(name: Str, password: Str) -> Reply {
  anonymous().post("/login", json.object().put("name", name).put("password", password).finish())
}

pub fn change_password(member: TestClient, from: Str, to: Str) -> Reply {
  member.post("/password", json.object().put("old_password", from).put("new_password", to).finish())
}

pub fn offer(captain: TestClient, match_path: Str, times: List<Period>) -> Reply {
  captain.post("{match_path}/offers", json.object().put("times", times).finish())
}

pub fn accept(captain: TestClient, match_path: Str, number: Int, start: Str) -> Reply {
  captain.post("{match_path}/offers/{number}/accept", body("start", start))
}

pub fn decline(captain: TestClient, match_path: Str, number: Int) -> Reply {
  captain.post("{match_path}/offers/{number}/decline", "")
}

pub fn withdraw(captain: TestClient, match_path: Str, number: Int) -> Reply {
  captain.post("{match_path}/offers/{number}/withdraw", "")
}

pub fn rule_forfeit(referee: TestClient, match_path: Str, team: Str) -> Reply {
  referee.post("{match_path}/ruling", body("forfeit", team))
}

pub fn rule_default_time(referee: TestClient, match_path: Str, start: Str) -> Reply {
  referee.post("{match_path}/ruling", body("default_time", start))
}

pub fn report(referee: TestClient, match_path: Str, winner: Str, finish: Str) -> Reply {
  result = json.object().put("winner", winner).put("finish", finish).finish()
  referee.post("{match_path}/result", result)
}

pub fn reserve(client: TestClient, match_path: Str, start: Str, channel: Str = "main") -> Reply {
  reservation = json.object().put("start", start).put("channel", channel).finish()
  client.post("{match_path}/broadcast", reservation)
}

pub fn extend(client: TestClient, path: Str, finish: Str) -> Reply {
  client.patch(path, body("finish", finish))
}

pub fn put_rounds(client: TestClient, path: Str, windows: List<Window>) -> Reply {
  client.put("{path}/rounds", json.object().put("rounds", windows).finish())
}

pub fn put_away(client: TestClient, path: Str, name: Str, times: List<Period>) -> Reply {
  client.put("{path}/referees/{name.percent_encode()}", json.object().put("away", times).finish())
}

pub fn is_refused(reply: Reply, status: Int, code: Str) -> Bool {
  reply.status() == status and reply.text_at("error") == code
}

// Whether a match is shown with this default time in March.
pub fn recommends(shown: Reply, start: Str, basis: Str) -> Bool {
  shown.text_at("recommendation.ruling") == "default_time"
    and shown.text_at("recommendation.start") == march(start)
    and shown.text_at("recommendation.basis") == basis
}

pub fn recommends_forfeit(shown: Reply, team: Str) -> Bool {
  shown.json_at("recommendation")
    == json.object().put("ruling", "forfeit").put("team", team).finish()
}
