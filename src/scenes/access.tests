// Who may see and do what, with generated requests on every route.
import time
import server/access_test { Customer }
import server/request_search
import server/scenarios { anonymous, as_user, day, wait }
import server/two_worlds
import /src/main { with_server }
import ./march { Period, Window }
import ./requests {
  accept, change_password, decline, extend, offer, put_away, put_rounds, report, reserve,
  rule_forfeit, withdraw,
}
import ./setup {
  Cup, Setup, Team, Terms, create, far_apart, organizer, path_of, sign_up, start_cup,
}

// Four teams whose matches take a minute. The names of all of its people begin with `name`. It's
// for `with_server`'s own date, since a search can't replay its requests once the clock is moved.
fn brisk(name: Str) -> Setup {
  Setup {
    name: "{name} cup",
    start: "2027-03-01T09:00",
    finish: "2027-03-20T00:00",
    terms: Terms {
      match_minutes: 1,
      rest_minutes: 1,
      agree_minutes: 2,
      offer_minutes: 60,
      reply_minutes: 1,
    },
    teams: List.filled_by(4, seed => Team { name: "{name} {seed}", captain: "{name}{seed}" }),
    referees: ["{name}ref"],
  }
}

const an_hour = Period { start: "2027-03-01T10:00", finish: "2027-03-01T11:00" }

test "a match's offers are hidden from other captains, and its result is its referee's"
    with scenarios {
  with_server(() => {
    Cup { olga, captains, referees, path, first, .. } = start_cup(brisk("cup"))
    (referee, rita) = (referees[0], sign_up("rita"))
    expect offer(captains[0], first, [an_hour]).status() == 201
    expect captains[1].get(first).status() == 403 and referee.get(first).status() == 200
    for outsider in [captains[1], referee, olga] {
      expect offer(outsider, first, [an_hour]).status() == 403
      expect accept(outsider, first, 1, "2027-03-01T10:00").status() == 403
      expect decline(outsider, first, 1).status() == 403
      expect withdraw(outsider, first, 1).status() == 403
    }

    expect accept(captains[3], first, 1, "2027-03-01T10:00").status() == 200
    expect put_away(olga, path, "rita", []).status() == 200
    wait(day)
    expect rule_forfeit(olga, "{path}/matches/2", "cup 1").status() == 403
    expect report(rita, first, "cup 0", "2027-03-01T10:01").status() == 403
    expect report(referee, first, "cup 0", "2027-03-01T10:01").status() == 200
  })
}

// A customer is one tournament's people. This sends each route a request that works, for the next
// two tests to vary.
fn set_up_customer(name: Str) -> Customer {
  Cup { olga, captains, referees, path, first, .. } = start_cup(brisk(name))
  referee = referees[0]
  var spare = Setup {
    ..far_apart,
    zone: "UTC",
    start: "2027-03-02T00:00",
    finish: "2027-03-20T00:00",
    referees: ["{name}2", "{name}3"],
    rounds: [Window { round: "final", start: "2027-03-10", finish: "2027-03-12" }],
  }

  for seed in 0..2 { spare.teams[seed].captain = "{name}{seed}" }
  expect olga.delete(path_of(create(olga, spare))).status() == 204

  expect put_away(referee, path, "{name}ref", []).status() == 200
  expect extend(olga, path, "2027-03-21T00:00").status() == 200
  final_dates = Window { round: "final", start: "2027-03-10", finish: "2027-03-19" }
  expect put_rounds(olga, path, [final_dates]).status() == 200
  for number in [6, 7] {
    expect reserve(olga, "{path}/matches/{number}", "2027-03-1{number}T12:00", name).status() == 201
  }

  expect olga.delete("{path}/matches/7/booking").status() == 200

  start = referee.get(first).text_at("earliest_start")
  for _ in 0..3 {
    expect offer(captains[0], first, [Period { start, finish: "2027-03-02T00:00" }]).status() == 201
  }

  expect decline(captains[3], first, 1).status() == 200
  expect withdraw(captains[0], first, 3).status() == 200
  expect accept(captains[3], first, 2, start).status() == 200

  // The twin's first match is played but not reported, so the same result is still good for it.
  twin = "{path_of(create(olga, Setup { ..brisk(name), name: "{name} twin" }))}/matches/1"
  next = (time.parse(start) else panic("it's a time")) + 1m
  expect offer(captains[0], twin, [Period { start: time.format(next), finish: "2027-03-02T00:00" }])
      .status()
    == 201
  expect accept(captains[3], twin, 1, time.format(next)).status() == 200
  wait(3m)
  finish = time.format(next + 1m)
  expect report(referee, first, "{name} 0", finish).status() == 200
  expect rule_forfeit(referee, "{path}/matches/2", "{name} 2").status() == 200
  expect offer(captains[0], "{path}/matches/3", [
    Period { start: "2027-03-05T00:00", finish: "2027-03-06T00:00" },
  ]).status() == 201

  // This captain then goes on with the session that their new password began.
  renewed = as_user("{name}1")
    .with_login(change_password(captains[1], "{name}1 password", "{name}1 password"))

  Customer {
    people: [referee, captains[0], renewed] + captains[2..],
    staff: [olga],
    staff_only: [
      "POST /tournaments",
      "PATCH DELETE /tournaments/:id",
      "/tournaments/:id/rounds",
      "/tournaments/:id/matches/:number/broadcast",
      "/tournaments/:id/matches/:number/booking",
    ],
  }
}

test "each route keeps tournaments apart" with scenarios {
  set_time_limit(5m)
  access_test.run(with_server, set_up_customer)
}

// This sends thousands of generated requests, and fails if one breaks a rule in src/rules, causes
// a panic or gets a 500.
test "no sequence of requests breaks a rule" (seed: request_search.Seed) with scenarios {
  set_time_limit(5m)
  request_search.run(with_server, seed, set_up_customer)
}

test "another match's captain can't tell that an offer was made" with scenarios {
  set_time_limit(5m)
  two_worlds.run(with_server, worlds => {
    Cup { captains, path, .. } = start_cup(brisk("cup"))
    outsiders = [captains[1], sign_up("sam"), anonymous()]
    _ = worlds.secretly(
      owner: captains[0],
      outsiders: outsiders,
      () => offer(captains[0], "{path}/matches/1", [an_hour]),
    )
    for outsider in outsiders {
      _ = change_password(outsider, "a wrong guess", "a better secret")
    }

    worlds.also_get(["{path}/matches/1", "{path}/matches/2"])
  })
}

test "a stranger can't tell that a tournament exists" with scenarios {
  set_time_limit(5m)
  two_worlds.run(with_server, worlds => {
    (olga, _, _, sam) = (organizer(), sign_up("ann"), sign_up("bo"), sign_up("sam"))
    outsiders = [sam, anonymous()]
    setup = Setup { ..far_apart, start: "2027-03-02T00:00", finish: "2027-03-20T00:00" }
    made = worlds.secretly(owner: olga, outsiders: outsiders, () => create(olga, setup))
    first = "{path_of(made)}/matches/1"
    for outsider in outsiders {
      _ = put_rounds(outsider, path_of(made), [])
      _ = change_password(outsider, "a wrong guess", "a better secret")
      _ = withdraw(outsider, first, 1)
      _ = outsider.delete("{first}/booking")
      _ = reserve(outsider, first, "2027-03-10T18:00")
      _ = rule_forfeit(outsider, first, "Foxes")
      _ = report(outsider, first, "Foxes", "2027-03-01T09:00")
    }

    worlds.also_get(["/tournaments?limit=1"])
  })
}
