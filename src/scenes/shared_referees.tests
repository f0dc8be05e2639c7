// Tournaments that share a referee, and the last times of their overdue matches.
import json
import tasks
import server/scenarios { Reply, TestClient, day, wait }
import /src/main { in_march }
import ./march { Window, local, local_period, march, period, wait_until, window }
import ./requests {
  accept, extend, is_refused, offer, put_away, put_rounds, report, reserve, rule_default_time,
}
import ./setup {
  Cup, Setup, Team, create, far_apart, four_teams, foxes_team, organizer, owls_team, path_of,
  sign_up, start_cup,
}

test "two tournaments that share a referee hold different slots" with scenarios {
  in_march(() => {
    (olga, _, _) = (organizer(), sign_up("ann"), sign_up("bo"))
    (first, second) = (create(olga, far_apart), create(olga, far_apart))
    expect first.text_at("matches.0.hold.start") == march("19T20:00")
    expect second.text_at("matches.2.hold.finish") == march("19T20:00")
  })
}

fn hold_starts(shown: Reply) -> List<Text> {
  List.filled_by(3, at => shown.text_at("matches.{at}.hold.start"))
}

test "holds stay when another tournament is deleted, until an extension plans them again"
    with scenarios {
  in_march(() => {
    Cup { olga, path: a, .. } = start_cup()
    b = path_of(create(olga))
    crowded_out = ["29T16:00", "29T17:30", "29T19:00"].map(when => march(when))
    expect hold_starts(olga.get(b)) == crowded_out
    expect olga.delete(a).status() == 204
    expect hold_starts(olga.get(b)) == crowded_out

    extended = extend(olga, b, march("30T00:00"))
    expect extended.status() == 200
    expect hold_starts(extended) == ["29T20:00", "29T21:30", "29T23:00"].map(when => march(when))
  })
}

test "when two tournaments want the same referee at once, one gets them" with scenarios {
  in_march(() => {
    Cup { olga, owls, foxes, path, .. } = start_cup(far_apart)
    other = path_of(create(olga, far_apart))
    firsts = ["{path}/matches/1", "{other}/matches/1"]
    for first in firsts {
      expect offer(owls, first, [local_period("05T09:00", "05T12:00")]).status() == 201
    }

    replies = simulate(
      only: [],
      () => tasks.map_index(2, i => accept(foxes, firsts[i], 1, local("04T20:0{i}"))),
    )
    expect replies.map(reply => reply.status()).sorted() == [200, 409]
    expect replies.any(reply => reply.contains("no_referee"))
  })
}

test "a late result doesn't move holds onto a referee's time in another tournament" with scenarios {
  in_march(() => {
    Cup { olga, owls, foxes, .. } = start_cup(far_apart)
    other = path_of(create(olga, far_apart))
    first = "{other}/matches/1"
    expect offer(owls, first, [local_period("05T09:00", "05T12:00")]).status() == 201
    expect accept(foxes, first, 1, local("04T20:00")).status() == 200

    // That's too late for the final's hold, and the first tournament has all the later slots.
    wait(19 * day)
    expect report(olga, first, "Foxes", local("19T17:10")).status() == 200
    expect olga.get(other).text_at("matches.1.hold.start") == march("19T17:30")
  })
}

// Another tournament with the same referee, and other captains.
const cup_b = Setup {
  teams: [Team { ..owls_team, captain: "ed" }, Team { ..foxes_team, captain: "flo" }],
}

const evening_window = window("winners 1", "10T17:00", "10T21:00")

// Rita referees this tournament, A, which has four teams. Match 2 is agreed for the 10th at 17:00,
// so once match 1 misses its hold at 19:00, it can start from 19:01 to 20:00.
fn soon_overdue() -> Cup {
  cup = start_cup(Setup { teams: four_teams, rounds: [evening_window] })
  for name in ["ed", "flo", "rob"] { _ = sign_up(name) }
  second = "{cup.path}/matches/2"
  expect offer(cup.captains[1], second, [period("10T17:00", "10T18:00")]).status() == 201
  expect accept(cup.captains[2], second, 1, march("10T17:00")).status() == 200
  expect cup.olga.get(cup.path).text_at("matches.0.hold.start") == march("10T19:00")
  cup
}

fn is_still_playable(rita: TestClient, a: Str) -> Bool {
  rita.get("{a}/matches/1").text_at("recommendation.ruling") == "default_time"
}

test "a reservation can't take the last time of another tournament's overdue match" with scenarios {
  in_march(() => {
    Cup { olga, rita, path: a, .. } = soon_overdue()
    b = path_of(create(olga, cup_b))
    wait_until("10T19:00")
    expect rita.get("{a}/matches/1").json_at("open_starts")
      == json.encode([Map.of_pairs([("first", march("10T19:01")), ("last", march("10T20:00"))])])

    before = [a, b].map(path => olga.get(path).body)
    expect is_refused(reserve(olga, "{b}/matches/2", march("10T21:30")), 409, "no_room")
    expect [a, b].map(path => olga.get(path).body) == before

    expect reserve(olga, "{b}/matches/2", march("10T21:31")).status() == 201
    expect rita.get("{a}/matches/1").text_at("recommendation.start") == march("10T19:01")
  })
}

test "a calendar, a new tournament or an absence can't take that time from another tournament"
    with scenarios {
  change = each("calendar", "tournament", "absence")
  in_march(() => {
    Cup { olga, rita, path: a, .. } = soon_overdue()
    evening: List<Window> = [window("winners 1", "10T19:00", "10T22:00")]
    b = path_of(create(olga, Setup {
      ..cup_b,
      rounds: if change == "absence" { evening } else { [] },
    }))

    wait_until("10T19:00")

    before = [a, b, "/tournaments"].map(path => olga.get(path).body)
    tight: List<Window> = [window("winners 1", "10T19:00", "10T21:00")]
    reply = match change {
      "calendar" => put_rounds(olga, b, tight)
      "tournament" => create(olga, Setup { ..cup_b, rounds: tight })
      else => put_away(rita, b, "rita", [period("10T21:00", "10T22:00")])
    }

    expect is_refused(reply, 409, "no_room") and is_still_playable(rita, a)
    expect [a, b, "/tournaments"].map(path => olga.get(path).body) == before
  })
}

test "a default time may take the last time of another tournament's overdue match" with scenarios {
  in_march(() => {
    Cup { olga, rita, path: a, .. } = soon_overdue()
    b = path_of(create(olga, cup_b))
    wait_until("10T19:00")
    expect rule_default_time(rita, "{b}/matches/1", local("10T20:00")).status() == 200
    expect rita.get("{a}/matches/1").text_at("recommendation.ruling") == "no_room"
  })
}

test "a new referee gets a hold at another tournament's last time only if that's a rescue"
    with scenarios {
  is_rescue = each(false, true)
  in_march(() => {
    // Rob's absence leaves B's match 1 held at 19:30, or at 18:30, which it will miss.
    Cup { olga, rita, path: a, .. } = soon_overdue()
    b = path_of(create(olga, Setup { ..cup_b, referees: ["rob"], rounds: [evening_window] }))
    from = if is_rescue { "10T19:30" } else { "10T20:30" }
    expect put_away(olga, b, "rob", [period(from, "10T21:00")]).status() == 200

    wait_until("10T19:00")
    expect put_away(olga, b, "rita", []).text_at("matches.0.hold.start")
      == march(if is_rescue { "10T20:00" } else { "10T19:30" })
    expect is_still_playable(rita, a) != is_rescue
  })
}

test "an unrelated absence doesn't give a time that two tournaments' overdue matches share to one"
    with scenarios {
  in_march(() => {
    // B's match 1 is held at 18:00, and is left 20:00, as A's is.
    Cup { olga, rita, path: a, .. } = soon_overdue()
    b = path_of(create(olga, Setup { ..cup_b, referees: ["rob"], rounds: [evening_window] }))
    for name in ["rita", "rob"] {
      expect put_away(olga, b, name, [period("10T19:00", "10T21:00")]).status() == 200
    }

    wait_until("10T19:00")
    tomorrow = period("11T00:00", "12T00:00")
    expect put_away(rita, b, "rita", [tomorrow]).text_at("matches.0.hold.start")
      == march("10T18:00")
    expect is_still_playable(rita, a) and is_still_playable(rita, b)

    // Taking an absence back is always taken, and so it may.
    expect put_away(rita, b, "rita", []).text_at("matches.0.hold.start") == march("10T20:00")
    expect not is_still_playable(rita, a)
  })
}

test "when a reservation races a cancellation, an overdue match keeps the time that's freed"
    with scenarios {
  in_march(() => {
    // B's match 1 has taken 20:00. Canceling it leaves a hold there, which is then moved later.
    Cup { olga, rita, path: a, .. } = soon_overdue()
    (b, c) = (path_of(create(olga, cup_b)), path_of(create(olga, cup_b)))
    wait_until("10T19:00")
    expect rule_default_time(rita, "{b}/matches/1", local("10T20:00")).status() == 200

    replies = simulate(only: [], () => tasks.map_index(2, i => {
      if i == 0 {
        olga.delete("{b}/matches/1/booking")
      } else {
        reserve(olga, "{c}/matches/2", march("10T21:30"))
      }
    }))

    expect replies[0].status() == 200 and is_refused(replies[1], 409, "no_room")
    expect is_still_playable(rita, a)
  })
}
