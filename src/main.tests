// How a scene runs the real server, on a simulated network, disk and clock. The scenes are in
// scenes/, by subject.
import json
import random
import tasks
import server/scenarios { Reply, TestClient, day, kill, start, wait }
import ./scenes/march {
  Period, Window, local, local_period, march, period, time_until, wait_until, window,
}
import ./scenes/requests {
  accept, extend, is_refused, offer, put_away, put_rounds, recommends, recommends_forfeit, report,
  reserve, rule_default_time, rule_forfeit,
}
import ./scenes/setup {
  Cup, Setup, Team, create, dated, far_apart, final_window, first_window, four_teams, foxes_team,
  organizer, owls_in_seoul, owls_team, path_of, sign_up, start_cup,
}
import ./season { Season }

// The scene begins on 2027-03-01, just after 09:00 UTC.
pub fn with_server(scene: fn()) {
  settings: List<Str> = ["ORGANIZER_NAME=olga", "ORGANIZER_PASSWORD=olga password"]
  scenarios.run(main, settings: settings, scene)
}

// The scene begins on 2035-03-01 at 00:00 UTC.
pub fn in_march(scene: fn()) {
  with_server(() => {
    scenarios.move_clock(time_until("01T00:00"))
    scene()
  })
}

test "two tournaments that share a referee hold different slots" with scenarios {
  in_march(() => {
    (olga, _, _) = (organizer(), sign_up("ann"), sign_up("bo"))
    (first, second) = (create(olga, far_apart), create(olga, far_apart))
    expect first.text_at("matches.0.hold.start") == march("19T20:00")
    expect second.text_at("matches.2.hold.finish") == march("19T20:00")
  })
}

test "when two tournaments want the same referee at once, one gets them" with scenarios {
  in_march(() => {
    Cup { olga, owls, foxes, path, .. } = start_cup(far_apart)
    other = path_of(create(olga, far_apart))
    firsts = ["{path}/matches/1", "{other}/matches/1"]
    for first in firsts {
      expect offer(owls, first, [local_period("05T09:00", "05T12:00")]).status() == 201
    }

    replies = simulate(
      only: [],
      () => tasks.map_index(2, i => accept(foxes, firsts[i], 1, local("04T20:0{i}"))),
    )
    expect replies.map(reply => reply.status()).sorted() == [200, 409]
    expect replies.any(reply => reply.contains("no_referee"))
  })
}

test "two wins take a two-team tournament" with scenarios {
  in_march(() => {
    Cup { olga, owls, foxes, path, .. } = start_cup(far_apart)
    for (number, date) in [(1, "03"), (2, "06")] {
      game = "{path}/matches/{number}"
      expect offer(owls, game, [local_period("{date}T09:00", "{date}T12:00")]).status() == 201
      expect accept(foxes, game, 1, "2035-03-{date}T01:00:00Z").status() == 200
      expect report(olga, game, "Foxes", local("{date}T02:00")).text_at("error") == "bad_finish"

      wait(3 * day)
      expect report(foxes, game, "Foxes", local("{date}T02:00")).status() == 403
      expect report(olga, game, "Bears", local("{date}T02:00")).status() == 400
      expect report(olga, game, "Foxes", local("{date}T02:00")).text_at("status") == "played"
    }

    shown = owls.get(path)
    expect shown.text_at("champion") == "Foxes" and shown.json_at("teams.0.eliminated") == "true"
    expect shown.text_at("matches.2.status") == "not_needed"
  })
}

test "a late result doesn't move holds onto a referee's time in another tournament" with scenarios {
  in_march(() => {
    Cup { olga, owls, foxes, .. } = start_cup(far_apart)
    other = path_of(create(olga, far_apart))
    first = "{other}/matches/1"
    expect offer(owls, first, [local_period("05T09:00", "05T12:00")]).status() == 201
    expect accept(foxes, first, 1, local("04T20:00")).status() == 200

    // That's too late for the final's hold, and the first tournament has all the later slots.
    wait(19 * day)
    expect report(olga, first, "Foxes", local("19T17:10")).status() == 200
    expect olga.get(other).text_at("matches.1.hold.start") == march("19T17:30")
  })
}

test "a final is reserved before its teams are known, and limits the match before it"
    with scenarios {
  in_march(() => {
    Cup { olga, owls, foxes, first, final, .. } = start_cup(far_apart)
    expect offer(owls, first, [local_period("11T09:00", "11T12:00")]).status() == 201
    expect reserve(owls, final, local("10T18:00")).status() == 403
    expect reserve(olga, final, local("10T18:00"), "Main").status() == 400
    expect reserve(olga, final, local("10T18:00")).text_at("status") == "reserved"

    expect olga.get(first).text_at("latest_finish") == march("10T17:30")
    expect accept(foxes, first, 1, "2035-03-11T01:00:00Z").text_at("error") == "too_late"

    other = path_of(create(olga, far_apart))
    expect reserve(olga, "{other}/matches/2", local("10T18:30")).text_at("error") == "channel_taken"
  })
}

test "when the deadline passes, the referee is shown a recommendation" with scenarios {
  in_march(() => {
    Cup { olga, owls, path, first, .. } = start_cup(far_apart)
    expect offer(owls, first, [local_period("05T09:00", "05T13:00")]).status() == 201
    expect not olga.get(first).contains("recommendation")

    wait(2 * day)
    expect olga.get(path).text_at("matches.0.status") == "awaiting_ruling"
    expect recommends_forfeit(olga.get(first), "Foxes")
  })
}

test "a referee rules a forfeit, and then a default time" with scenarios {
  in_march(() => {
    Cup { olga, owls, foxes, first, final, .. } = start_cup(far_apart)
    expect offer(owls, first, [local_period("05T09:00", "05T13:00")]).status() == 201
    wait(2 * day)
    expect rule_forfeit(owls, first, "Foxes").status() == 403
    expect olga.post("{first}/ruling", "\{}").status() == 400
    expect rule_forfeit(olga, first, "Owls").text_at("error") == "met_requirements"
    expect rule_forfeit(olga, first, "Foxes").text_at("status") == "forfeited"

    expect offer(owls, final, [local_period("08T09:00", "08T13:00")]).status() == 201
    expect offer(foxes, final, [local_period("07T21:00", "08T02:00")]).status() == 201
    wait(2 * day)
    start = olga.get(final).text_at("recommendation.start")
    expect start == march("08T02:00")
    expect rule_default_time(olga, final, start).status() == 200
    expect owls.get(final).text_at("match.booking.start") == "2035-03-08T11:00:00+09:00"
  })
}

test "a deadline that was cut short shows it, and no team forfeits on it" with scenarios {
  in_march(() => {
    Cup { rita, path, first, .. } = start_cup()
    before = rita.get(first)
    wait_until("01T01:00")
    mistyped = local_period("01T06:00", "30T00:00")
    expect put_away(rita, path, "rita", [mistyped]).status() == 200
    wait_until("01T01:05")
    expect put_away(rita, path, "rita", []).status() == 200
    expect is_refused(rule_forfeit(rita, first, "Foxes"), 409, "rushed")

    shown = rita.get(first)
    expect before.json_at("match.rushed") == "false" and shown.json_at("match.rushed") == "true"
    expect before.text_at("match.deadline") == march("03T00:00")
    expect shown.text_at("match.deadline") == march("01T01:01")
    expect shown.text_at("recommendation.start") == march("01T13:05")
    expect rita.get(path).json_at("matches.0.rushed") == "true"
    expect not rita.get(path).json_at("matches.1").contains("rushed")

    ruled = rule_default_time(rita, first, local("01T01:06"))
    expect ruled.text_at("status") == "default_time" and not ruled.contains("rushed")
  })
}

// The final is reserved for the 8th at 18:00, and nobody books the match before it.
fn final_at_risk() -> Cup {
  cup = start_cup()
  wait_until("01T02:00")
  expect reserve(cup.olga, cup.final, march("08T18:00")).status() == 201
  wait_until("08T16:29")
  reserved = cup.olga.get(cup.final).json_at("match")
  expect reserved.contains(`"status":"reserved"`)

  wait_until("08T16:30")
  at_risk = reserved.replace(`"status":"reserved"`, `"status":"at_risk"`)
  expect cup.olga.get(cup.final).json_at("match") == at_risk
  expect cup.owls.get(cup.path).json_at("matches.1") == at_risk
  cup
}

test "a broadcast is at risk once its feeder can't finish, until a forfeit saves it"
    with scenarios {
  in_march(() => {
    Cup { rita, first, final, .. } = final_at_risk()
    wait_until("08T17:00")
    expect rule_forfeit(rita, first, "Foxes").status() == 200
    expect rita.get(final).text_at("match.status") == "reserved"
    wait_until("08T18:30")
    expect rita.get(final).text_at("match.status") == "reserved"
  })
}

test "a broadcast that's at risk keeps its channel until an organizer cancels it" with scenarios {
  in_march(() => {
    Cup { olga, final, .. } = final_at_risk()
    other = path_of(create(olga, Setup { referees: ["olga"] }))
    expect is_refused(reserve(olga, "{other}/matches/2", march("08T18:30")), 409, "channel_taken")
    expect olga.delete("{final}/booking").text_at("status") == "awaiting_teams"
    expect reserve(olga, "{other}/matches/2", march("08T18:30")).text_at("status") == "reserved"
  })
}

test "a later broadcast counts an earlier one as booked, but not what that's waiting for"
    with scenarios {
  in_march(() => {
    Cup { olga, path, .. } = final_at_risk()
    decider = "{path}/matches/3"
    expect reserve(olga, decider, march("08T19:30")).text_at("status") == "reserved"
    wait_until("08T17:59")
    expect olga.get(decider).text_at("match.status") == "reserved"

    // Match 1 would now finish at 19:01.
    wait_until("08T18:00")
    expect olga.get(decider).text_at("match.status") == "at_risk"
  })
}

test "an organizer can't report their own team's match, but its referee can" with scenarios {
  in_march(() => {
    Cup { olga, foxes, rita, first, .. } =
      start_cup(Setup { teams: [Team { ..owls_team, captain: "olga" }, foxes_team] })
    expect offer(olga, first, [period("02T18:00", "02T22:00")]).status() == 201
    expect accept(foxes, first, 1, march("02T18:00")).status() == 200
    wait_until("02T19:00")
    for captain in [olga, foxes] {
      for winner in ["Owls", "Foxes"] {
        expect is_refused(report(captain, first, winner, march("02T19:00")), 403, "own_match")
      }
    }

    expect report(rita, first, "Owls", march("02T19:00")).text_at("winner") == "Owls"
  })
}

test "an organizer who captains a team can still report another match" with scenarios {
  in_march(() => {
    // Olga's team has a bye.
    teams = [Team { name: "Hares", captain: "olga" }] + far_apart.teams
    Cup { olga, captains, first, .. } = start_cup(Setup { ..far_apart, teams, referees: ["rita"] })
    (ann, bo) = (captains[1], captains[2])
    expect offer(ann, first, [local_period("03T09:00", "03T12:00")]).status() == 201
    expect accept(bo, first, 1, "2035-03-03T01:00:00Z").status() == 200
    wait_until("03T09:00")
    expect report(olga, first, "Owls", local("03T02:00")).text_at("winner") == "Owls"
  })
}

// Gives match 1 these dates, and leaves the final its own.
fn move_first(olga: TestClient, path: Str, start: Str, finish: Str) -> Reply {
  put_rounds(olga, path, [window("winners 1", start, finish), final_window])
}

test "each round is held at the end of its window, and that outlasts a restart" with scenarios {
  in_march(() => {
    Cup { owls, rita, path, first, .. } = start_cup(dated)
    for _ in 0..2 {
      shown = rita.get(path)
      expect shown.json_at("rounds") == json.encode([first_window, final_window])
      for at, date in ["11", "18", "29"] {
        expect shown.text_at("matches.{at}.hold.start") == march("{date}T23:00")
      }

      expect shown.text_at("matches.0.deadline") == march("09T12:00")
      expect shown.json_at("matches.0.rushed") == "false"
      expect rita.get(first).text_at("earliest_start") == march("10T00:00")
      expect rita.get(first).text_at("latest_finish") == march("12T00:00")
      expect rita.get("{path}/matches/3").text_at("earliest_start") == march("17T01:30")
      expect owls.get(path).text_at("rounds.0.start") == "2035-03-10T09:00:00+09:00"

      kill()
      start([])
    }
  })
}

test "a tournament without windows shows an empty calendar" with scenarios {
  in_march(() => {
    Cup { owls, path, .. } = start_cup(far_apart)
    expect owls.get(path).json_at("rounds") == "[]"
  })
}

test "a match is agreed inside its window, may overrun it, and the next waits for its own"
    with scenarios {
  (reported, deadline) = each(("12T00:30", "16T12:00"), ("15T00:00", "17T00:00"))
  in_march(() => {
    Cup { owls, foxes, rita, first, final, .. } = start_cup(dated)
    wait_until("01T01:00")
    expect is_refused(offer(owls, first, [period("09T22:00", "10T02:00")]), 409, "too_early")
    expect is_refused(offer(owls, first, [period("11T21:00", "12T01:00")]), 409, "too_late")
    expect offer(owls, first, [period("11T20:00", "12T00:00")]).status() == 201
    wait_until("01T02:00")
    expect accept(foxes, first, 1, march("11T23:00")).status() == 200

    wait_until(reported)
    expect report(rita, first, "Owls", march("12T00:20")).status() == 200
    expect rita.get(final).text_at("match.deadline") == march(deadline)
    expect rita.get(final).json_at("match.rushed") == "false"
  })
}

test "a match that has missed its window is rescued by widening that, and not by an extension"
    with scenarios {
  in_march(() => {
    Cup { olga, rita, path, first, .. } = start_cup(dated)
    wait_until("09T11:59")
    expect not rita.get(first).contains("recommendation")
    wait_until("09T12:00")
    expect recommends(rita.get(first), "10T00:00", "earliest_open")
    ruled = rule_default_time(rita, first, local("12T18:00"))
    expect is_refused(ruled, 409, "too_late")

    wait_until("12T00:00")
    expect rita.get(first).text_at("recommendation.ruling") == "no_room"
    expect extend(olga, path, "2035-04-05").json_at("rounds")
      == json.encode([first_window, final_window])
    expect rita.get(first).text_at("recommendation.ruling") == "no_room"

    widened = move_first(olga, path, "10T00:00", "14T00:00")
    expect widened.text_at("matches.0.hold.start") == march("13T23:00")
    expect widened.text_at("matches.0.deadline") == march("09T12:00")
    expect rita.get(first).text_at("recommendation.start") == march("12T12:00")
  })
}

test "a broadcast has to be in its window, and follow the rounds before it in theirs"
    with scenarios {
  in_march(() => {
    Cup { olga, path, final, .. } = start_cup(dated)
    decider = "{path}/matches/3"
    expect is_refused(reserve(olga, final, march("16T18:00")), 409, "too_early")
    expect is_refused(reserve(olga, final, march("18T23:01")), 409, "too_late")
    expect is_refused(reserve(olga, decider, march("17T01:29")), 409, "too_early")
    expect reserve(olga, decider, march("18T18:00")).text_at("status") == "reserved"
  })
}

test "a change of calendar has to suit the bookings and leave room, or changes nothing"
    with scenarios {
  in_march(() => {
    Cup { olga, path, .. } = start_cup(dated)
    expect reserve(olga, "{path}/matches/3", march("18T18:00")).status() == 201
    before = olga.get(path).body
    refused: List<(List<Window>, Str)> = [
      ([final_window, window("decider", "20T00:00", "22T00:00")], "round_booked"),
      ([window("final", "18T16:31", "21T00:00")], "round_booked"),
      ([window("final", "09T00:00", "10T02:29")], "no_room"),
    ]

    for (windows, code) in refused {
      expect is_refused(put_rounds(olga, path, [first_window] + windows), 409, code)
      expect olga.get(path).body == before
    }

    taken = put_rounds(olga, path, [first_window, window("final", "18T16:30", "21T00:00")])
    expect taken.status() == 200 and taken.text_at("matches.1.hold.start") == march("18T16:30")
    expect taken.text_at("matches.2.booking.start") == march("18T18:00")
  })
}

test "an acceptance at short notice before the reply is due is kept as an attempt" with scenarios {
  in_march(() => {
    Cup { olga, owls, foxes, rita, path, first, .. } = start_cup(dated)
    wait_until("01T00:30")
    expect move_first(olga, path, "02T00:00", "12T00:00").text_at("matches.0.deadline")
      == march("09T12:00")
    wait_until("01T01:00")
    times: List<Period> = [period("02T18:00", "02T22:00"), period("11T18:00", "11T22:00")]
    expect offer(owls, first, times).status() == 201
    expect rita.get(first).text_at("offers.0.reply_due") == march("08T00:00")

    wait_until("02T17:00")
    expect is_refused(accept(foxes, first, 1, march("02T18:00")), 409, "short_notice")
    expect rita.get(first).text_at("offers.0.tried_at") == march("02T17:00")
    wait_until("09T12:00")
    expect rita.get(first).int_at("conduct.1.missed_replies") == 0
  })
}

test "moving a window up rushes the deadline for good, and offers still count" with scenarios {
  in_march(() => {
    Cup { olga, owls, foxes, rita, path, first, .. } = start_cup(dated)
    wait_until("01T01:00")
    expect offer(owls, first, [period("11T18:00", "11T22:00")]).status() == 201
    wait_until("01T02:00")
    moved = move_first(olga, path, "02T00:00", "04T00:00")
    expect moved.text_at("matches.0.hold.start") == march("03T23:00")

    wait_until("01T03:00")
    expect is_refused(accept(foxes, first, 1, march("11T18:00")), 409, "too_late")
    expect rita.get(first).json_at("conduct.0.meets_requirements") == "true"

    wait_until("01T04:00")
    back = move_first(olga, path, "10T00:00", "12T00:00")
    expect back.text_at("matches.0.hold.start") == march("11T23:00")
    for shown in [moved, back] {
      expect shown.text_at("matches.0.deadline") == march("03T11:00")
      expect shown.json_at("matches.0.rushed") == "true"
    }
  })
}

// Calendars that a tournament of two teams refuses, each with the field that's at fault.
const bad_calendars: List<(List<Window>, Text)> = [
  ([window("losers 1", "10T00:00", "12T00:00")], "rounds[0].round"),
  ([final_window, first_window, final_window], "rounds[2].round"),
  ([first_window, window("final", "17T00:00", "31T00:00")], "rounds[1].finish"),
  ([window("final", "17T00:00", "17T00:00")], "rounds[0].finish"),
  ([Window { ..final_window, start: "2035-02-28T23:59:00+00:00" }], "rounds[0].start"),
]

test "a new tournament's windows are for its own rounds, and inside its period" with scenarios {
  in_march(() => {
    Cup { olga, .. } = start_cup(dated)
    for (windows, field) in bad_calendars {
      reply = create(olga, Setup { ..dated, rounds: windows })
      expect reply.status() == 400 and reply.text_at("field") == field
    }

    whole_period = window("final", "01T00:00", "30T00:00")
    expect create(olga, Setup { ..dated, rounds: [whole_period] }).status() == 201
  })
}

test "only an organizer changes the calendar, which may be emptied" with scenarios {
  in_march(() => {
    Cup { olga, owls, rita, path, .. } = start_cup(dated)
    for client in [rita, owls] { expect put_rounds(client, path, []).status() == 403 }
    expect olga.put("{path}/rounds", "\{}").status() == 400
    for (windows, field) in bad_calendars {
      reply = put_rounds(olga, path, windows)
      expect reply.status() == 400 and reply.text_at("field") == field
    }

    emptied = put_rounds(olga, path, [])
    expect emptied.json_at("rounds") == "[]"
    expect emptied.text_at("matches.0.hold.start") == march("29T20:00")
    expect emptied.text_at("matches.0.deadline") == march("09T12:00")
  })
}

test "an organizer who captains a team changes the calendar in their team's zone" with scenarios {
  in_march(() => {
    Cup { olga, rita, .. } = start_cup(dated)
    teams = [Team { ..owls_in_seoul, captain: "olga" }, foxes_team]
    path = path_of(create(olga, Setup { teams: teams, rounds: [] }))
    changed =
      put_rounds(olga, path, [Window { round: "final", start: "2035-03-20", finish: "2035-03-22" }])
    expect changed.text_at("rounds.0.start") == "2035-03-20T00:00:00+09:00"
    expect rita.get(path).text_at("rounds.0.start") == march("19T15:00")
  })
}

test "when an acceptance races a change that rules it out, just one is taken" with scenarios {
  in_march(() => {
    Cup { olga, owls, foxes, path, first, .. } = start_cup(dated)
    expect offer(owls, first, [period("11T18:00", "11T22:00")]).status() == 201
    replies = simulate(only: [], () => tasks.map_index(2, i => {
      if i == 0 {
        accept(foxes, first, 1, march("11T18:00"))
      } else {
        move_first(olga, path, "05T00:00", "07T00:00")
      }
    }))

    is_booked = olga.get(first).text_at("match.status") == "agreed"
    (taken, code) = if is_booked { (0, "round_booked") } else { (1, "too_late") }
    expect replies[taken].status() == 200 and is_refused(replies[1 - taken], 409, code)
  })
}

test "a window has to hold all of its round's matches" with scenarios {
  in_march(() => {
    Cup { olga, .. } = start_cup(dated)
    (_, _) = (sign_up("cy"), sign_up("di"))
    tight = Setup { teams: four_teams, rounds: [window("winners 1", "10T18:00", "10T19:59")] }
    expect is_refused(create(olga, tight), 409, "no_room")

    made = create(olga, Setup { ..tight, rounds: [window("winners 1", "10T18:00", "10T20:00")] })
    for at, hour in [18, 19] {
      expect made.text_at("matches.{at}.hold.start") == march("10T{hour}:00")
      expect made.text_at("matches.{at}.deadline") == march("10T06:00")
      expect made.json_at("matches.{at}.rushed") == "true"
    }
  })
}

// Another tournament with the same referee, and other captains.
const cup_b = Setup {
  teams: [Team { ..owls_team, captain: "ed" }, Team { ..foxes_team, captain: "flo" }],
}

const evening_window = window("winners 1", "10T17:00", "10T21:00")

// Rita referees this tournament, A, which has four teams. Match 2 is agreed for the 10th at 17:00,
// so once match 1 misses its hold at 19:00, it can start from 19:01 to 20:00.
fn soon_overdue() -> Cup {
  cup = start_cup(Setup { teams: four_teams, rounds: [evening_window] })
  for name in ["ed", "flo", "rob"] { _ = sign_up(name) }
  second = "{cup.path}/matches/2"
  expect offer(cup.captains[1], second, [period("10T17:00", "10T18:00")]).status() == 201
  expect accept(cup.captains[2], second, 1, march("10T17:00")).status() == 200
  expect cup.olga.get(cup.path).text_at("matches.0.hold.start") == march("10T19:00")
  cup
}

fn is_still_playable(rita: TestClient, a: Str) -> Bool {
  rita.get("{a}/matches/1").text_at("recommendation.ruling") == "default_time"
}

test "a reservation can't take the last time of another tournament's overdue match" with scenarios {
  in_march(() => {
    Cup { olga, rita, path: a, .. } = soon_overdue()
    b = path_of(create(olga, cup_b))
    wait_until("10T19:00")
    expect rita.get("{a}/matches/1").json_at("open_starts")
      == json.encode([Map.of_pairs([("first", march("10T19:01")), ("last", march("10T20:00"))])])

    before = [a, b].map(path => olga.get(path).body)
    expect is_refused(reserve(olga, "{b}/matches/2", march("10T21:30")), 409, "no_room")
    expect [a, b].map(path => olga.get(path).body) == before

    expect reserve(olga, "{b}/matches/2", march("10T21:31")).status() == 201
    expect rita.get("{a}/matches/1").text_at("recommendation.start") == march("10T19:01")
  })
}

test "a calendar, a new tournament or an absence can't take that time from another tournament"
    with scenarios {
  change = each("calendar", "tournament", "absence")
  in_march(() => {
    Cup { olga, rita, path: a, .. } = soon_overdue()
    evening: List<Window> = [window("winners 1", "10T19:00", "10T22:00")]
    b = path_of(create(olga, Setup {
      ..cup_b,
      rounds: if change == "absence" { evening } else { [] },
    }))

    wait_until("10T19:00")

    before = [a, b, "/tournaments"].map(path => olga.get(path).body)
    tight: List<Window> = [window("winners 1", "10T19:00", "10T21:00")]
    reply = match change {
      "calendar" => put_rounds(olga, b, tight)
      "tournament" => create(olga, Setup { ..cup_b, rounds: tight })
      else => put_away(rita, b, "rita", [period("10T21:00", "10T22:00")])
    }

    expect is_refused(reply, 409, "no_room") and is_still_playable(rita, a)
    expect [a, b, "/tournaments"].map(path => olga.get(path).body) == before
  })
}

test "a default time may take the last time of another tournament's overdue match" with scenarios {
  in_march(() => {
    Cup { olga, rita, path: a, .. } = soon_overdue()
    b = path_of(create(olga, cup_b))
    wait_until("10T19:00")
    expect rule_default_time(rita, "{b}/matches/1", local("10T20:00")).status() == 200
    expect rita.get("{a}/matches/1").text_at("recommendation.ruling") == "no_room"
  })
}

test "a new referee gets a hold at another tournament's last time only if that's a rescue"
    with scenarios {
  is_rescue = each(false, true)
  in_march(() => {
    // Rob's absence leaves B's match 1 held at 19:30, or at 18:30, which it will miss.
    Cup { olga, rita, path: a, .. } = soon_overdue()
    b = path_of(create(olga, Setup { ..cup_b, referees: ["rob"], rounds: [evening_window] }))
    from = if is_rescue { "10T19:30" } else { "10T20:30" }
    expect put_away(olga, b, "rob", [period(from, "10T21:00")]).status() == 200

    wait_until("10T19:00")
    expect put_away(olga, b, "rita", []).text_at("matches.0.hold.start")
      == march(if is_rescue { "10T20:00" } else { "10T19:30" })
    expect is_still_playable(rita, a) != is_rescue
  })
}

test "an unrelated absence doesn't give a time that two tournaments' overdue matches share to one"
    with scenarios {
  in_march(() => {
    // B's match 1 is held at 18:00, and is left 20:00, as A's is.
    Cup { olga, rita, path: a, .. } = soon_overdue()
    b = path_of(create(olga, Setup { ..cup_b, referees: ["rob"], rounds: [evening_window] }))
    for name in ["rita", "rob"] {
      expect put_away(olga, b, name, [period("10T19:00", "10T21:00")]).status() == 200
    }

    wait_until("10T19:00")
    tomorrow = period("11T00:00", "12T00:00")
    expect put_away(rita, b, "rita", [tomorrow]).text_at("matches.0.hold.start")
      == march("10T18:00")
    expect is_still_playable(rita, a) and is_still_playable(rita, b)

    // Taking an absence back is always taken, and so it may.
    expect put_away(rita, b, "rita", []).text_at("matches.0.hold.start") == march("10T20:00")
    expect not is_still_playable(rita, a)
  })
}

test "when a reservation races a cancellation, an overdue match keeps the time that's freed"
    with scenarios {
  in_march(() => {
    // B's match 1 has taken 20:00. Canceling it leaves a hold there, which is then moved later.
    Cup { olga, rita, path: a, .. } = soon_overdue()
    (b, c) = (path_of(create(olga, cup_b)), path_of(create(olga, cup_b)))
    wait_until("10T19:00")
    expect rule_default_time(rita, "{b}/matches/1", local("10T20:00")).status() == 200

    replies = simulate(only: [], () => tasks.map_index(2, i => {
      if i == 0 {
        olga.delete("{b}/matches/1/booking")
      } else {
        reserve(olga, "{c}/matches/2", march("10T21:30"))
      }
    }))

    expect replies[0].status() == 200 and is_refused(replies[1], 409, "no_room")
    expect is_still_playable(rita, a)
  })
}

test "two tournaments that share their people are played to the end" (seed: u64) with scenarios {
  set_time_limit(5m)
  with_server(() => {
    var rng = random.new(seed)
    names: List<Str> = ["ann", "bo", "cy", "di", "rita", "rob"]
    var season = Season {
      olga: organizer(),
      people: Map.of(names, name => (copy name, sign_up(name))),
    }

    season.add_cup(names[..4], ["rita"])
    season.add_cup(names[1..3 + rng.below(2)], ["rob", "rita"])
    for _ in 0..40 {
      for _ in 0..3 { season.act(edit rng) }
      season.check()
      wait(rng.below(4) * 1m)
    }

    season.finish()
  })
}
