// How a scene runs the real server, on a simulated network, disk and clock. The scenes are in
// scenes/, by subject.
import json
import random
import tasks
import server/scenarios { Reply, TestClient, day, kill, start, wait }
import ./scenes/march {
  Period, Window, local, local_period, march, period, time_until, wait_until, window,
}
import ./scenes/requests {
  accept, decline, extend, is_refused, offer, put_away, put_rounds, recommends, recommends_forfeit,
  report, reserve, rule_default_time, rule_forfeit, withdraw,
}
import ./scenes/setup {
  Cup, Setup, Team, create, dated, far_apart, final_window, first_window, four_teams, foxes_team,
  organizer, owls_in_seoul, owls_team, path_of, sign_up, start_cup,
}
import ./season { Season }

// The scene begins on 2027-03-01, just after 09:00 UTC.
pub fn with_server(scene: fn()) {
  settings: List<Str> = ["ORGANIZER_NAME=olga", "ORGANIZER_PASSWORD=olga password"]
  scenarios.run(main, settings: settings, scene)
}

// The scene begins on 2035-03-01 at 00:00 UTC.
pub fn in_march(scene: fn()) {
  with_server(() => {
    scenarios.move_clock(time_until("01T00:00"))
    scene()
  })
}

test "two tournaments that share a referee hold different slots" with scenarios {
  in_march(() => {
    (olga, _, _) = (organizer(), sign_up("ann"), sign_up("bo"))
    (first, second) = (create(olga, far_apart), create(olga, far_apart))
    expect first.text_at("matches.0.hold.start") == march("19T20:00")
    expect second.text_at("matches.2.hold.finish") == march("19T20:00")
  })
}

test "an offer is written in one team's zone, and read and declined in the other's" with scenarios {
  in_march(() => {
    Cup { olga, owls, foxes, first, .. } = start_cup(far_apart)
    expect offer(olga, first, [local_period("05T09:00", "05T12:00")]).status() == 403
    expect offer(owls, first, [local_period("02T08:59", "02T12:00")]).text_at("error")
      == "too_early"
    expect offer(owls, first, [local_period("05T09:00", "05T12:00")]).status() == 201

    expect foxes.get(first).text_at("offers.0.times.0.start") == "2035-03-04T19:00:00-05:00"
    expect decline(foxes, first, 1).status() == 200
    expect olga.get(first).text_at("offers.0.reply.answer") == "declined"
  })
}

test "when both captains accept at once, one time is booked" with scenarios {
  in_march(() => {
    Cup { olga, owls, foxes, first, .. } = start_cup(far_apart)
    expect offer(owls, first, [local_period("05T09:00", "05T12:00")]).status() == 201
    expect offer(foxes, first, [local_period("06T09:00", "06T12:00")]).status() == 201

    replies = simulate(only: [], () => tasks.map_index(2, i => {
      if i == 0 {
        accept(foxes, first, 1, local("04T20:00"))
      } else {
        accept(owls, first, 2, local("06T23:00"))
      }
    }))

    expect replies.map(reply => reply.status()).sorted() == [200, 409]
    agreed = if replies[0].status() == 200 { "05T01:00" } else { "06T14:00" }
    expect olga.get(first).text_at("match.booking.start") == march(agreed)
  })
}

test "when two tournaments want the same referee at once, one gets them" with scenarios {
  in_march(() => {
    Cup { olga, owls, foxes, path, .. } = start_cup(far_apart)
    other = path_of(create(olga, far_apart))
    firsts = ["{path}/matches/1", "{other}/matches/1"]
    for first in firsts {
      expect offer(owls, first, [local_period("05T09:00", "05T12:00")]).status() == 201
    }

    replies = simulate(
      only: [],
      () => tasks.map_index(2, i => accept(foxes, firsts[i], 1, local("04T20:0{i}"))),
    )
    expect replies.map(reply => reply.status()).sorted() == [200, 409]
    expect replies.any(reply => reply.contains("no_referee"))
  })
}

test "two wins take a two-team tournament" with scenarios {
  in_march(() => {
    Cup { olga, owls, foxes, path, .. } = start_cup(far_apart)
    for (number, date) in [(1, "03"), (2, "06")] {
      game = "{path}/matches/{number}"
      expect offer(owls, game, [local_period("{date}T09:00", "{date}T12:00")]).status() == 201
      expect accept(foxes, game, 1, "2035-03-{date}T01:00:00Z").status() == 200
      expect report(olga, game, "Foxes", local("{date}T02:00")).text_at("error") == "bad_finish"

      wait(3 * day)
      expect report(foxes, game, "Foxes", local("{date}T02:00")).status() == 403
      expect report(olga, game, "Bears", local("{date}T02:00")).status() == 400
      expect report(olga, game, "Foxes", local("{date}T02:00")).text_at("status") == "played"
    }

    shown = owls.get(path)
    expect shown.text_at("champion") == "Foxes" and shown.json_at("teams.0.eliminated") == "true"
    expect shown.text_at("matches.2.status") == "not_needed"
  })
}

test "a late result doesn't move holds onto a referee's time in another tournament" with scenarios {
  in_march(() => {
    Cup { olga, owls, foxes, .. } = start_cup(far_apart)
    other = path_of(create(olga, far_apart))
    first = "{other}/matches/1"
    expect offer(owls, first, [local_period("05T09:00", "05T12:00")]).status() == 201
    expect accept(foxes, first, 1, local("04T20:00")).status() == 200

    // That's too late for the final's hold, and the first tournament has all the later slots.
    wait(19 * day)
    expect report(olga, first, "Foxes", local("19T17:10")).status() == 200
    expect olga.get(other).text_at("matches.1.hold.start") == march("19T17:30")
  })
}

test "a final is reserved before its teams are known, and limits the match before it"
    with scenarios {
  in_march(() => {
    Cup { olga, owls, foxes, first, final, .. } = start_cup(far_apart)
    expect offer(owls, first, [local_period("11T09:00", "11T12:00")]).status() == 201
    expect reserve(owls, final, local("10T18:00")).status() == 403
    expect reserve(olga, final, local("10T18:00"), "Main").status() == 400
    expect reserve(olga, final, local("10T18:00")).text_at("status") == "reserved"

    expect olga.get(first).text_at("latest_finish") == march("10T17:30")
    expect accept(foxes, first, 1, "2035-03-11T01:00:00Z").text_at("error") == "too_late"

    other = path_of(create(olga, far_apart))
    expect reserve(olga, "{other}/matches/2", local("10T18:30")).text_at("error") == "channel_taken"
  })
}

test "captains see how they stand against the requirements" with scenarios {
  in_march(() => {
    Cup { owls, foxes, first, .. } = start_cup(far_apart)
    expect offer(owls, first, [local_period("05T09:00", "05T12:00")]).status() == 201
    again = offer(owls, first, [local_period("05T10:00", "05T13:00")])
    expect again.json_at("conduct.0")
      == `{"team":"Owls","offered_minutes":240,"missed_replies":0,"meets_requirements":true}`
    expect foxes.get(first).text_at("offers.0.reply_due") == "2035-03-01T07:00:00-05:00"

    expect decline(foxes, first, 1).status() == 200
    wait(day)
    expect foxes.get(first).int_at("conduct.1.missed_replies") == 1
  })
}

test "when the deadline passes, the referee is shown a recommendation" with scenarios {
  in_march(() => {
    Cup { olga, owls, path, first, .. } = start_cup(far_apart)
    expect offer(owls, first, [local_period("05T09:00", "05T13:00")]).status() == 201
    expect not olga.get(first).contains("recommendation")

    wait(2 * day)
    expect olga.get(path).text_at("matches.0.status") == "awaiting_ruling"
    expect recommends_forfeit(olga.get(first), "Foxes")
  })
}

test "a referee rules a forfeit, and then a default time" with scenarios {
  in_march(() => {
    Cup { olga, owls, foxes, first, final, .. } = start_cup(far_apart)
    expect offer(owls, first, [local_period("05T09:00", "05T13:00")]).status() == 201
    wait(2 * day)
    expect rule_forfeit(owls, first, "Foxes").status() == 403
    expect olga.post("{first}/ruling", "\{}").status() == 400
    expect rule_forfeit(olga, first, "Owls").text_at("error") == "met_requirements"
    expect rule_forfeit(olga, first, "Foxes").text_at("status") == "forfeited"

    expect offer(owls, final, [local_period("08T09:00", "08T13:00")]).status() == 201
    expect offer(foxes, final, [local_period("07T21:00", "08T02:00")]).status() == 201
    wait(2 * day)
    start = olga.get(final).text_at("recommendation.start")
    expect start == march("08T02:00")
    expect rule_default_time(olga, final, start).status() == 200
    expect owls.get(final).text_at("match.booking.start") == "2035-03-08T11:00:00+09:00"
  })
}

test "whatever fails, an acknowledged offer is kept and a retry doesn't repeat it" with scenarios {
  in_march(() => {
    Cup { owls, first, .. } = start_cup(far_apart)
    replies = simulate(() => tasks.map_index(2, i => keyed_offer(owls, first, i)))
    for i, reply in replies {
      if reply.end is :status(201) { expect owls.get(first).contains("2035-03-1{i}T09:00") }
    }

    for i in 0..2 { expect keyed_offer(owls, first, i).status() == 201 }
    expect owls.get(first).int_at("offers.size") == 2
  })
}

fn keyed_offer(captain: TestClient, match_path: Str, i: Int) -> Reply {
  keyed = captain.with_header("idempotency-key", "key-{i}")
  offer(keyed, match_path, [local_period("1{i}T09:00", "1{i}T13:00")])
}

test "whatever fails, an acceptance and its booking are saved together" with scenarios {
  in_march(() => {
    Cup { owls, foxes, first, .. } = start_cup(far_apart)
    expect offer(owls, first, [local_period("05T09:00", "05T13:00")]).status() == 201
    reply = simulate(() => accept(foxes, first, 1, local("04T20:00")))

    shown = owls.get(first)
    is_booked = shown.text_at("match.status") == "agreed"
    expect shown.contains("accepted") == is_booked
    if reply.end is :status(200) { expect is_booked }
  })
}

// Both teams offer enough. Foxes owe a reply to offer 1 by 13:00, but a broadcast has ruled it out.
fn outrun_by_a_broadcast() -> Cup {
  cup = start_cup()
  wait_until("01T01:00")
  expect offer(cup.owls, cup.first, [period("10T18:00", "10T22:00")]).status() == 201
  expect offer(cup.foxes, cup.first, [period("05T18:00", "05T22:00")]).status() == 201
  expect decline(cup.owls, cup.first, 2).status() == 200
  wait_until("01T02:00")
  expect reserve(cup.olga, cup.final, march("08T18:00")).status() == 201
  cup
}

test "a captain who said yes in time has replied, though the time was refused" with scenarios {
  declines_later = each(false, true)
  in_march(() => {
    Cup { foxes, rita, first, .. } = outrun_by_a_broadcast()
    wait_until("01T13:00")
    expect is_refused(accept(foxes, first, 1, march("10T18:00")), 409, "too_late")

    kill()
    start([])
    expect rita.get(first).text_at("offers.0.tried_at") == march("01T13:00")
    expect not rita.get(first).contains("reply_due")
    if declines_later {
      wait_until("02T09:00")
      expect decline(foxes, first, 1).status() == 200
    }

    wait_until("03T00:00")
    shown = rita.get(first)
    expect shown.text_at("offers.0.tried_at") == march("01T13:00")
    for side in 0..2 {
      expect shown.json_at("conduct.{side}.meets_requirements") == "true"
    }

    expect recommends(shown, "05T18:00", "offered_but_declined")
    expect is_refused(rule_forfeit(rita, first, "Foxes"), 409, "met_requirements")
  })
}

test "saying yes late, or to a start that wasn't offered, is a missed reply" with scenarios {
  is_late = each(false, true)
  in_march(() => {
    Cup { foxes, rita, first, .. } = outrun_by_a_broadcast()
    if is_late {
      wait_until("01T13:01")
      expect is_refused(accept(foxes, first, 1, march("10T18:00")), 409, "too_late")
      expect rita.get(first).text_at("offers.0.tried_at") == march("01T13:01")
    } else {
      wait_until("01T13:00")
      expect is_refused(accept(foxes, first, 1, march("10T21:01")), 409, "not_offered")
      expect not rita.get(first).contains("tried_at")
    }

    wait_until("03T00:00")
    expect rita.get(first).int_at("conduct.1.missed_replies") == 1
    expect recommends_forfeit(rita.get(first), "Foxes")
  })
}

test "whatever fails, a captain who is told that it's too late has their attempt on record"
    with scenarios {
  in_march(() => {
    Cup { foxes, rita, first, .. } = outrun_by_a_broadcast()
    reply = simulate(() => accept(foxes, first, 1, march("10T18:00")))
    if reply.end is :status(409) { expect rita.get(first).contains("tried_at") }
  })
}

test "an acceptance that races a canceled broadcast is either booked or on record" with scenarios {
  in_march(() => {
    Cup { olga, foxes, rita, first, final, .. } = outrun_by_a_broadcast()
    replies = simulate(only: [], () => tasks.map_index(2, i => {
      if i == 0 {
        accept(foxes, first, 1, march("10T18:00"))
      } else {
        olga.delete("{final}/booking")
      }
    }))

    shown = rita.get(first)
    is_booked = shown.text_at("match.status") == "agreed"
    expect replies.map(reply => reply.status()) == [if is_booked { 200 } else { 409 }, 200]
    expect shown.contains("tried_at") != is_booked
  })
}

test "a refused acceptance can be sent again under its idempotency key" with scenarios {
  again = each("10T18:00", "10T19:00")
  in_march(() => {
    Cup { olga, foxes, first, final, .. } = outrun_by_a_broadcast()
    keyed = foxes.with_header("idempotency-key", "yes")
    expect accept(keyed, first, 1, march("10T18:00")).body
      == `{"error":"too_late","message":"the match has to finish by 2035-03-08T17:30:00.000Z"}`
    expect olga.delete("{final}/booking").status() == 200
    for _ in 0..2 {
      expect accept(keyed, first, 1, march(again)).text_at("match.booking.start") == march(again)
    }
  })
}

test "an old offer can't be accepted at less than a reply period's notice" with scenarios {
  when = each("02T06:01", "02T17:59")
  in_march(() => {
    Cup { owls, foxes, first, .. } = start_cup()
    wait_until("01T01:00")
    expect offer(owls, first, [period("02T18:00", "02T22:00")]).status() == 201
    wait_until(when)
    before = foxes.get(first).body
    expect is_refused(accept(foxes, first, 1, march("02T18:00")), 409, "short_notice")
    expect foxes.get(first).body == before
    if when == "02T06:01" {
      expect accept(foxes, first, 1, march("02T18:01")).text_at("match.status") == "agreed"
    }
  })
}

test "short notice after the reply was due saves nothing, so a full disk makes no difference"
    with scenarios {
  in_march(() => {
    Cup { owls, foxes, first, .. } = start_cup()
    expect offer(owls, first, [period("02T18:00", "02T22:00")]).status() == 201
    wait_until("02T17:00")
    scenarios.set_disk_fault(:full)
    expect is_refused(accept(foxes, first, 1, march("02T18:00")), 409, "short_notice")
    scenarios.set_disk_fault(:ok)
  })
}

test "an offer can be accepted at any notice until its reply is due" with scenarios {
  is_late = each(false, true)
  in_march(() => {
    Cup { owls, foxes, first, .. } = start_cup()
    wait_until("01T01:00")
    expect offer(owls, first, [period("01T13:30", "01T17:30")]).status() == 201
    wait_until(if is_late { "01T13:01" } else { "01T13:00" })
    reply = accept(foxes, first, 1, march("01T13:30"))
    if is_late {
      expect is_refused(reply, 409, "short_notice")
    } else {
      expect reply.text_at("match.booking.start") == march("01T13:30")
    }
  })
}

test "a deadline that was cut short shows it, and no team forfeits on it" with scenarios {
  in_march(() => {
    Cup { rita, path, first, .. } = start_cup()
    before = rita.get(first)
    wait_until("01T01:00")
    mistyped = local_period("01T06:00", "30T00:00")
    expect put_away(rita, path, "rita", [mistyped]).status() == 200
    wait_until("01T01:05")
    expect put_away(rita, path, "rita", []).status() == 200
    expect is_refused(rule_forfeit(rita, first, "Foxes"), 409, "rushed")

    shown = rita.get(first)
    expect before.json_at("match.rushed") == "false" and shown.json_at("match.rushed") == "true"
    expect before.text_at("match.deadline") == march("03T00:00")
    expect shown.text_at("match.deadline") == march("01T01:01")
    expect shown.text_at("recommendation.start") == march("01T13:05")
    expect rita.get(path).json_at("matches.0.rushed") == "true"
    expect not rita.get(path).json_at("matches.1").contains("rushed")

    ruled = rule_default_time(rita, first, local("01T01:06"))
    expect ruled.text_at("status") == "default_time" and not ruled.contains("rushed")
  })
}

// The final is reserved for the 8th at 18:00, and nobody books the match before it.
fn final_at_risk() -> Cup {
  cup = start_cup()
  wait_until("01T02:00")
  expect reserve(cup.olga, cup.final, march("08T18:00")).status() == 201
  wait_until("08T16:29")
  reserved = cup.olga.get(cup.final).json_at("match")
  expect reserved.contains(`"status":"reserved"`)

  wait_until("08T16:30")
  at_risk = reserved.replace(`"status":"reserved"`, `"status":"at_risk"`)
  expect cup.olga.get(cup.final).json_at("match") == at_risk
  expect cup.owls.get(cup.path).json_at("matches.1") == at_risk
  cup
}

test "a broadcast is at risk once its feeder can't finish, until a forfeit saves it"
    with scenarios {
  in_march(() => {
    Cup { rita, first, final, .. } = final_at_risk()
    wait_until("08T17:00")
    expect rule_forfeit(rita, first, "Foxes").status() == 200
    expect rita.get(final).text_at("match.status") == "reserved"
    wait_until("08T18:30")
    expect rita.get(final).text_at("match.status") == "reserved"
  })
}

test "a broadcast that's at risk keeps its channel until an organizer cancels it" with scenarios {
  in_march(() => {
    Cup { olga, final, .. } = final_at_risk()
    other = path_of(create(olga, Setup { referees: ["olga"] }))
    expect is_refused(reserve(olga, "{other}/matches/2", march("08T18:30")), 409, "channel_taken")
    expect olga.delete("{final}/booking").text_at("status") == "awaiting_teams"
    expect reserve(olga, "{other}/matches/2", march("08T18:30")).text_at("status") == "reserved"
  })
}

test "a later broadcast counts an earlier one as booked, but not what that's waiting for"
    with scenarios {
  in_march(() => {
    Cup { olga, path, .. } = final_at_risk()
    decider = "{path}/matches/3"
    expect reserve(olga, decider, march("08T19:30")).text_at("status") == "reserved"
    wait_until("08T17:59")
    expect olga.get(decider).text_at("match.status") == "reserved"

    // Match 1 would now finish at 19:01.
    wait_until("08T18:00")
    expect olga.get(decider).text_at("match.status") == "at_risk"
  })
}

test "an organizer can't report their own team's match, but its referee can" with scenarios {
  in_march(() => {
    Cup { olga, foxes, rita, first, .. } =
      start_cup(Setup { teams: [Team { ..owls_team, captain: "olga" }, foxes_team] })
    expect offer(olga, first, [period("02T18:00", "02T22:00")]).status() == 201
    expect accept(foxes, first, 1, march("02T18:00")).status() == 200
    wait_until("02T19:00")
    for captain in [olga, foxes] {
      for winner in ["Owls", "Foxes"] {
        expect is_refused(report(captain, first, winner, march("02T19:00")), 403, "own_match")
      }
    }

    expect report(rita, first, "Owls", march("02T19:00")).text_at("winner") == "Owls"
  })
}

test "an organizer who captains a team can still report another match" with scenarios {
  in_march(() => {
    // Olga's team has a bye.
    teams = [Team { name: "Hares", captain: "olga" }] + far_apart.teams
    Cup { olga, captains, first, .. } = start_cup(Setup { ..far_apart, teams, referees: ["rita"] })
    (ann, bo) = (captains[1], captains[2])
    expect offer(ann, first, [local_period("03T09:00", "03T12:00")]).status() == 201
    expect accept(bo, first, 1, "2035-03-03T01:00:00Z").status() == 200
    wait_until("03T09:00")
    expect report(olga, first, "Owls", local("03T02:00")).text_at("winner") == "Owls"
  })
}

// Gives match 1 these dates, and leaves the final its own.
fn move_first(olga: TestClient, path: Str, start: Str, finish: Str) -> Reply {
  put_rounds(olga, path, [window("winners 1", start, finish), final_window])
}

test "each round is held at the end of its window, and that outlasts a restart" with scenarios {
  in_march(() => {
    Cup { owls, rita, path, first, .. } = start_cup(dated)
    for _ in 0..2 {
      shown = rita.get(path)
      expect shown.json_at("rounds") == json.encode([first_window, final_window])
      for at, date in ["11", "18", "29"] {
        expect shown.text_at("matches.{at}.hold.start") == march("{date}T23:00")
      }

      expect shown.text_at("matches.0.deadline") == march("09T12:00")
      expect shown.json_at("matches.0.rushed") == "false"
      expect rita.get(first).text_at("earliest_start") == march("10T00:00")
      expect rita.get(first).text_at("latest_finish") == march("12T00:00")
      expect rita.get("{path}/matches/3").text_at("earliest_start") == march("17T01:30")
      expect owls.get(path).text_at("rounds.0.start") == "2035-03-10T09:00:00+09:00"

      kill()
      start([])
    }
  })
}

test "a tournament without windows shows an empty calendar" with scenarios {
  in_march(() => {
    Cup { owls, path, .. } = start_cup(far_apart)
    expect owls.get(path).json_at("rounds") == "[]"
  })
}

test "a match is agreed inside its window, may overrun it, and the next waits for its own"
    with scenarios {
  (reported, deadline) = each(("12T00:30", "16T12:00"), ("15T00:00", "17T00:00"))
  in_march(() => {
    Cup { owls, foxes, rita, first, final, .. } = start_cup(dated)
    wait_until("01T01:00")
    expect is_refused(offer(owls, first, [period("09T22:00", "10T02:00")]), 409, "too_early")
    expect is_refused(offer(owls, first, [period("11T21:00", "12T01:00")]), 409, "too_late")
    expect offer(owls, first, [period("11T20:00", "12T00:00")]).status() == 201
    wait_until("01T02:00")
    expect accept(foxes, first, 1, march("11T23:00")).status() == 200

    wait_until(reported)
    expect report(rita, first, "Owls", march("12T00:20")).status() == 200
    expect rita.get(final).text_at("match.deadline") == march(deadline)
    expect rita.get(final).json_at("match.rushed") == "false"
  })
}

test "the reply to an early offer is due a reply period after the captains' time begins"
    with scenarios {
  (declined, missed) = each(("08T00:00", 0), ("08T00:01", 1))
  in_march(() => {
    Cup { owls, foxes, first, .. } = start_cup(dated)
    wait_until("01T01:00")
    offered = offer(owls, first, [period("11T18:00", "11T22:00")])
    expect offered.json_at("conduct.0.meets_requirements") == "true"
    expect foxes.get(first).text_at("offers.0.reply_due") == march("08T00:00")

    wait_until(declined)
    expect decline(foxes, first, 1).status() == 200
    wait_until("09T12:00")
    expect foxes.get(first).int_at("conduct.1.missed_replies") == missed
  })
}

test "a match that has missed its window is rescued by widening that, and not by an extension"
    with scenarios {
  in_march(() => {
    Cup { olga, rita, path, first, .. } = start_cup(dated)
    wait_until("09T11:59")
    expect not rita.get(first).contains("recommendation")
    wait_until("09T12:00")
    expect recommends(rita.get(first), "10T00:00", "earliest_open")
    ruled = rule_default_time(rita, first, local("12T18:00"))
    expect is_refused(ruled, 409, "too_late")

    wait_until("12T00:00")
    expect rita.get(first).text_at("recommendation.ruling") == "no_room"
    expect extend(olga, path, "2035-04-05").json_at("rounds")
      == json.encode([first_window, final_window])
    expect rita.get(first).text_at("recommendation.ruling") == "no_room"

    widened = move_first(olga, path, "10T00:00", "14T00:00")
    expect widened.text_at("matches.0.hold.start") == march("13T23:00")
    expect widened.text_at("matches.0.deadline") == march("09T12:00")
    expect rita.get(first).text_at("recommendation.start") == march("12T12:00")
  })
}

test "a broadcast has to be in its window, and follow the rounds before it in theirs"
    with scenarios {
  in_march(() => {
    Cup { olga, path, final, .. } = start_cup(dated)
    decider = "{path}/matches/3"
    expect is_refused(reserve(olga, final, march("16T18:00")), 409, "too_early")
    expect is_refused(reserve(olga, final, march("18T23:01")), 409, "too_late")
    expect is_refused(reserve(olga, decider, march("17T01:29")), 409, "too_early")
    expect reserve(olga, decider, march("18T18:00")).text_at("status") == "reserved"
  })
}

test "a change of calendar has to suit the bookings and leave room, or changes nothing"
    with scenarios {
  in_march(() => {
    Cup { olga, path, .. } = start_cup(dated)
    expect reserve(olga, "{path}/matches/3", march("18T18:00")).status() == 201
    before = olga.get(path).body
    refused: List<(List<Window>, Str)> = [
      ([final_window, window("decider", "20T00:00", "22T00:00")], "round_booked"),
      ([window("final", "18T16:31", "21T00:00")], "round_booked"),
      ([window("final", "09T00:00", "10T02:29")], "no_room"),
    ]

    for (windows, code) in refused {
      expect is_refused(put_rounds(olga, path, [first_window] + windows), 409, code)
      expect olga.get(path).body == before
    }

    taken = put_rounds(olga, path, [first_window, window("final", "18T16:30", "21T00:00")])
    expect taken.status() == 200 and taken.text_at("matches.1.hold.start") == march("18T16:30")
    expect taken.text_at("matches.2.booking.start") == march("18T18:00")
  })
}

test "an acceptance at short notice before the reply is due is kept as an attempt" with scenarios {
  in_march(() => {
    Cup { olga, owls, foxes, rita, path, first, .. } = start_cup(dated)
    wait_until("01T00:30")
    expect move_first(olga, path, "02T00:00", "12T00:00").text_at("matches.0.deadline")
      == march("09T12:00")
    wait_until("01T01:00")
    times: List<Period> = [period("02T18:00", "02T22:00"), period("11T18:00", "11T22:00")]
    expect offer(owls, first, times).status() == 201
    expect rita.get(first).text_at("offers.0.reply_due") == march("08T00:00")

    wait_until("02T17:00")
    expect is_refused(accept(foxes, first, 1, march("02T18:00")), 409, "short_notice")
    expect rita.get(first).text_at("offers.0.tried_at") == march("02T17:00")
    wait_until("09T12:00")
    expect rita.get(first).int_at("conduct.1.missed_replies") == 0
  })
}

test "moving a window up rushes the deadline for good, and offers still count" with scenarios {
  in_march(() => {
    Cup { olga, owls, foxes, rita, path, first, .. } = start_cup(dated)
    wait_until("01T01:00")
    expect offer(owls, first, [period("11T18:00", "11T22:00")]).status() == 201
    wait_until("01T02:00")
    moved = move_first(olga, path, "02T00:00", "04T00:00")
    expect moved.text_at("matches.0.hold.start") == march("03T23:00")

    wait_until("01T03:00")
    expect is_refused(accept(foxes, first, 1, march("11T18:00")), 409, "too_late")
    expect rita.get(first).json_at("conduct.0.meets_requirements") == "true"

    wait_until("01T04:00")
    back = move_first(olga, path, "10T00:00", "12T00:00")
    expect back.text_at("matches.0.hold.start") == march("11T23:00")
    for shown in [moved, back] {
      expect shown.text_at("matches.0.deadline") == march("03T11:00")
      expect shown.json_at("matches.0.rushed") == "true"
    }
  })
}

// Calendars that a tournament of two teams refuses, each with the field that's at fault.
const bad_calendars: List<(List<Window>, Text)> = [
  ([window("losers 1", "10T00:00", "12T00:00")], "rounds[0].round"),
  ([final_window, first_window, final_window], "rounds[2].round"),
  ([first_window, window("final", "17T00:00", "31T00:00")], "rounds[1].finish"),
  ([window("final", "17T00:00", "17T00:00")], "rounds[0].finish"),
  ([Window { ..final_window, start: "2035-02-28T23:59:00+00:00" }], "rounds[0].start"),
]

test "a new tournament's windows are for its own rounds, and inside its period" with scenarios {
  in_march(() => {
    Cup { olga, .. } = start_cup(dated)
    for (windows, field) in bad_calendars {
      reply = create(olga, Setup { ..dated, rounds: windows })
      expect reply.status() == 400 and reply.text_at("field") == field
    }

    whole_period = window("final", "01T00:00", "30T00:00")
    expect create(olga, Setup { ..dated, rounds: [whole_period] }).status() == 201
  })
}

test "only an organizer changes the calendar, which may be emptied" with scenarios {
  in_march(() => {
    Cup { olga, owls, rita, path, .. } = start_cup(dated)
    for client in [rita, owls] { expect put_rounds(client, path, []).status() == 403 }
    expect olga.put("{path}/rounds", "\{}").status() == 400
    for (windows, field) in bad_calendars {
      reply = put_rounds(olga, path, windows)
      expect reply.status() == 400 and reply.text_at("field") == field
    }

    emptied = put_rounds(olga, path, [])
    expect emptied.json_at("rounds") == "[]"
    expect emptied.text_at("matches.0.hold.start") == march("29T20:00")
    expect emptied.text_at("matches.0.deadline") == march("09T12:00")
  })
}

test "an organizer who captains a team changes the calendar in their team's zone" with scenarios {
  in_march(() => {
    Cup { olga, rita, .. } = start_cup(dated)
    teams = [Team { ..owls_in_seoul, captain: "olga" }, foxes_team]
    path = path_of(create(olga, Setup { teams: teams, rounds: [] }))
    changed =
      put_rounds(olga, path, [Window { round: "final", start: "2035-03-20", finish: "2035-03-22" }])
    expect changed.text_at("rounds.0.start") == "2035-03-20T00:00:00+09:00"
    expect rita.get(path).text_at("rounds.0.start") == march("19T15:00")
  })
}

test "when an acceptance races a change that rules it out, just one is taken" with scenarios {
  in_march(() => {
    Cup { olga, owls, foxes, path, first, .. } = start_cup(dated)
    expect offer(owls, first, [period("11T18:00", "11T22:00")]).status() == 201
    replies = simulate(only: [], () => tasks.map_index(2, i => {
      if i == 0 {
        accept(foxes, first, 1, march("11T18:00"))
      } else {
        move_first(olga, path, "05T00:00", "07T00:00")
      }
    }))

    is_booked = olga.get(first).text_at("match.status") == "agreed"
    (taken, code) = if is_booked { (0, "round_booked") } else { (1, "too_late") }
    expect replies[taken].status() == 200 and is_refused(replies[1 - taken], 409, code)
  })
}

test "a window has to hold all of its round's matches" with scenarios {
  in_march(() => {
    Cup { olga, .. } = start_cup(dated)
    (_, _) = (sign_up("cy"), sign_up("di"))
    tight = Setup { teams: four_teams, rounds: [window("winners 1", "10T18:00", "10T19:59")] }
    expect is_refused(create(olga, tight), 409, "no_room")

    made = create(olga, Setup { ..tight, rounds: [window("winners 1", "10T18:00", "10T20:00")] })
    for at, hour in [18, 19] {
      expect made.text_at("matches.{at}.hold.start") == march("10T{hour}:00")
      expect made.text_at("matches.{at}.deadline") == march("10T06:00")
      expect made.json_at("matches.{at}.rushed") == "true"
    }
  })
}

// Owls make offer 1 at 01:00, for the evening of the 5th. Foxes owe a reply by 13:00. Owls are in
// Seoul.
fn offered_the_fifth() -> Cup {
  cup = start_cup(Setup { teams: [owls_in_seoul, foxes_team] })
  wait_until("01T01:00")
  expect offer(cup.owls, cup.first, [period("05T18:00", "05T22:00")]).status() == 201
  cup
}

test "a withdrawn offer stays in the list and takes no reply, even after a restart" with scenarios {
  in_march(() => {
    Cup { owls, foxes, rita, path, first, .. } = offered_the_fifth()
    (offered, bracket) = (rita.get(first).json_at("offers.0"), rita.get(path).body)
    wait_until("01T02:00")
    reply = withdraw(owls, first, 1)
    expect reply.status() == 200 and reply.body == owls.get(first).body
    expect reply.text_at("offers.0.withdrawn_at") == "2035-03-01T11:00:00+09:00"

    wait_until("01T03:00")
    for _ in 0..2 {
      expect is_refused(accept(foxes, first, 1, march("05T18:00")), 409, "withdrawn")
      expect is_refused(decline(foxes, first, 1), 409, "withdrawn")
      expect is_refused(withdraw(owls, first, 1), 409, "withdrawn")

      shown = rita.get(first)
      expect shown.json_at("offers.0")
        == offered.replace(`"reply_due":"2035-03-01T13:00`, `"withdrawn_at":"2035-03-01T02:00`)
      expect not shown.contains("reply_due") and not shown.contains("tried_at")
      expect shown.json_at("conduct.0")
        == `{"team":"Owls","offered_minutes":0,"missed_replies":0,"meets_requirements":false}`
      expect rita.get(path).body == bracket

      kill()
      start([])
    }
  })
}

test "only its own captain withdraws an offer, and not once it's answered" with scenarios {
  in_march(() => {
    Cup { olga, owls, foxes, rita, first, .. } = offered_the_fifth()
    wait_until("01T02:00")
    before = rita.get(first).body
    expect is_refused(withdraw(foxes, first, 1), 403, "not_your_offer")
    for official in [rita, olga] {
      reply = withdraw(official, first, 1)
      expect reply.status() == 403
      expect reply.body == decline(official, first, 1).body
    }

    expect withdraw(owls, first, 2).status() == 404
    expect rita.get(first).body == before

    expect decline(foxes, first, 1).status() == 200
    expect is_refused(withdraw(owls, first, 1), 409, "answered")
    expect rita.get(first).int_at("conduct.0.offered_minutes") == 240
  })
}

test "a withdrawal leaves the times that another offer covers" with scenarios {
  in_march(() => {
    Cup { owls, foxes, first, .. } = offered_the_fifth()
    wait_until("01T01:30")
    second = offer(owls, first, [period("05T20:00", "05T23:00")])
    expect second.int_at("conduct.0.offered_minutes") == 300
    wait_until("01T02:00")
    expect withdraw(owls, first, 1).int_at("conduct.0.offered_minutes") == 180

    expect is_refused(accept(foxes, first, 2, march("05T19:00")), 409, "not_offered")
    expect accept(foxes, first, 2, march("05T20:00")).text_at("match.booking.start")
      == march("05T20:00")
    expect is_refused(withdraw(owls, first, 2), 409, "settled")
  })
}

test "a withdrawal excuses a reply until it's due, and not after" with scenarios {
  (when, missed) = each(("01T13:00", 0), ("01T13:01", 1))
  in_march(() => {
    Cup { owls, rita, first, .. } = offered_the_fifth()
    wait_until(when)
    expect withdraw(owls, first, 1).status() == 200
    wait_until("03T00:00")
    expect rita.get(first).int_at("conduct.1.missed_replies") == missed
  })
}

test "an offer that was tried can be withdrawn, and keeps its attempt" with scenarios {
  in_march(() => {
    Cup { olga, owls, foxes, rita, path, first, .. } = offered_the_fifth()
    wait_until("01T01:30")
    away = local_period("05T18:00", "05T20:00")
    expect put_away(olga, path, "rita", [away]).status() == 200
    wait_until("01T02:00")
    expect is_refused(accept(foxes, first, 1, march("05T18:00")), 409, "no_referee")
    wait_until("02T00:00")
    expect withdraw(owls, first, 1).status() == 200

    wait_until("03T00:00")
    shown = rita.get(first)
    expect shown.text_at("offers.0.tried_at") == march("01T02:00")
    expect shown.int_at("conduct.1.missed_replies") == 0
  })
}

test "a team that withdraws its offer forfeits, unless it offers again, and then it offered second"
    with scenarios {
  offers_again = each(false, true)
  in_march(() => {
    Cup { owls, foxes, rita, first, .. } = offered_the_fifth()
    wait_until("01T02:00")
    expect withdraw(owls, first, 1).status() == 200
    wait_until("01T03:00")
    expect offer(foxes, first, [period("06T18:00", "06T22:00")]).status() == 201
    wait_until("01T04:00")
    expect decline(owls, first, 2).status() == 200
    if offers_again {
      wait_until("01T05:00")
      expect offer(owls, first, [period("05T18:00", "05T22:00")]).status() == 201
      wait_until("01T06:00")
      expect decline(foxes, first, 3).status() == 200
    }

    wait_until("03T00:00")
    shown = rita.get(first)
    if offers_again {
      for side in 0..2 { expect shown.int_at("conduct.{side}.offered_minutes") == 240 }
      expect recommends(shown, "06T18:00", "offered_but_declined")
    } else {
      expect recommends_forfeit(shown, "Owls")
    }
  })
}

test "an offer from after the deadline steers the default time until it's withdrawn"
    with scenarios {
  in_march(() => {
    Cup { owls, rita, first, .. } = start_cup()
    wait_until("03T01:00")
    expect offer(owls, first, [period("05T18:00", "05T22:00")]).status() == 201
    expect recommends(rita.get(first), "05T18:00", "offered")
    wait_until("03T02:00")
    expect withdraw(owls, first, 1).status() == 200
    expect recommends(rita.get(first), "03T14:00", "earliest_open")
  })
}

test "an early offer that's withdrawn before the captains' time is owed no reply" with scenarios {
  in_march(() => {
    Cup { owls, rita, first, .. } = start_cup(Setup { ..dated, rounds: [first_window] })
    wait_until("01T01:00")
    expect offer(owls, first, [period("11T18:00", "11T22:00")]).status() == 201
    expect rita.get(first).text_at("offers.0.reply_due") == march("08T00:00")
    wait_until("07T00:00")
    expect withdraw(owls, first, 1).status() == 200

    wait_until("09T12:00")
    shown = rita.get(first)
    expect shown.text_at("match.deadline") == march("09T12:00")
    expect shown.int_at("conduct.1.missed_replies") == 0
    expect recommends(shown, "10T00:00", "earliest_open")
  })
}

test "when an acceptance races a withdrawal, just one is taken" with scenarios {
  in_march(() => {
    Cup { owls, foxes, rita, first, .. } = offered_the_fifth()
    replies = simulate(only: [], () => tasks.map_index(2, i => {
      if i == 0 { accept(foxes, first, 1, march("05T18:00")) } else { withdraw(owls, first, 1) }
    }))

    shown = rita.get(first)
    is_booked = shown.text_at("match.status") == "agreed"
    (taken, code) = if is_booked { (0, "settled") } else { (1, "withdrawn") }
    expect replies[taken].status() == 200 and is_refused(replies[1 - taken], 409, code)
    expect shown.contains("withdrawn_at") != is_booked
  })
}

test "an attempt that races a withdrawal is on record just if it came first" with scenarios {
  in_march(() => {
    Cup { owls, foxes, rita, first, .. } = outrun_by_a_broadcast()
    replies = simulate(only: [], () => tasks.map_index(2, i => {
      if i == 0 { accept(foxes, first, 1, march("10T18:00")) } else { withdraw(owls, first, 1) }
    }))

    shown = rita.get(first)
    code = if shown.contains("tried_at") { "too_late" } else { "withdrawn" }
    expect is_refused(replies[0], 409, code) and replies[1].status() == 200
    expect shown.text_at("offers.0.withdrawn_at") == march("01T02:00")
  })
}

test "whatever fails, an acknowledged withdrawal is kept and can be sent again" with scenarios {
  in_march(() => {
    Cup { owls, rita, first, .. } = offered_the_fifth()
    keyed = owls.with_header("idempotency-key", "oops")
    reply = simulate(() => withdraw(keyed, first, 1))
    if reply.end is :status(200) { expect rita.get(first).contains("withdrawn_at") }
    expect withdraw(keyed, first, 1).contains("withdrawn_at")
  })
}

test "a team that doesn't decline a time that's gone has missed no reply" with scenarios {
  foxes_offer = each(true, false)
  in_march(() => {
    Cup { owls, foxes, rita, first, .. } = start_cup()
    wait_until("01T01:00")
    offered = offer(owls, first, [period("01T02:00", "01T06:00")])
    expect offered.status() == 201 and not offered.contains("reply_due")
    if foxes_offer {
      wait_until("01T09:00")
      evenings =
        offer(foxes, first, [period("05T18:00", "05T22:00"), period("06T18:00", "06T22:00")])
      expect evenings.status() == 201
      wait_until("01T10:00")
      expect decline(owls, first, 2).status() == 200
    }

    wait_until("03T00:00")
    shown = rita.get(first)
    expect shown.json_at("conduct.0")
      == `{"team":"Owls","offered_minutes":240,"missed_replies":0,"meets_requirements":true}`
    if foxes_offer {
      expect shown.json_at("conduct.1")
        == `{"team":"Foxes","offered_minutes":480,"missed_replies":0,"meets_requirements":true}`
      expect recommends(shown, "05T18:00", "offered_but_declined")
      expect is_refused(rule_forfeit(rita, first, "Foxes"), 409, "met_requirements")
    } else {
      expect shown.int_at("conduct.1.missed_replies") == 0
      expect recommends_forfeit(shown, "Foxes")
    }
  })
}

test "a reply is owed only if an offered match can start after it's due" with scenarios {
  cases: List<(List<Period>, Bool)> = [
    ([period("01T10:00", "01T14:00")], false),
    ([period("01T10:00", "01T14:01")], true),
    ([period("01T02:00", "01T05:00"), period("05T18:00", "05T19:00")], true),
  ]

  (times, is_owed) = cases[each(0..cases.size)]
  in_march(() => {
    Cup { owls, rita, first, .. } = start_cup()
    wait_until("01T01:00")
    expect offer(owls, first, times).contains("reply_due") == is_owed
    if is_owed {
      expect rita.get(first).text_at("offers.0.reply_due") == march("01T13:00")
    }

    wait_until("03T00:00")
    expect rita.get(first).int_at("conduct.1.missed_replies") == Int(is_owed)
  })
}

test "an offer that needs no reply can still be accepted, declined or withdrawn" with scenarios {
  in_march(() => {
    Cup { owls, foxes, first, .. } = start_cup()
    wait_until("01T01:00")
    for _ in 0..3 {
      expect not offer(owls, first, [period("01T02:00", "01T06:00")]).contains("reply_due")
    }

    expect withdraw(owls, first, 1).status() == 200
    expect decline(foxes, first, 2).status() == 200
    expect accept(foxes, first, 3, march("01T02:00")).text_at("match.status") == "agreed"
  })
}

// Foxes offer too little, which Owls decline. In the last minute, Owls offer the evening of the
// 5th.
fn offered_at_the_last_minute() -> Cup {
  cup = start_cup()
  wait_until("01T01:00")
  expect offer(cup.foxes, cup.first, [period("06T18:00", "06T21:00")]).status() == 201
  wait_until("01T02:00")
  expect decline(cup.owls, cup.first, 1).status() == 200
  wait_until("02T23:59")
  expect offer(cup.owls, cup.first, [period("05T18:00", "05T22:00")]).status() == 201
  cup
}

test "an offer that's withdrawn at the deadline wins no forfeit, but the referee may still give one"
    with scenarios {
  in_march(() => {
    Cup { owls, rita, first, .. } = offered_at_the_last_minute()
    wait_until("03T00:00")
    expect recommends_forfeit(rita.get(first), "Foxes")
    expect withdraw(owls, first, 2).status() == 200

    shown = rita.get(first)
    expect recommends(shown, "06T18:00", "offered_but_declined")
    expect shown.json_at("conduct.0")
      == `{"team":"Owls","offered_minutes":0,"missed_replies":0,"meets_requirements":true}`
    expect is_refused(rule_forfeit(rita, first, "Owls"), 409, "met_requirements")
    expect rule_forfeit(rita, first, "Foxes").text_at("status") == "forfeited"
  })
}

test "a forfeit is recommended while enough stays on offer, and offering again doesn't restore it"
    with scenarios {
  in_march(() => {
    Cup { owls, rita, first, .. } = offered_at_the_last_minute()
    expect offer(owls, first, [period("07T18:00", "07T22:00")]).status() == 201
    wait_until("03T00:00")
    expect withdraw(owls, first, 2).int_at("conduct.0.offered_minutes") == 240
    expect recommends_forfeit(rita.get(first), "Foxes")

    expect withdraw(owls, first, 3).status() == 200
    again = offer(owls, first, [period("07T18:00", "07T22:00")])
    expect again.int_at("conduct.0.offered_minutes") == 0
    expect again.text_at("recommendation.ruling") == "default_time"
    expect recommends(rita.get(first), "07T18:00", "offered")
  })
}

// Another tournament with the same referee, and other captains.
const cup_b = Setup {
  teams: [Team { ..owls_team, captain: "ed" }, Team { ..foxes_team, captain: "flo" }],
}

const evening_window = window("winners 1", "10T17:00", "10T21:00")

// Rita referees this tournament, A, which has four teams. Match 2 is agreed for the 10th at 17:00,
// so once match 1 misses its hold at 19:00, it can start from 19:01 to 20:00.
fn soon_overdue() -> Cup {
  cup = start_cup(Setup { teams: four_teams, rounds: [evening_window] })
  for name in ["ed", "flo", "rob"] { _ = sign_up(name) }
  second = "{cup.path}/matches/2"
  expect offer(cup.captains[1], second, [period("10T17:00", "10T18:00")]).status() == 201
  expect accept(cup.captains[2], second, 1, march("10T17:00")).status() == 200
  expect cup.olga.get(cup.path).text_at("matches.0.hold.start") == march("10T19:00")
  cup
}

fn is_still_playable(rita: TestClient, a: Str) -> Bool {
  rita.get("{a}/matches/1").text_at("recommendation.ruling") == "default_time"
}

test "a reservation can't take the last time of another tournament's overdue match" with scenarios {
  in_march(() => {
    Cup { olga, rita, path: a, .. } = soon_overdue()
    b = path_of(create(olga, cup_b))
    wait_until("10T19:00")
    expect rita.get("{a}/matches/1").json_at("open_starts")
      == json.encode([Map.of_pairs([("first", march("10T19:01")), ("last", march("10T20:00"))])])

    before = [a, b].map(path => olga.get(path).body)
    expect is_refused(reserve(olga, "{b}/matches/2", march("10T21:30")), 409, "no_room")
    expect [a, b].map(path => olga.get(path).body) == before

    expect reserve(olga, "{b}/matches/2", march("10T21:31")).status() == 201
    expect rita.get("{a}/matches/1").text_at("recommendation.start") == march("10T19:01")
  })
}

test "a calendar, a new tournament or an absence can't take that time from another tournament"
    with scenarios {
  change = each("calendar", "tournament", "absence")
  in_march(() => {
    Cup { olga, rita, path: a, .. } = soon_overdue()
    evening: List<Window> = [window("winners 1", "10T19:00", "10T22:00")]
    b = path_of(create(olga, Setup {
      ..cup_b,
      rounds: if change == "absence" { evening } else { [] },
    }))

    wait_until("10T19:00")

    before = [a, b, "/tournaments"].map(path => olga.get(path).body)
    tight: List<Window> = [window("winners 1", "10T19:00", "10T21:00")]
    reply = match change {
      "calendar" => put_rounds(olga, b, tight)
      "tournament" => create(olga, Setup { ..cup_b, rounds: tight })
      else => put_away(rita, b, "rita", [period("10T21:00", "10T22:00")])
    }

    expect is_refused(reply, 409, "no_room") and is_still_playable(rita, a)
    expect [a, b, "/tournaments"].map(path => olga.get(path).body) == before
  })
}

test "a default time may take the last time of another tournament's overdue match" with scenarios {
  in_march(() => {
    Cup { olga, rita, path: a, .. } = soon_overdue()
    b = path_of(create(olga, cup_b))
    wait_until("10T19:00")
    expect rule_default_time(rita, "{b}/matches/1", local("10T20:00")).status() == 200
    expect rita.get("{a}/matches/1").text_at("recommendation.ruling") == "no_room"
  })
}

test "a new referee gets a hold at another tournament's last time only if that's a rescue"
    with scenarios {
  is_rescue = each(false, true)
  in_march(() => {
    // Rob's absence leaves B's match 1 held at 19:30, or at 18:30, which it will miss.
    Cup { olga, rita, path: a, .. } = soon_overdue()
    b = path_of(create(olga, Setup { ..cup_b, referees: ["rob"], rounds: [evening_window] }))
    from = if is_rescue { "10T19:30" } else { "10T20:30" }
    expect put_away(olga, b, "rob", [period(from, "10T21:00")]).status() == 200

    wait_until("10T19:00")
    expect put_away(olga, b, "rita", []).text_at("matches.0.hold.start")
      == march(if is_rescue { "10T20:00" } else { "10T19:30" })
    expect is_still_playable(rita, a) != is_rescue
  })
}

test "an unrelated absence doesn't give a time that two tournaments' overdue matches share to one"
    with scenarios {
  in_march(() => {
    // B's match 1 is held at 18:00, and is left 20:00, as A's is.
    Cup { olga, rita, path: a, .. } = soon_overdue()
    b = path_of(create(olga, Setup { ..cup_b, referees: ["rob"], rounds: [evening_window] }))
    for name in ["rita", "rob"] {
      expect put_away(olga, b, name, [period("10T19:00", "10T21:00")]).status() == 200
    }

    wait_until("10T19:00")
    tomorrow = period("11T00:00", "12T00:00")
    expect put_away(rita, b, "rita", [tomorrow]).text_at("matches.0.hold.start")
      == march("10T18:00")
    expect is_still_playable(rita, a) and is_still_playable(rita, b)

    // Taking an absence back is always taken, and so it may.
    expect put_away(rita, b, "rita", []).text_at("matches.0.hold.start") == march("10T20:00")
    expect not is_still_playable(rita, a)
  })
}

test "when a reservation races a cancellation, an overdue match keeps the time that's freed"
    with scenarios {
  in_march(() => {
    // B's match 1 has taken 20:00. Canceling it leaves a hold there, which is then moved later.
    Cup { olga, rita, path: a, .. } = soon_overdue()
    (b, c) = (path_of(create(olga, cup_b)), path_of(create(olga, cup_b)))
    wait_until("10T19:00")
    expect rule_default_time(rita, "{b}/matches/1", local("10T20:00")).status() == 200

    replies = simulate(only: [], () => tasks.map_index(2, i => {
      if i == 0 {
        olga.delete("{b}/matches/1/booking")
      } else {
        reserve(olga, "{c}/matches/2", march("10T21:30"))
      }
    }))

    expect replies[0].status() == 200 and is_refused(replies[1], 409, "no_room")
    expect is_still_playable(rita, a)
  })
}

test "two tournaments that share their people are played to the end" (seed: u64) with scenarios {
  set_time_limit(5m)
  with_server(() => {
    var rng = random.new(seed)
    names: List<Str> = ["ann", "bo", "cy", "di", "rita", "rob"]
    var season = Season {
      olga: organizer(),
      people: Map.of(names, name => (copy name, sign_up(name))),
    }

    season.add_cup(names[..4], ["rita"])
    season.add_cup(names[1..3 + rng.below(2)], ["rob", "rita"])
    for _ in 0..40 {
      for _ in 0..3 { season.act(edit rng) }
      season.check()
      wait(rng.below(4) * 1m)
    }

    season.finish()
  })
}
