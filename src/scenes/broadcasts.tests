// Reserving a match, and what puts its broadcast at risk.
import server/scenarios
import /src/main { in_march }
import ./march { local, local_period, march, period, wait_until }
import ./requests { accept, is_refused, offer, report, reserve, rule_forfeit }
import ./setup { Cup, Setup, create, dated, far_apart, path_of, start_cup }

test "a final is reserved before its teams are known, and limits the match before it"
    with scenarios {
  in_march(() => {
    Cup { olga, owls, foxes, first, final, .. } = start_cup(far_apart)
    expect offer(owls, first, [local_period("11T09:00", "11T12:00")]).status() == 201
    expect reserve(owls, final, local("10T18:00")).status() == 403
    expect reserve(olga, final, local("10T18:00"), "Main").status() == 400
    expect reserve(olga, final, local("10T18:00")).text_at("status") == "reserved"

    expect olga.get(first).text_at("latest_finish") == march("10T17:30")
    expect accept(foxes, first, 1, "2035-03-11T01:00:00Z").text_at("error") == "too_late"

    other = path_of(create(olga, far_apart))
    expect reserve(olga, "{other}/matches/2", local("10T18:30")).text_at("error") == "channel_taken"
  })
}

test "a broadcast has to be in its window, and follow the rounds before it in theirs"
    with scenarios {
  in_march(() => {
    Cup { olga, path, final, .. } = start_cup(dated)
    decider = "{path}/matches/3"
    expect is_refused(reserve(olga, final, march("16T18:00")), 409, "too_early")
    expect is_refused(reserve(olga, final, march("18T23:01")), 409, "too_late")
    expect is_refused(reserve(olga, decider, march("17T01:29")), 409, "too_early")
    expect reserve(olga, decider, march("18T18:00")).text_at("status") == "reserved"
  })
}

test "a finish that cuts into the rest before a broadcast hands that match to its captains"
    with scenarios {
  finish = each("05T19:30", "05T19:31")
  in_march(() => {
    Cup { olga, owls, foxes, rita, first, final, .. } = start_cup()
    expect reserve(olga, final, march("05T20:00")).status() == 201
    expect offer(owls, first, [period("05T18:00", "05T19:00")]).status() == 201
    expect accept(foxes, first, 1, march("05T18:00")).status() == 200
    wait_until("05T19:45")
    expect report(rita, first, "owls", march(finish)).text_at("winner") == "Owls"

    shown = rita.get(final)
    if finish == "05T19:30" {
      expect shown.text_at("match.status") == "reserved"
      expect shown.json_at("match.lost_broadcast") == "false"
    } else {
      expect shown.text_at("match.status") == "negotiating"
      expect shown.json_at("match.lost_broadcast") == "true" and not shown.contains("channel")
      expect shown.text_at("match.hold.start") == march("29T21:30")
      expect shown.text_at("match.deadline") == march("07T19:45")
      expect shown.json_at("match.rushed") == "false"
    }

    expect is_refused(report(rita, first, "Owls", march(finish)), 409, "not_booked")
  })
}

// The final is reserved for the 8th at 18:00, and nobody books the match before it.
fn final_at_risk() -> Cup {
  cup = start_cup()
  wait_until("01T02:00")
  expect reserve(cup.olga, cup.final, march("08T18:00")).status() == 201
  wait_until("08T16:29")
  reserved = cup.olga.get(cup.final).json_at("match")
  expect reserved.contains(`"status":"reserved"`)

  wait_until("08T16:30")
  at_risk = reserved.replace(`"status":"reserved"`, `"status":"at_risk"`)
  expect cup.olga.get(cup.final).json_at("match") == at_risk
  expect cup.owls.get(cup.path).json_at("matches.1") == at_risk
  cup
}

test "a broadcast is at risk once its feeder can't finish, until a forfeit saves it"
    with scenarios {
  in_march(() => {
    Cup { rita, first, final, .. } = final_at_risk()
    wait_until("08T17:00")
    expect rule_forfeit(rita, first, "Foxes").status() == 200
    expect rita.get(final).text_at("match.status") == "reserved"
    wait_until("08T18:30")
    expect rita.get(final).text_at("match.status") == "reserved"
  })
}

test "a broadcast that's at risk keeps its channel until an organizer cancels it" with scenarios {
  in_march(() => {
    Cup { olga, final, .. } = final_at_risk()
    other = path_of(create(olga, Setup { referees: ["olga"] }))
    expect is_refused(reserve(olga, "{other}/matches/2", march("08T18:30")), 409, "channel_taken")
    expect olga.delete("{final}/booking").text_at("status") == "awaiting_teams"
    expect reserve(olga, "{other}/matches/2", march("08T18:30")).text_at("status") == "reserved"
  })
}

test "a later broadcast counts an earlier one as booked, but not what that's waiting for"
    with scenarios {
  in_march(() => {
    Cup { olga, path, .. } = final_at_risk()
    decider = "{path}/matches/3"
    expect reserve(olga, decider, march("08T19:30")).text_at("status") == "reserved"
    wait_until("08T17:59")
    expect olga.get(decider).text_at("match.status") == "reserved"

    // Match 1 would now finish at 19:01.
    wait_until("08T18:00")
    expect olga.get(decider).text_at("match.status") == "at_risk"
  })
}
