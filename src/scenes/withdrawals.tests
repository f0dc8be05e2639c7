// Taking an offer back, and what that does to a ruling.
import tasks
import server/scenarios { kill, start }
import /src/main { in_march }
import ./march { local_period, march, period, wait_until }
import ./requests {
  accept, decline, is_refused, offer, put_away, recommends, recommends_forfeit, rule_forfeit,
  withdraw,
}
import ./setup { Cup, Setup, dated, first_window, foxes_team, owls_in_seoul, start_cup }

// Owls make offer 1 at 01:00, for the evening of the 5th. Foxes owe a reply by 13:00. Owls are in
// Seoul.
fn offered_the_fifth() -> Cup {
  cup = start_cup(Setup { teams: [owls_in_seoul, foxes_team] })
  wait_until("01T01:00")
  expect offer(cup.owls, cup.first, [period("05T18:00", "05T22:00")]).status() == 201
  cup
}

test "a withdrawn offer stays in the list and takes no reply, even after a restart" with scenarios {
  in_march(() => {
    Cup { owls, foxes, rita, path, first, .. } = offered_the_fifth()
    (offered, bracket) = (rita.get(first).json_at("offers.0"), rita.get(path).body)
    wait_until("01T02:00")
    reply = withdraw(owls, first, 1)
    expect reply.status() == 200 and reply.body == owls.get(first).body
    expect reply.text_at("offers.0.withdrawn_at") == "2035-03-01T11:00:00+09:00"

    wait_until("01T03:00")
    for _ in 0..2 {
      expect is_refused(accept(foxes, first, 1, march("05T18:00")), 409, "withdrawn")
      expect is_refused(decline(foxes, first, 1), 409, "withdrawn")
      expect is_refused(withdraw(owls, first, 1), 409, "withdrawn")

      shown = rita.get(first)
      expect shown.json_at("offers.0")
        == offered.replace(`"reply_due":"2035-03-01T13:00`, `"withdrawn_at":"2035-03-01T02:00`)
      expect not shown.contains("reply_due") and not shown.contains("tried_at")
      expect shown.json_at("conduct.0")
        == `{"team":"Owls","offered_minutes":0,"missed_replies":0,"meets_requirements":false}`
      expect rita.get(path).body == bracket

      kill()
      start([])
    }
  })
}

test "only its own captain withdraws an offer, and not once it's answered" with scenarios {
  in_march(() => {
    Cup { olga, owls, foxes, rita, first, .. } = offered_the_fifth()
    wait_until("01T02:00")
    before = rita.get(first).body
    expect is_refused(withdraw(foxes, first, 1), 403, "not_your_offer")
    for official in [rita, olga] {
      reply = withdraw(official, first, 1)
      expect reply.status() == 403
      expect reply.body == decline(official, first, 1).body
    }

    expect withdraw(owls, first, 2).status() == 404
    expect rita.get(first).body == before

    expect decline(foxes, first, 1).status() == 200
    expect is_refused(withdraw(owls, first, 1), 409, "answered")
    expect rita.get(first).int_at("conduct.0.offered_minutes") == 240
  })
}

test "a withdrawal leaves the times that another offer covers" with scenarios {
  in_march(() => {
    Cup { owls, foxes, first, .. } = offered_the_fifth()
    wait_until("01T01:30")
    second = offer(owls, first, [period("05T20:00", "05T23:00")])
    expect second.int_at("conduct.0.offered_minutes") == 300
    wait_until("01T02:00")
    expect withdraw(owls, first, 1).int_at("conduct.0.offered_minutes") == 180

    expect is_refused(accept(foxes, first, 2, march("05T19:00")), 409, "not_offered")
    expect accept(foxes, first, 2, march("05T20:00")).text_at("match.booking.start")
      == march("05T20:00")
    expect is_refused(withdraw(owls, first, 2), 409, "settled")
  })
}

test "a withdrawal excuses a reply until it's due, and not after" with scenarios {
  (when, missed) = each(("01T13:00", 0), ("01T13:01", 1))
  in_march(() => {
    Cup { owls, rita, first, .. } = offered_the_fifth()
    wait_until(when)
    expect withdraw(owls, first, 1).status() == 200
    wait_until("03T00:00")
    expect rita.get(first).int_at("conduct.1.missed_replies") == missed
  })
}

test "an offer that was tried can be withdrawn, and keeps its attempt" with scenarios {
  in_march(() => {
    Cup { olga, owls, foxes, rita, path, first, .. } = offered_the_fifth()
    wait_until("01T01:30")
    away = local_period("05T18:00", "05T20:00")
    expect put_away(olga, path, "rita", [away]).status() == 200
    wait_until("01T02:00")
    expect is_refused(accept(foxes, first, 1, march("05T18:00")), 409, "no_referee")
    wait_until("02T00:00")
    expect withdraw(owls, first, 1).status() == 200

    wait_until("03T00:00")
    shown = rita.get(first)
    expect shown.text_at("offers.0.tried_at") == march("01T02:00")
    expect shown.int_at("conduct.1.missed_replies") == 0
  })
}

test "an early offer that's withdrawn before the captains' time is owed no reply" with scenarios {
  in_march(() => {
    Cup { owls, rita, first, .. } = start_cup(Setup { ..dated, rounds: [first_window] })
    wait_until("01T01:00")
    expect offer(owls, first, [period("11T18:00", "11T22:00")]).status() == 201
    expect rita.get(first).text_at("offers.0.reply_due") == march("08T00:00")
    wait_until("07T00:00")
    expect withdraw(owls, first, 1).status() == 200

    wait_until("09T12:00")
    shown = rita.get(first)
    expect shown.text_at("match.deadline") == march("09T12:00")
    expect shown.int_at("conduct.1.missed_replies") == 0
    expect recommends(shown, "10T00:00", "earliest_open")
  })
}

test "when an acceptance races a withdrawal, just one is taken" with scenarios {
  in_march(() => {
    Cup { owls, foxes, rita, first, .. } = offered_the_fifth()
    replies = simulate(only: [], () => tasks.map_index(2, i => {
      if i == 0 { accept(foxes, first, 1, march("05T18:00")) } else { withdraw(owls, first, 1) }
    }))

    shown = rita.get(first)
    is_booked = shown.text_at("match.status") == "agreed"
    (taken, code) = if is_booked { (0, "settled") } else { (1, "withdrawn") }
    expect replies[taken].status() == 200 and is_refused(replies[1 - taken], 409, code)
    expect shown.contains("withdrawn_at") != is_booked
  })
}

test "whatever fails, an acknowledged withdrawal is kept and can be sent again" with scenarios {
  in_march(() => {
    Cup { owls, rita, first, .. } = offered_the_fifth()
    keyed = owls.with_header("idempotency-key", "oops")
    reply = simulate(() => withdraw(keyed, first, 1))
    if reply.end is :status(200) { expect rita.get(first).contains("withdrawn_at") }
    expect withdraw(keyed, first, 1).contains("withdrawn_at")
  })
}

test "a team that withdraws its offer forfeits, unless it offers again, and then it offered second"
    with scenarios {
  offers_again = each(false, true)
  in_march(() => {
    Cup { owls, foxes, rita, first, .. } = offered_the_fifth()
    wait_until("01T02:00")
    expect withdraw(owls, first, 1).status() == 200
    wait_until("01T03:00")
    expect offer(foxes, first, [period("06T18:00", "06T22:00")]).status() == 201
    wait_until("01T04:00")
    expect decline(owls, first, 2).status() == 200
    if offers_again {
      wait_until("01T05:00")
      expect offer(owls, first, [period("05T18:00", "05T22:00")]).status() == 201
      wait_until("01T06:00")
      expect decline(foxes, first, 3).status() == 200
    }

    wait_until("03T00:00")
    shown = rita.get(first)
    if offers_again {
      for side in 0..2 { expect shown.int_at("conduct.{side}.offered_minutes") == 240 }
      expect recommends(shown, "06T18:00", "offered_but_declined")
    } else {
      expect recommends_forfeit(shown, "Owls")
    }
  })
}

test "an offer from after the deadline steers the default time until it's withdrawn"
    with scenarios {
  in_march(() => {
    Cup { owls, rita, first, .. } = start_cup()
    wait_until("03T01:00")
    expect offer(owls, first, [period("05T18:00", "05T22:00")]).status() == 201
    expect recommends(rita.get(first), "05T18:00", "offered")
    wait_until("03T02:00")
    expect withdraw(owls, first, 1).status() == 200
    expect recommends(rita.get(first), "03T14:00", "earliest_open")
  })
}

// Foxes offer too little, which Owls decline. In the last minute, Owls offer the evening of the
// 5th.
fn offered_at_the_last_minute() -> Cup {
  cup = start_cup()
  wait_until("01T01:00")
  expect offer(cup.foxes, cup.first, [period("06T18:00", "06T21:00")]).status() == 201
  wait_until("01T02:00")
  expect decline(cup.owls, cup.first, 1).status() == 200
  wait_until("02T23:59")
  expect offer(cup.owls, cup.first, [period("05T18:00", "05T22:00")]).status() == 201
  cup
}

test "an offer that's withdrawn at the deadline wins no forfeit, but the referee may still give one"
    with scenarios {
  in_march(() => {
    Cup { owls, rita, first, .. } = offered_at_the_last_minute()
    wait_until("03T00:00")
    expect recommends_forfeit(rita.get(first), "Foxes")
    expect withdraw(owls, first, 2).status() == 200

    shown = rita.get(first)
    expect recommends(shown, "06T18:00", "offered_but_declined")
    expect shown.json_at("conduct.0")
      == `{"team":"Owls","offered_minutes":0,"missed_replies":0,"meets_requirements":true}`
    expect is_refused(rule_forfeit(rita, first, "Owls"), 409, "met_requirements")
    expect rule_forfeit(rita, first, "Foxes").text_at("status") == "forfeited"
  })
}

test "a forfeit is recommended while enough stays on offer, and offering again doesn't restore it"
    with scenarios {
  in_march(() => {
    Cup { owls, rita, first, .. } = offered_at_the_last_minute()
    expect offer(owls, first, [period("07T18:00", "07T22:00")]).status() == 201
    wait_until("03T00:00")
    expect withdraw(owls, first, 2).int_at("conduct.0.offered_minutes") == 240
    expect recommends_forfeit(rita.get(first), "Foxes")

    expect withdraw(owls, first, 3).status() == 200
    again = offer(owls, first, [period("07T18:00", "07T22:00")])
    expect again.int_at("conduct.0.offered_minutes") == 0
    expect again.text_at("recommendation.ruling") == "default_time"
    expect recommends(rita.get(first), "07T18:00", "offered")
  })
}
