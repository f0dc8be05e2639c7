// When a reply is owed, and how a refused acceptance counts as one.
import tasks
import server/scenarios { kill, start }
import /src/main { in_march }
import ./march { Period, march, period, wait_until }
import ./requests {
  accept, decline, is_refused, offer, recommends, recommends_forfeit, reserve, rule_forfeit,
  withdraw,
}
import ./setup { Cup, dated, start_cup }

test "a reply is owed only if an offered match can start after it's due" with scenarios {
  cases: List<(List<Period>, Bool)> = [
    ([period("01T10:00", "01T14:00")], false),
    ([period("01T10:00", "01T14:01")], true),
    ([period("01T02:00", "01T05:00"), period("05T18:00", "05T19:00")], true),
  ]

  (times, is_owed) = cases[each(0..cases.size)]
  in_march(() => {
    Cup { owls, rita, first, .. } = start_cup()
    wait_until("01T01:00")
    expect offer(owls, first, times).contains("reply_due") == is_owed
    if is_owed {
      expect rita.get(first).text_at("offers.0.reply_due") == march("01T13:00")
    }

    wait_until("03T00:00")
    expect rita.get(first).int_at("conduct.1.missed_replies") == Int(is_owed)
  })
}

test "a team that doesn't decline a time that's gone has missed no reply" with scenarios {
  foxes_offer = each(true, false)
  in_march(() => {
    Cup { owls, foxes, rita, first, .. } = start_cup()
    wait_until("01T01:00")
    offered = offer(owls, first, [period("01T02:00", "01T06:00")])
    expect offered.status() == 201 and not offered.contains("reply_due")
    if foxes_offer {
      wait_until("01T09:00")
      evenings =
        offer(foxes, first, [period("05T18:00", "05T22:00"), period("06T18:00", "06T22:00")])
      expect evenings.status() == 201
      wait_until("01T10:00")
      expect decline(owls, first, 2).status() == 200
    }

    wait_until("03T00:00")
    shown = rita.get(first)
    expect shown.json_at("conduct.0")
      == `{"team":"Owls","offered_minutes":240,"missed_replies":0,"meets_requirements":true}`
    if foxes_offer {
      expect shown.json_at("conduct.1")
        == `{"team":"Foxes","offered_minutes":480,"missed_replies":0,"meets_requirements":true}`
      expect recommends(shown, "05T18:00", "offered_but_declined")
      expect is_refused(rule_forfeit(rita, first, "Foxes"), 409, "met_requirements")
    } else {
      expect shown.int_at("conduct.1.missed_replies") == 0
      expect recommends_forfeit(shown, "Foxes")
    }
  })
}

test "an offer that needs no reply can still be accepted, declined or withdrawn" with scenarios {
  in_march(() => {
    Cup { owls, foxes, first, .. } = start_cup()
    wait_until("01T01:00")
    for _ in 0..3 {
      expect not offer(owls, first, [period("01T02:00", "01T06:00")]).contains("reply_due")
    }

    expect withdraw(owls, first, 1).status() == 200
    expect decline(foxes, first, 2).status() == 200
    expect accept(foxes, first, 3, march("01T02:00")).text_at("match.status") == "agreed"
  })
}

test "the reply to an early offer is due a reply period after the captains' time begins"
    with scenarios {
  (declined, missed) = each(("08T00:00", 0), ("08T00:01", 1))
  in_march(() => {
    Cup { owls, foxes, first, .. } = start_cup(dated)
    wait_until("01T01:00")
    offered = offer(owls, first, [period("11T18:00", "11T22:00")])
    expect offered.json_at("conduct.0.meets_requirements") == "true"
    expect foxes.get(first).text_at("offers.0.reply_due") == march("08T00:00")

    wait_until(declined)
    expect decline(foxes, first, 1).status() == 200
    wait_until("09T12:00")
    expect foxes.get(first).int_at("conduct.1.missed_replies") == missed
  })
}

// Both teams offer enough. Foxes owe a reply to offer 1 by 13:00, but a broadcast has ruled it out.
fn outrun_by_a_broadcast() -> Cup {
  cup = start_cup()
  wait_until("01T01:00")
  expect offer(cup.owls, cup.first, [period("10T18:00", "10T22:00")]).status() == 201
  expect offer(cup.foxes, cup.first, [period("05T18:00", "05T22:00")]).status() == 201
  expect decline(cup.owls, cup.first, 2).status() == 200
  wait_until("01T02:00")
  expect reserve(cup.olga, cup.final, march("08T18:00")).status() == 201
  cup
}

test "a captain who said yes in time has replied, though the time was refused" with scenarios {
  declines_later = each(false, true)
  in_march(() => {
    Cup { foxes, rita, first, .. } = outrun_by_a_broadcast()
    wait_until("01T13:00")
    expect is_refused(accept(foxes, first, 1, march("10T18:00")), 409, "too_late")

    kill()
    start([])
    expect rita.get(first).text_at("offers.0.tried_at") == march("01T13:00")
    expect not rita.get(first).contains("reply_due")
    if declines_later {
      wait_until("02T09:00")
      expect decline(foxes, first, 1).status() == 200
    }

    wait_until("03T00:00")
    shown = rita.get(first)
    expect shown.text_at("offers.0.tried_at") == march("01T13:00")
    for side in 0..2 {
      expect shown.json_at("conduct.{side}.meets_requirements") == "true"
    }

    expect recommends(shown, "05T18:00", "offered_but_declined")
    expect is_refused(rule_forfeit(rita, first, "Foxes"), 409, "met_requirements")
  })
}

test "saying yes late, or to a start that wasn't offered, is a missed reply" with scenarios {
  is_late = each(false, true)
  in_march(() => {
    Cup { foxes, rita, first, .. } = outrun_by_a_broadcast()
    if is_late {
      wait_until("01T13:01")
      expect is_refused(accept(foxes, first, 1, march("10T18:00")), 409, "too_late")
      expect rita.get(first).text_at("offers.0.tried_at") == march("01T13:01")
    } else {
      wait_until("01T13:00")
      expect is_refused(accept(foxes, first, 1, march("10T21:01")), 409, "not_offered")
      expect not rita.get(first).contains("tried_at")
    }

    wait_until("03T00:00")
    expect rita.get(first).int_at("conduct.1.missed_replies") == 1
    expect recommends_forfeit(rita.get(first), "Foxes")
  })
}

test "a refused acceptance can be sent again under its idempotency key" with scenarios {
  again = each("10T18:00", "10T19:00")
  in_march(() => {
    Cup { olga, foxes, first, final, .. } = outrun_by_a_broadcast()
    keyed = foxes.with_header("idempotency-key", "yes")
    expect accept(keyed, first, 1, march("10T18:00")).body
      == `{"error":"too_late","message":"the match has to finish by 2035-03-08T17:30:00.000Z"}`
    expect olga.delete("{final}/booking").status() == 200
    for _ in 0..2 {
      expect accept(keyed, first, 1, march(again)).text_at("match.booking.start") == march(again)
    }
  })
}

test "whatever fails, a captain who is told that it's too late has their attempt on record"
    with scenarios {
  in_march(() => {
    Cup { foxes, rita, first, .. } = outrun_by_a_broadcast()
    reply = simulate(() => accept(foxes, first, 1, march("10T18:00")))
    if reply.end is :status(409) { expect rita.get(first).contains("tried_at") }
  })
}

test "an acceptance that races a canceled broadcast is either booked or on record" with scenarios {
  in_march(() => {
    Cup { olga, foxes, rita, first, final, .. } = outrun_by_a_broadcast()
    replies = simulate(only: [], () => tasks.map_index(2, i => {
      if i == 0 {
        accept(foxes, first, 1, march("10T18:00"))
      } else {
        olga.delete("{final}/booking")
      }
    }))

    shown = rita.get(first)
    is_booked = shown.text_at("match.status") == "agreed"
    expect replies.map(reply => reply.status()) == [if is_booked { 200 } else { 409 }, 200]
    expect shown.contains("tried_at") != is_booked
  })
}

test "an attempt that races a withdrawal is on record just if it came first" with scenarios {
  in_march(() => {
    Cup { owls, foxes, rita, first, .. } = outrun_by_a_broadcast()
    replies = simulate(only: [], () => tasks.map_index(2, i => {
      if i == 0 { accept(foxes, first, 1, march("10T18:00")) } else { withdraw(owls, first, 1) }
    }))

    shown = rita.get(first)
    code = if shown.contains("tried_at") { "too_late" } else { "withdrawn" }
    expect is_refused(replies[0], 409, code) and replies[1].status() == 200
    expect shown.text_at("offers.0.withdrawn_at") == march("01T02:00")
  })
}
