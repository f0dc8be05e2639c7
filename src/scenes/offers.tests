// Offering times, and accepting them with enough notice.
import json
import tasks
import server/scenarios { Reply, TestClient, day, wait }
import /src/main { in_march }
import ./march { local, local_period, march, period, wait_until }
import ./requests { accept, decline, is_refused, offer, put_away }
import ./setup { Cup, Setup, far_apart, start_cup }

test "an offer is written in one team's zone, and read and declined in the other's" with scenarios {
  in_march(() => {
    Cup { olga, owls, foxes, first, .. } = start_cup(far_apart)
    expect offer(olga, first, [local_period("05T09:00", "05T12:00")]).status() == 403
    expect offer(owls, first, [local_period("02T08:59", "02T12:00")]).text_at("error")
      == "too_early"
    expect offer(owls, first, [local_period("05T09:00", "05T12:00")]).status() == 201

    expect foxes.get(first).text_at("offers.0.times.0.start") == "2035-03-04T19:00:00-05:00"
    expect decline(foxes, first, 1).status() == 200
    expect olga.get(first).text_at("offers.0.reply.answer") == "declined"
  })
}

test "captains see how they stand against the requirements" with scenarios {
  in_march(() => {
    Cup { owls, foxes, first, .. } = start_cup(far_apart)
    expect offer(owls, first, [local_period("05T09:00", "05T12:00")]).status() == 201
    again = offer(owls, first, [local_period("05T10:00", "05T13:00")])
    expect again.json_at("conduct.0")
      == `{"team":"Owls","offered_minutes":240,"missed_replies":0,"meets_requirements":true}`
    expect foxes.get(first).text_at("offers.0.reply_due") == "2035-03-01T07:00:00-05:00"

    expect decline(foxes, first, 1).status() == 200
    wait(day)
    expect foxes.get(first).int_at("conduct.1.missed_replies") == 1
  })
}

test "a booking gets the least busy referee, and absences that touch count as one" with scenarios {
  rob_is_away = each(false, true)
  in_march(() => {
    Cup { olga, owls, foxes, referees, path, first, .. } =
      start_cup(Setup { referees: ["rita", "rob"] })
    for at in 0..3 {
      expect olga.get(path).text_at("matches.{at}.hold.referee") == "rita"
    }

    if rob_is_away {
      shown = put_away(referees[1], path, "rob", [
        period("22T00:00", "23T00:00"),
        period("20T00:00", "21T00:00"),
        period("21T00:00", "21T12:00"),
        period("24T00:00", "25T00:00"),
      ])

      expect shown.json_at("referees.1.away") == json.encode([
        period("20T00:00", "21T12:00"),
        period("22T00:00", "23T00:00"),
        period("24T00:00", "25T00:00"),
      ])
    }

    expect offer(owls, first, [period("05T18:00", "05T22:00")]).status() == 201
    expect accept(foxes, first, 1, march("05T18:00")).text_at("match.booking.referee")
      == if rob_is_away { "rita" } else { "rob" }
  })
}

test "when both captains accept at once, one time is booked" with scenarios {
  in_march(() => {
    Cup { olga, owls, foxes, first, .. } = start_cup(far_apart)
    expect offer(owls, first, [local_period("05T09:00", "05T12:00")]).status() == 201
    expect offer(foxes, first, [local_period("06T09:00", "06T12:00")]).status() == 201

    replies = simulate(only: [], () => tasks.map_index(2, i => {
      if i == 0 {
        accept(foxes, first, 1, local("04T20:00"))
      } else {
        accept(owls, first, 2, local("06T23:00"))
      }
    }))

    expect replies.map(reply => reply.status()).sorted() == [200, 409]
    agreed = if replies[0].status() == 200 { "05T01:00" } else { "06T14:00" }
    expect olga.get(first).text_at("match.booking.start") == march(agreed)
  })
}

test "whatever fails, an acknowledged offer is kept and a retry doesn't repeat it" with scenarios {
  in_march(() => {
    Cup { owls, first, .. } = start_cup(far_apart)
    replies = simulate(() => tasks.map_index(2, i => keyed_offer(owls, first, i)))
    for i, reply in replies {
      if reply.end is :status(201) { expect owls.get(first).contains("2035-03-1{i}T09:00") }
    }

    for i in 0..2 { expect keyed_offer(owls, first, i).status() == 201 }
    expect owls.get(first).int_at("offers.size") == 2
  })
}

fn keyed_offer(captain: TestClient, match_path: Str, i: Int) -> Reply {
  keyed = captain.with_header("idempotency-key", "key-{i}")
  offer(keyed, match_path, [local_period("1{i}T09:00", "1{i}T13:00")])
}

test "whatever fails, an acceptance and its booking are saved together" with scenarios {
  in_march(() => {
    Cup { owls, foxes, first, .. } = start_cup(far_apart)
    expect offer(owls, first, [local_period("05T09:00", "05T13:00")]).status() == 201
    reply = simulate(() => accept(foxes, first, 1, local("04T20:00")))

    shown = owls.get(first)
    is_booked = shown.text_at("match.status") == "agreed"
    expect shown.contains("accepted") == is_booked
    if reply.end is :status(200) { expect is_booked }
  })
}

test "an old offer can't be accepted at less than a reply period's notice" with scenarios {
  when = each("02T06:01", "02T17:59")
  in_march(() => {
    Cup { owls, foxes, first, .. } = start_cup()
    wait_until("01T01:00")
    expect offer(owls, first, [period("02T18:00", "02T22:00")]).status() == 201
    wait_until(when)
    before = foxes.get(first).body
    expect is_refused(accept(foxes, first, 1, march("02T18:00")), 409, "short_notice")
    expect foxes.get(first).body == before
    if when == "02T06:01" {
      expect accept(foxes, first, 1, march("02T18:01")).text_at("match.status") == "agreed"
    }
  })
}

test "short notice after the reply was due saves nothing, so a full disk makes no difference"
    with scenarios {
  in_march(() => {
    Cup { owls, foxes, first, .. } = start_cup()
    expect offer(owls, first, [period("02T18:00", "02T22:00")]).status() == 201
    wait_until("02T17:00")
    scenarios.set_disk_fault(:full)
    expect is_refused(accept(foxes, first, 1, march("02T18:00")), 409, "short_notice")
    scenarios.set_disk_fault(:ok)
  })
}

test "an offer can be accepted at any notice until its reply is due" with scenarios {
  is_late = each(false, true)
  in_march(() => {
    Cup { owls, foxes, first, .. } = start_cup()
    wait_until("01T01:00")
    expect offer(owls, first, [period("01T13:30", "01T17:30")]).status() == 201
    wait_until(if is_late { "01T13:01" } else { "01T13:00" })
    reply = accept(foxes, first, 1, march("01T13:30"))
    if is_late {
      expect is_refused(reply, 409, "short_notice")
    } else {
      expect reply.text_at("match.booking.start") == march("01T13:30")
    }
  })
}
