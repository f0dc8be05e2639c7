// The rounds' windows, and changing them.
import json
import tasks
import server/scenarios { Reply, TestClient, kill, start }
import /src/main { in_march }
import ./march { Period, Window, local, march, period, wait_until, window }
import ./requests {
  accept, extend, is_refused, offer, put_rounds, recommends, report, reserve, rule_default_time,
}
import ./setup {
  Cup, Setup, Team, create, dated, far_apart, final_window, first_window, four_teams, foxes_team,
  owls_in_seoul, path_of, sign_up, start_cup,
}

test "a tournament without windows shows an empty calendar" with scenarios {
  in_march(() => {
    Cup { owls, path, .. } = start_cup(far_apart)
    expect owls.get(path).json_at("rounds") == "[]"
  })
}

test "each round is held at the end of its window, and that outlasts a restart" with scenarios {
  in_march(() => {
    Cup { owls, rita, path, first, .. } = start_cup(dated)
    for _ in 0..2 {
      shown = rita.get(path)
      expect shown.json_at("rounds") == json.encode([first_window, final_window])
      for at, date in ["11", "18", "29"] {
        expect shown.text_at("matches.{at}.hold.start") == march("{date}T23:00")
      }

      expect shown.text_at("matches.0.deadline") == march("09T12:00")
      expect shown.json_at("matches.0.rushed") == "false"
      expect rita.get(first).text_at("earliest_start") == march("10T00:00")
      expect rita.get(first).text_at("latest_finish") == march("12T00:00")
      expect rita.get("{path}/matches/3").text_at("earliest_start") == march("17T01:30")
      expect owls.get(path).text_at("rounds.0.start") == "2035-03-10T09:00:00+09:00"

      kill()
      start([])
    }
  })
}

test "a match is agreed inside its window, may overrun it, and the next waits for its own"
    with scenarios {
  (reported, deadline) = each(("12T00:30", "16T12:00"), ("15T00:00", "17T00:00"))
  in_march(() => {
    Cup { owls, foxes, rita, first, final, .. } = start_cup(dated)
    wait_until("01T01:00")
    expect is_refused(offer(owls, first, [period("09T22:00", "10T02:00")]), 409, "too_early")
    expect is_refused(offer(owls, first, [period("11T21:00", "12T01:00")]), 409, "too_late")
    expect offer(owls, first, [period("11T20:00", "12T00:00")]).status() == 201
    wait_until("01T02:00")
    expect accept(foxes, first, 1, march("11T23:00")).status() == 200

    wait_until(reported)
    expect report(rita, first, "Owls", march("12T00:20")).status() == 200
    expect rita.get(final).text_at("match.deadline") == march(deadline)
    expect rita.get(final).json_at("match.rushed") == "false"
  })
}

test "a window has to hold all of its round's matches" with scenarios {
  in_march(() => {
    Cup { olga, .. } = start_cup(dated)
    (_, _) = (sign_up("cy"), sign_up("di"))
    tight = Setup { teams: four_teams, rounds: [window("winners 1", "10T18:00", "10T19:59")] }
    expect is_refused(create(olga, tight), 409, "no_room")

    made = create(olga, Setup { ..tight, rounds: [window("winners 1", "10T18:00", "10T20:00")] })
    for at, hour in [18, 19] {
      expect made.text_at("matches.{at}.hold.start") == march("10T{hour}:00")
      expect made.text_at("matches.{at}.deadline") == march("10T06:00")
      expect made.json_at("matches.{at}.rushed") == "true"
    }
  })
}

// Calendars that a tournament of two teams refuses, each with the field that's at fault.
const bad_calendars: List<(List<Window>, Text)> = [
  ([window("losers 1", "10T00:00", "12T00:00")], "rounds[0].round"),
  ([final_window, first_window, final_window], "rounds[2].round"),
  ([first_window, window("final", "17T00:00", "31T00:00")], "rounds[1].finish"),
  ([window("final", "17T00:00", "17T00:00")], "rounds[0].finish"),
  ([Window { ..final_window, start: "2035-02-28T23:59:00+00:00" }], "rounds[0].start"),
]

test "a new tournament's windows are for its own rounds, and inside its period" with scenarios {
  in_march(() => {
    Cup { olga, .. } = start_cup(dated)
    for (windows, field) in bad_calendars {
      reply = create(olga, Setup { ..dated, rounds: windows })
      expect reply.status() == 400 and reply.text_at("field") == field
    }

    whole_period = window("final", "01T00:00", "30T00:00")
    expect create(olga, Setup { ..dated, rounds: [whole_period] }).status() == 201
  })
}

test "only an organizer changes the calendar, which may be emptied" with scenarios {
  in_march(() => {
    Cup { olga, owls, rita, path, .. } = start_cup(dated)
    for client in [rita, owls] { expect put_rounds(client, path, []).status() == 403 }
    expect olga.put("{path}/rounds", "\{}").status() == 400
    for (windows, field) in bad_calendars {
      reply = put_rounds(olga, path, windows)
      expect reply.status() == 400 and reply.text_at("field") == field
    }

    emptied = put_rounds(olga, path, [])
    expect emptied.json_at("rounds") == "[]"
    expect emptied.text_at("matches.0.hold.start") == march("29T20:00")
    expect emptied.text_at("matches.0.deadline") == march("09T12:00")
  })
}

test "an organizer who captains a team changes the calendar in their team's zone" with scenarios {
  in_march(() => {
    Cup { olga, rita, .. } = start_cup(dated)
    teams = [Team { ..owls_in_seoul, captain: "olga" }, foxes_team]
    path = path_of(create(olga, Setup { teams: teams, rounds: [] }))
    changed =
      put_rounds(olga, path, [Window { round: "final", start: "2035-03-20", finish: "2035-03-22" }])
    expect changed.text_at("rounds.0.start") == "2035-03-20T00:00:00+09:00"
    expect rita.get(path).text_at("rounds.0.start") == march("19T15:00")
  })
}

// Gives match 1 these dates, and leaves the final its own.
fn move_first(olga: TestClient, path: Str, start: Str, finish: Str) -> Reply {
  put_rounds(olga, path, [window("winners 1", start, finish), final_window])
}

test "a change of calendar has to suit the bookings and leave room, or changes nothing"
    with scenarios {
  in_march(() => {
    Cup { olga, path, .. } = start_cup(dated)
    expect reserve(olga, "{path}/matches/3", march("18T18:00")).status() == 201
    before = olga.get(path).body
    refused: List<(List<Window>, Str)> = [
      ([final_window, window("decider", "20T00:00", "22T00:00")], "round_booked"),
      ([window("final", "18T16:31", "21T00:00")], "round_booked"),
      ([window("final", "09T00:00", "10T02:29")], "no_room"),
    ]

    for (windows, code) in refused {
      expect is_refused(put_rounds(olga, path, [first_window] + windows), 409, code)
      expect olga.get(path).body == before
    }

    taken = put_rounds(olga, path, [first_window, window("final", "18T16:30", "21T00:00")])
    expect taken.status() == 200 and taken.text_at("matches.1.hold.start") == march("18T16:30")
    expect taken.text_at("matches.2.booking.start") == march("18T18:00")
  })
}

test "a match that has missed its window is rescued by widening that, and not by an extension"
    with scenarios {
  in_march(() => {
    Cup { olga, rita, path, first, .. } = start_cup(dated)
    wait_until("09T11:59")
    expect not rita.get(first).contains("recommendation")
    wait_until("09T12:00")
    expect recommends(rita.get(first), "10T00:00", "earliest_open")
    ruled = rule_default_time(rita, first, local("12T18:00"))
    expect is_refused(ruled, 409, "too_late")

    wait_until("12T00:00")
    expect rita.get(first).text_at("recommendation.ruling") == "no_room"
    expect extend(olga, path, "2035-04-05").json_at("rounds")
      == json.encode([first_window, final_window])
    expect rita.get(first).text_at("recommendation.ruling") == "no_room"

    widened = move_first(olga, path, "10T00:00", "14T00:00")
    expect widened.text_at("matches.0.hold.start") == march("13T23:00")
    expect widened.text_at("matches.0.deadline") == march("09T12:00")
    expect rita.get(first).text_at("recommendation.start") == march("12T12:00")
  })
}

test "moving a window up rushes the deadline for good, and offers still count" with scenarios {
  in_march(() => {
    Cup { olga, owls, foxes, rita, path, first, .. } = start_cup(dated)
    wait_until("01T01:00")
    expect offer(owls, first, [period("11T18:00", "11T22:00")]).status() == 201
    wait_until("01T02:00")
    moved = move_first(olga, path, "02T00:00", "04T00:00")
    expect moved.text_at("matches.0.hold.start") == march("03T23:00")

    wait_until("01T03:00")
    expect is_refused(accept(foxes, first, 1, march("11T18:00")), 409, "too_late")
    expect rita.get(first).json_at("conduct.0.meets_requirements") == "true"

    wait_until("01T04:00")
    back = move_first(olga, path, "10T00:00", "12T00:00")
    expect back.text_at("matches.0.hold.start") == march("11T23:00")
    for shown in [moved, back] {
      expect shown.text_at("matches.0.deadline") == march("03T11:00")
      expect shown.json_at("matches.0.rushed") == "true"
    }
  })
}

test "an acceptance at short notice before the reply is due is kept as an attempt" with scenarios {
  in_march(() => {
    Cup { olga, owls, foxes, rita, path, first, .. } = start_cup(dated)
    wait_until("01T00:30")
    expect move_first(olga, path, "02T00:00", "12T00:00").text_at("matches.0.deadline")
      == march("09T12:00")
    wait_until("01T01:00")
    times: List<Period> = [period("02T18:00", "02T22:00"), period("11T18:00", "11T22:00")]
    expect offer(owls, first, times).status() == 201
    expect rita.get(first).text_at("offers.0.reply_due") == march("08T00:00")

    wait_until("02T17:00")
    expect is_refused(accept(foxes, first, 1, march("02T18:00")), 409, "short_notice")
    expect rita.get(first).text_at("offers.0.tried_at") == march("02T17:00")
    wait_until("09T12:00")
    expect rita.get(first).int_at("conduct.1.missed_replies") == 0
  })
}

test "when an acceptance races a change that rules it out, just one is taken" with scenarios {
  in_march(() => {
    Cup { olga, owls, foxes, path, first, .. } = start_cup(dated)
    expect offer(owls, first, [period("11T18:00", "11T22:00")]).status() == 201
    replies = simulate(only: [], () => tasks.map_index(2, i => {
      if i == 0 {
        accept(foxes, first, 1, march("11T18:00"))
      } else {
        move_first(olga, path, "05T00:00", "07T00:00")
      }
    }))

    is_booked = olga.get(first).text_at("match.status") == "agreed"
    (taken, code) = if is_booked { (0, "round_booked") } else { (1, "too_late") }
    expect replies[taken].status() == 200 and is_refused(replies[1 - taken], 409, code)
  })
}
