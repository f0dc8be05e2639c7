// Rulings on missed deadlines, and results.
import server/scenarios { day, wait }
import /src/main { in_march }
import ./march { local, local_period, march, period, wait_until }
import ./requests {
  accept, is_refused, offer, put_away, recommends_forfeit, report, rule_default_time, rule_forfeit,
}
import ./setup { Cup, Setup, Team, far_apart, foxes_team, owls_team, start_cup }

test "when the deadline passes, the referee is shown a recommendation" with scenarios {
  in_march(() => {
    Cup { olga, owls, path, first, .. } = start_cup(far_apart)
    expect offer(owls, first, [local_period("05T09:00", "05T13:00")]).status() == 201
    expect not olga.get(first).contains("recommendation")

    wait(2 * day)
    expect olga.get(path).text_at("matches.0.status") == "awaiting_ruling"
    expect recommends_forfeit(olga.get(first), "Foxes")
  })
}

test "a referee rules a forfeit, and then a default time" with scenarios {
  in_march(() => {
    Cup { olga, owls, foxes, first, final, .. } = start_cup(far_apart)
    expect offer(owls, first, [local_period("05T09:00", "05T13:00")]).status() == 201
    wait(2 * day)
    expect rule_forfeit(owls, first, "Foxes").status() == 403
    expect olga.post("{first}/ruling", "\{}").status() == 400
    expect rule_forfeit(olga, first, "Owls").text_at("error") == "met_requirements"
    expect rule_forfeit(olga, first, "Foxes").text_at("status") == "forfeited"

    expect offer(owls, final, [local_period("08T09:00", "08T13:00")]).status() == 201
    expect offer(foxes, final, [local_period("07T21:00", "08T02:00")]).status() == 201
    wait(2 * day)
    start = olga.get(final).text_at("recommendation.start")
    expect start == march("08T02:00")
    expect rule_default_time(olga, final, start).status() == 200
    expect owls.get(final).text_at("match.booking.start") == "2035-03-08T11:00:00+09:00"
  })
}

test "a deadline that was cut short shows it, and no team forfeits on it" with scenarios {
  in_march(() => {
    Cup { rita, path, first, .. } = start_cup()
    before = rita.get(first)
    wait_until("01T01:00")
    mistyped = local_period("01T06:00", "30T00:00")
    expect put_away(rita, path, "rita", [mistyped]).status() == 200
    wait_until("01T01:05")
    expect put_away(rita, path, "rita", []).status() == 200
    expect is_refused(rule_forfeit(rita, first, "Foxes"), 409, "rushed")

    shown = rita.get(first)
    expect before.json_at("match.rushed") == "false" and shown.json_at("match.rushed") == "true"
    expect before.text_at("match.deadline") == march("03T00:00")
    expect shown.text_at("match.deadline") == march("01T01:01")
    expect shown.text_at("recommendation.start") == march("01T13:05")
    expect rita.get(path).json_at("matches.0.rushed") == "true"
    expect not rita.get(path).json_at("matches.1").contains("rushed")

    ruled = rule_default_time(rita, first, local("01T01:06"))
    expect ruled.text_at("status") == "default_time" and not ruled.contains("rushed")
  })
}

test "two wins take a two-team tournament" with scenarios {
  in_march(() => {
    Cup { olga, owls, foxes, path, .. } = start_cup(far_apart)
    for (number, date) in [(1, "03"), (2, "06")] {
      game = "{path}/matches/{number}"
      expect offer(owls, game, [local_period("{date}T09:00", "{date}T12:00")]).status() == 201
      expect accept(foxes, game, 1, "2035-03-{date}T01:00:00Z").status() == 200
      expect report(olga, game, "Foxes", local("{date}T02:00")).text_at("error") == "bad_finish"

      wait(3 * day)
      expect report(foxes, game, "Foxes", local("{date}T02:00")).status() == 403
      expect report(olga, game, "Bears", local("{date}T02:00")).status() == 400
      expect report(olga, game, "Foxes", local("{date}T02:00")).text_at("status") == "played"
    }

    shown = owls.get(path)
    expect shown.text_at("champion") == "Foxes" and shown.json_at("teams.0.eliminated") == "true"
    expect shown.text_at("matches.2.status") == "not_needed"
  })
}

test "an organizer can't report their own team's match, but its referee can" with scenarios {
  in_march(() => {
    Cup { olga, foxes, rita, first, .. } =
      start_cup(Setup { teams: [Team { ..owls_team, captain: "olga" }, foxes_team] })
    expect offer(olga, first, [period("02T18:00", "02T22:00")]).status() == 201
    expect accept(foxes, first, 1, march("02T18:00")).status() == 200
    wait_until("02T19:00")
    for captain in [olga, foxes] {
      for winner in ["Owls", "Foxes"] {
        expect is_refused(report(captain, first, winner, march("02T19:00")), 403, "own_match")
      }
    }

    expect report(rita, first, "Owls", march("02T19:00")).text_at("winner") == "Owls"
  })
}

test "an organizer who captains a team can still report another match" with scenarios {
  in_march(() => {
    // Olga's team has a bye.
    teams = [Team { name: "Hares", captain: "olga" }] + far_apart.teams
    Cup { olga, captains, first, .. } = start_cup(Setup { ..far_apart, teams, referees: ["rita"] })
    (ann, bo) = (captains[1], captains[2])
    expect offer(ann, first, [local_period("03T09:00", "03T12:00")]).status() == 201
    expect accept(bo, first, 1, "2035-03-03T01:00:00Z").status() == 200
    wait_until("03T09:00")
    expect report(olga, first, "Owls", local("03T02:00")).text_at("winner") == "Owls"
  })
}
