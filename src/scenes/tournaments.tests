// Creating, showing, changing and deleting a tournament.
import json
import server/scenarios { day, wait }
import /src/main { in_march }
import ./march { Window, local, local_period, march, period }
import ./requests { accept, extend, is_refused, offer, put_away }
import ./setup { Cup, Setup, create, far_apart, organizer, path_of, sign_up, start_cup }

test "only an organizer creates a tournament, of distinct teams with real captains" with scenarios {
  in_march(() => {
    (olga, ann, _) = (organizer(), sign_up("ann"), sign_up("bo"))
    expect create(ann, far_apart).status() == 403
    expect create(olga, far_apart).status() == 201

    for (good, bad, field) in [
      (`"bo"`, `"nobody"`, "teams[1].captain"),
      (`"bo"`, `"ANN"`, "teams[1].captain"),
      ("Foxes", "owls", "teams[1].name"),
      ("Asia/Seoul", "Asia/Atlantis", "teams[0].zone"),
      ("03-20", "03-02", "finish"),
      (`["olga"]`, `["ann"]`, "referees[0]"),
      (`["olga"]`, `["olga", "olga"]`, "referees[1]"),
    ] {
      reply = olga.post("/tournaments", json.encode(far_apart).replace(good, bad))
      expect reply.status() == 400 and reply.text_at("field") == field
    }
  })
}

test "a tournament and its bracket are shown only to those who take part" with scenarios {
  in_march(() => {
    (olga, ann, _, stranger) = (organizer(), sign_up("ann"), sign_up("bo"), sign_up("sam"))
    id = create(olga, far_apart).text_at("id")

    for client in [olga, ann] {
      expect client.get("/tournaments").text_at("tournaments.0.id") == id
      shown = client.get("/tournaments/{id}")
      expect shown.int_at("matches.size") == 3 and shown.text_at("matches.1.round") == "final"
      expect shown.text_at("matches.1.sides.1.from") == "loser of match 1"
    }

    expect stranger.get("/tournaments").int_at("tournaments.size") == 0
    expect stranger.get("/tournaments/{id}").status() == 404
  })
}

test "each captain sees times in their team's zone" with scenarios {
  in_march(() => {
    Cup { olga, owls, foxes, path, .. } = start_cup(far_apart)
    expect olga.get(path).text_at("start") == march("02T00:00")
    expect owls.get(path).text_at("start") == "2035-03-02T09:00:00+09:00"
    expect foxes.get(path).text_at("start") == "2035-03-01T19:00:00-05:00"
    expect foxes.get(path).text_at("matches.0.deadline") == "2035-03-02T19:00:00-05:00"
    expect foxes.get(path).text_at("finish") == "2035-03-19T20:00:00-04:00"
  })
}

test "organizers extend a tournament and add referees, who say when they're away" with scenarios {
  in_march(() => {
    Cup { olga, owls, path, .. } = start_cup(far_apart)
    rita = sign_up("rita")
    expect extend(owls, path, local("25T00:00")).status() == 403
    expect extend(olga, path, local("25T00:00")).text_at("matches.2.hold.finish")
      == march("25T00:00")

    expect put_away(rita, path, "rita", []).status() == 404
    expect put_away(owls, path, "ann", []).status() == 403
    expect put_away(olga, path, "ann", []).status() == 400
    expect put_away(olga, path, "rita", []).int_at("referees.size") == 2

    last_day = local_period("24T00:00", "25T00:00")
    expect put_away(rita, path, "olga", [last_day]).status() == 403
    expect put_away(rita, path, "rita", [last_day]).text_at("matches.2.hold.referee") == "olga"
    expect put_away(olga, path, "olga", [last_day]).text_at("matches.2.hold.finish")
      == march("24T00:00")
  })
}

test "after a booking is canceled, the captains begin again" with scenarios {
  in_march(() => {
    Cup { olga, owls, foxes, first, .. } = start_cup(far_apart)
    expect offer(owls, first, [local_period("05T09:00", "05T13:00")]).status() == 201
    expect accept(foxes, first, 1, local("04T20:00")).status() == 200
    wait(3 * day)

    expect foxes.delete("{first}/booking").status() == 403
    expect olga.delete("{first}/booking").text_at("deadline") == march("06T00:00")
    expect foxes.get(first).int_at("offers.size") == 0
      and not foxes.get(first).contains("recommendation")
  })
}

test "deleting a tournament frees its referees" with scenarios {
  in_march(() => {
    Cup { olga, owls, path, .. } = start_cup(far_apart)
    expect owls.delete(path).status() == 403 and olga.delete(path).status() == 204
    expect olga.get(path).status() == 404
    expect create(olga, far_apart).text_at("matches.2.hold.finish") == march("20T00:00")
  })
}

test "tournaments are listed a page at a time" with scenarios {
  in_march(() => {
    Cup { olga, owls, path, .. } = start_cup()
    paths = [path, path_of(create(olga)), path_of(create(olga))]
    page = owls.get("/tournaments?limit=2")
    rest = owls.get("/tournaments?limit=2&from={page.text_at("next").percent_encode()}")
    expect page.int_at("tournaments.size") == 2
    expect rest.int_at("tournaments.size") == 1 and not rest.contains(`"next"`)

    ids = [
      page.text_at("tournaments.0.id"),
      page.text_at("tournaments.1.id"),
      rest.text_at("tournaments.0.id"),
    ]
    expect ids.map(id => "/tournaments/{id}").sorted() == paths.sorted()

    for (limit, status) in [(0, 400), (200, 200), (201, 400)] {
      expect owls.get("/tournaments?limit={limit}").status() == status
    }
  })
}

test "a tournament's zone is for its dates, its referees and teams that have none" with scenarios {
  in_march(() => {
    rounds: List<Window> = [
      Window { round: "winners 1", start: "2035-03-10", finish: "2035-03-12" },
    ]
    Cup { owls, foxes, rita, path, .. } = start_cup(Setup { zone: "Europe/Berlin", rounds })
    for client in [rita, owls, foxes] {
      shown = client.get(path)
      expect shown.text_at("start") == "2035-03-01T00:00:00+01:00"
      expect shown.text_at("finish") == "2035-03-30T00:00:00+02:00"
      for team in 0..2 { expect shown.text_at("teams.{team}.zone") == "Europe/Berlin" }
      expect shown.text_at("matches.0.hold.start") == "2035-03-11T23:00:00+01:00"
      expect shown.text_at("matches.0.deadline") == "2035-03-09T12:00:00+01:00"
    }
  })
}

test "a tournament may have 64 referees, who can still be away" with scenarios {
  in_march(() => {
    Cup { olga, path, .. } = start_cup(Setup { referees: List.filled_by(64, at => "referee{at}") })
    _ = sign_up("rob")
    expect is_refused(put_away(olga, path, "rob", []), 409, "too_many_referees")
    expect put_away(olga, path, "referee63", [period("20T00:00", "21T00:00")]).status() == 200
  })
}
