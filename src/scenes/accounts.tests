// Joining, logging in and out, and changing a password.
import random
import tasks
import server/scenarios { anonymous, as_user, kill, start }
import /src/main { in_march }
import ./march { local_period }
import ./requests { change_password, is_refused, join_as, log_in, offer, put_away }
import ./setup {
  Cup, Setup, Team, create, far_apart, foxes_team, organizer, owls_team, sign_up, start_cup,
}

test "an email address is refused as a name" with scenarios {
  in_march(() => {
    reply = join_as("ann@example.com")
    expect reply.status() == 400 and reply.text_at("field") == "name"
    expect log_in("ann@example.com", "a long password").status() == 401
    expect join_as("@ann").status() == 200
  })
}

test "whoever can join can be made a captain and a referee" (seed: u64) with scenarios {
  in_march(() => {
    var rng = random.new(seed)
    Cup { olga, path, .. } = start_cup(far_apart)
    pieces: List<Str> = ["x", "É", "İ", "ß", "7", "🦉", " ", "@", ".", "/", "%", "+", "?", "\""]
    for size in 1..6 {
      name = List.filled_by(size, _ => pieces[rng.below(pieces.size)]).join("")
      joined = join_as(name)
      if joined.status() is 400 | 409 { continue }

      shown = joined.text_at("name")
      made = create(olga, Setup {
        ..far_apart,
        teams: [Team { ..owls_team, captain: name }, foxes_team],
      })

      expect made.text_at("teams.0.captain") == shown
      expect put_away(olga, path, name, []).status() == 200
    }
  })
}

test "a new password ends the old one and every earlier session, even after a restart"
    with scenarios {
  in_march(() => {
    (_, _, earlier) = (sign_up("ann"), sign_up("bo"), [organizer(), organizer()])
    shown = log_in("olga", "olga password")
    changed = change_password(earlier[0], "olga password", "a better secret")
    expect changed.status() == 200
    expect changed.body == shown.body.replace(shown.text_at("token"), changed.text_at("token"))

    // The server restarts with the old one as ORGANIZER_PASSWORD.
    for _ in 0..2 {
      expect create(as_user("olga").with_login(changed), far_apart).status() == 201
      for session in earlier { expect session.get("/tournaments").status() == 401 }
      expect log_in("olga", "olga password").status() == 401
      expect log_in("olga", "a better secret").status() == 200
      kill()
      start([])
    }
  })
}

test "a change of password that's refused changes nothing" with scenarios {
  in_march(() => {
    (olga, spare) = (organizer(), organizer())
    expect change_password(anonymous(), "olga password", "a better secret").status() == 401
    expect is_refused(
      change_password(olga, "a wrong guess", "a better secret"),
      403,
      "bad_password",
    )
    expect olga.post("/password", `{"old_password":"olga password"}`).status() == 400
    expect olga.post("/password", `{"new_password":"a better secret"}`).status() == 400
    for weak in ["", "7 chars", "password", "x".repeat(4_097)] {
      joined = join_as("sam", weak)
      expect joined.status() == 400
      expect is_refused(change_password(olga, "olga password", weak), 400, joined.text_at("error"))
    }

    for session in [olga, spare] { expect session.get("/tournaments").status() == 200 }
    expect log_in("olga", "a better secret").status() == 401
    expect log_in("olga", "olga password").status() == 200
  })
}

test "a captain who changes their password by a form still speaks for their team" with scenarios {
  in_march(() => {
    Cup { owls, foxes, first, .. } = start_cup(far_apart)
    changed =
      owls.post("/password", "old_password=ann+password&new_password=a+better+secret", :form)
    offered = offer(as_user("ann").with_login(changed), first, [local_period("05", "06")])
    expect offered.text_at("offers.0.team") == "Owls"
    expect owls.get(first).status() == 401 and foxes.get(first).status() == 200
  })
}

test "a login that races a change of password leaves no session on the old one" with scenarios {
  in_march(() => {
    olga = organizer()
    replies = simulate(only: [], () => tasks.map_index(2, i => {
      if i == 0 {
        change_password(olga, "olga password", "a better secret")
      } else {
        log_in("olga", "olga password")
      }
    }))

    expect replies[0].status() == 200
    if replies[1].status() != 401 {
      expect as_user("thief").with_login(replies[1]).get("/tournaments").status() == 401
    }
  })
}

test "when two sessions change the password at once, just one is taken" with scenarios {
  in_march(() => {
    (sessions, secrets) = ([organizer(), organizer()], ["a better secret", "the other secret"])
    replies = simulate(
      only: [],
      () => tasks.map_index(2, i => change_password(sessions[i], "olga password", secrets[i])),
    )
    expect replies.count(reply => reply.status() == 200) == 1
    for i, reply in replies {
      expect (log_in("olga", secrets[i]).status() == 200) == (reply.status() == 200)
    }
  })
}

test "logging out ends just that session, even after a restart" with scenarios {
  in_march(() => {
    Cup { owls, path, .. } = start_cup()
    other = as_user("ann").with_login(log_in("ann", "ann password"))
    expect owls.post("/logout", "").status() == 204
    for _ in 0..2 {
      expect owls.get(path).status() == 401 and other.get(path).status() == 200
      kill()
      start([])
    }
  })
}
