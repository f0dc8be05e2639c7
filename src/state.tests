// These tests break each rule in `State.rules` on purpose. The routes never do, so nothing else
// would notice if a rule were weakened or removed.
import ./broadcasts
import ./offers { Reply }
import ./results
import ./samples { cup, span }
import ./spans { Minute }
import ./tournament { Booking, Slot }

// Returns the name of the rule that `user_id` would break by making this edit, or "".
fn broken_rule(before: State, user_id: Str, role: Int = 0, make_edit: fn(edit State)) -> Text {
  var after = copy before, tx = saved_state.fake_tx(user_id, Moment.epoch(), role)
  make_edit(edit after)
  saved_state.run_rules(before, after, edit tx)
  if tx.broken_rule is some(rule) { "{rule.text()}" } else { "" }
}

fn holding(tournament: Tournament) -> State {
  var state = State {}
  state.tournaments.insert("cup", tournament)
  state
}

test "only an organizer creates or deletes a tournament" {
  made = cup(2)
  expect broken_rule(State {}, "olga", role: 1, state => state.tournaments.insert("cup", made))
    == ""
  expect broken_rule(State {}, "ann", state => state.tournaments.insert("cup", made))
    == "only an organizer creates or deletes a tournament"
}

test "a tournament is deleted with its offers" {
  var before = holding(cup(2))
  before.offers.put(("cup", 0, 0), [Offer { side: 0, times: [span(1_000, 2_000)], made_at: 0 }])
  expect broken_rule(before, "olga", role: 1, state => state.remove_tournament("cup")) == ""
  expect broken_rule(before, "captain0", state => state.remove_tournament("cup"))
    == "only an organizer creates or deletes a tournament"

  before.remove_tournament("cup")
  expect before.offers.size() == 0
}

test "no referee has two matches at once, in one tournament or in two" {
  var made = cup(4)
  before = holding(made)
  expect broken_rule(before, "olga", role: 1, state => state.tournaments.insert("other", made))
    == "no referee has two matches at once"

  made.matches[0].status = made.matches[1].status
  expect broken_rule(before, "olga", state => state.tournaments.put("cup", made))
    == "no referee has two matches at once"
}

test "captains only add offers and replies of their own" {
  rule = "captains only add offers and replies of their own"
  offer = Offer { side: 0, times: [span(1_000, 2_000)], made_at: 0 }
  declined = Offer { ..offer, reply: Reply { answer: :declined, made_at: 1 } }
  cases: List<(Str, List<Offer>, List<Offer>, Str)> = [
    ("captain0", [], [offer], ""),
    ("captain1", [], [offer], rule),
    ("captain0", [], [declined], rule),
    ("captain1", [offer], [declined], ""),
    ("captain0", [offer], [declined], rule),
    ("referee0", [offer], [declined], rule),
    ("captain1", [declined], [offer], rule),
    ("captain0", [offer], [Offer { ..offer, made_at: -5 }], rule),
    ("captain0", [offer], [], rule),
  ]

  for (user_id, was, saved, broken) in cases {
    var before = holding(cup(2))
    before.offers.put(("cup", 0, 0), was)
    expect broken_rule(before, user_id, state => state.offers.put(("cup", 0, 0), saved)) == broken
  }
}

// Returns the rule that it would break to book a match of a two-team tournament, with no checks.
fn broken_by_booking(at: Size, start: Minute) -> Text {
  var made = cup(2)
  before = holding(made)
  if at > 0 {
    made.matches[0].status = :held(Slot { span: made.span_from(900), referee: 0 })
  }

  slot = Slot { span: made.span_from(start), referee: 0 }
  made.matches[at].status = :booked(Booking { slot, reason: :agreed })
  broken_rule(before, "olga", state => state.tournaments.put("cup", made))
}

test "no match is booked before its feeders can finish and rest" {
  rule = "no match is booked before its feeders can finish and rest"
  expect broken_by_booking(0, 999) == rule and broken_by_booking(0, 1_000) == ""
  expect broken_by_booking(1, 1_089) == rule and broken_by_booking(1, 1_090) == ""
}

test "every slot leaves room for the later rounds" {
  rule = "every slot leaves room for the later rounds"
  expect broken_by_booking(0, 9_761) == rule and broken_by_booking(0, 9_760) == ""
  expect broken_by_booking(2, 9_941) == rule and broken_by_booking(2, 9_940) == ""
}

test "a result is final" {
  var made = cup(2)
  timetable.book(edit made, 0, 1_000, :agreed, [], 0)
  var reversed = copy made
  results.report(edit made, 0, 0, 1_060, [], 1_060)
  results.report(edit reversed, 0, 1, 1_060, [], 1_060)
  expect broken_rule(holding(made), "olga", state => state.tournaments.put("cup", reversed))
    == "a result is final"
}

test "no channel has two matches at once" {
  var made = cup(2), other = cup(2)
  other.referees = [samples.referee(1)]
  broadcasts.reserve(edit made, 1, 5_000, "main", [], [], 0)
  start = each(5_059, 5_060)
  broadcasts.reserve(edit other, 1, start, "main", [], [], 0)
  broken =
    broken_rule(holding(made), "olga", role: 1, state => state.tournaments.insert("other", other))
  expect broken == if start == 5_059 { "no channel has two matches at once" } else { "" }
}

test "no referee has a match while they're away" {
  var made = cup(2)
  before = holding(made)
  made.referees[0].away = [span(9_999, 10_000)]
  expect broken_rule(before, "olga", state => state.tournaments.put("cup", made))
    == "no referee has a match while they're away"
}
