// These tests break each rule in rules/ on purpose, in the order of `State.rules`. The routes never
// do, so nothing else would notice if a rule were weakened or removed.
import error
import ./broadcasts
import ./changes
import ./deadlines
import ./offers { Reply }
import ./results
import ./samples { alone, cup, dated, span }
import ./spans { Minute }
import ./tournament { Booking, Slot }

// Returns the name of the rule that `user_id` would break by making this edit, or "".
fn broken_rule(
  before: State,
  user_id: Str,
  role: Int = 0,
  now: Minute = 0,
  make_edit: fn(edit State),
) -> Text {
  var after = copy before, tx = saved_state.fake_tx(user_id, spans.moment_of(now), role)
  make_edit(edit after)
  saved_state.run_rules(before, after, edit tx)
  if tx.broken_rule is some(rule) { "{rule.text()}" } else { "" }
}

fn holding(tournament: Tournament) -> State {
  var state = State {}
  state.tournaments.insert("cup", tournament)
  state
}

// Returns the rule that it would break to change a stored tournament like this.
fn broken_by(
  made: Tournament,
  now: Minute = 0,
  change: fn(edit Tournament) fails error.Error,
) -> Text {
  var changed = copy made
  change(edit changed)
  broken_rule(holding(made), "olga", now: now, state => state.tournaments.put("cup", changed))
}

// Setup

test "only an organizer creates or deletes a tournament" {
  made = cup(2)
  expect broken_rule(State {}, "olga", role: 1, state => state.tournaments.insert("cup", made))
    == ""
  expect broken_rule(State {}, "ann", state => state.tournaments.insert("cup", made))
    == "only an organizer creates or deletes a tournament"
}

test "a tournament is deleted with its offers" {
  var before = holding(cup(2))
  before.offers.put(("cup", 0, 0), [Offer { side: 0, times: [span(1_000, 2_000)], made_at: 0 }])
  expect broken_rule(before, "olga", role: 1, state => state.remove_tournament("cup")) == ""
  expect broken_rule(before, "captain0", state => state.remove_tournament("cup"))
    == "only an organizer creates or deletes a tournament"

  before.remove_tournament("cup")
  expect before.offers.size() == 0
}

test "only an organizer changes the calendar, and that moves no booking" {
  rule = "only an organizer changes the calendar, and that moves no booking"
  var made = cup(2)
  timetable.book(edit made, 0, 2_000, :agreed, [], 0)
  var changed = copy made
  changes.set_rounds(edit changed, [dated(:final, 5_000, 6_000)], alone, 0)
  expect broken_rule(holding(made), "olga", 1, it => it.tournaments.put("cup", changed)) == ""
  expect broken_rule(holding(made), "referee0", it => it.tournaments.put("cup", changed)) == rule

  changes.cancel_booking(edit changed, 0, alone, 0)
  if each(false, true) { timetable.book(edit changed, 0, 2_001, :agreed, [], 0) }
  expect broken_rule(holding(made), "olga", 1, it => it.tournaments.put("cup", changed)) == rule
}

test "the teams, terms and bracket are fixed, and the period only grows" {
  rule = "the teams, terms and bracket are fixed, and the period only grows"
  var made = cup(4)
  made.period.finish = 11_000
  expect broken_by(made, it => it.period.finish += 1) == ""
  expect broken_by(made, it => it.period.finish -= 1) == rule
  expect broken_by(made, it => it.period.start += 1) == rule
  expect broken_by(made, it => it.terms.offer_minutes += 1) == rule
  expect broken_by(made, it => it.teams.swap(0, 1)) == rule
  expect broken_by(made, it => it.matches[0].sources = [:seed(3), :seed(0)]) == rule
}

// Slots

test "no referee has two matches at once, in one tournament or in two" {
  var made = cup(4)
  before = holding(made)
  expect broken_rule(before, "olga", role: 1, state => state.tournaments.insert("other", made))
    == "no referee has two matches at once"

  made.matches[0].status = made.matches[1].status
  expect broken_rule(before, "olga", state => state.tournaments.put("cup", made))
    == "no referee has two matches at once"
}

test "no referee has a match while they're away" {
  var made = cup(2)
  before = holding(made)
  made.referees[0].away = [span(9_999, 10_000)]
  expect broken_rule(before, "olga", state => state.tournaments.put("cup", made))
    == "no referee has a match while they're away"
}

test "no channel has two matches at once" {
  var made = cup(2), other = cup(2)
  other.referees = [samples.referee(1)]
  broadcasts.reserve(edit made, 1, 5_000, "main", [], alone, 0)
  start = each(5_059, 5_060)
  broadcasts.reserve(edit other, 1, start, "main", [], alone, 0)
  broken =
    broken_rule(holding(made), "olga", role: 1, state => state.tournaments.insert("other", other))
  expect broken == if start == 5_059 { "no channel has two matches at once" } else { "" }
}

// Returns the rule that it would break to book a match of a two-team tournament, with no checks.
fn broken_by_booking(at: Size, start: Minute) -> Text {
  var made = cup(2)
  before = holding(made)
  if at > 0 {
    made.matches[0].status = :held(Slot { span: made.span_from(900), referee: 0 })
  }

  slot = Slot { span: made.span_from(start), referee: 0 }
  made.matches[at].status = :booked(Booking { slot, reason: :agreed })
  deadlines.update(edit made, 0)
  broken_rule(before, "olga", state => state.tournaments.put("cup", made))
}

test "no match is booked before its feeders can finish and rest" {
  rule = "no match is booked before its feeders can finish and rest"
  expect broken_by_booking(0, 999) == rule and broken_by_booking(0, 1_000) == ""
  expect broken_by_booking(1, 1_089) == rule and broken_by_booking(1, 1_090) == ""
}

test "every slot leaves room for the later rounds" {
  rule = "every slot leaves room for the later rounds"
  expect broken_by_booking(0, 9_761) == rule and broken_by_booking(0, 9_760) == ""
  expect broken_by_booking(2, 9_941) == rule and broken_by_booking(2, 9_940) == ""
}

test "no match is booked outside its round's window" {
  made = cup(2, rounds: [dated(:winners(1), 2_000, 3_000)])
  cases: List<(Minute, Str)> = [
    (1_999, "no match is booked before its feeders can finish and rest"),
    (2_000, ""),
    (2_940, ""),
    (2_941, "every slot leaves room for the later rounds"),
  ]

  for (start, rule) in cases {
    booking = Booking { slot: Slot { span: made.span_from(start), referee: 0 }, reason: :agreed }
    expect broken_by(made, it => it.matches[0].status = :booked(booking)) == rule
  }
}

// Results

test "a result is final" {
  var made = cup(2)
  timetable.book(edit made, 0, 1_000, :agreed, [], 0)
  var reversed = copy made
  results.report(edit made, 0, 0, 1_060, alone, 1_060)
  results.report(edit reversed, 0, 1, 1_060, alone, 1_060)
  expect broken_rule(holding(made), "olga", state => state.tournaments.put("cup", reversed))
    == "a result is final"
}

test "no captain decides their own team's match, whatever their role" {
  var made = cup(4)
  timetable.book(edit made, 0, 1_000, :agreed, [], 0)
  var decided = copy made
  results.report(edit decided, 0, 0, 1_060, alone, 1_060)
  for (user_id, plays) in [("captain0", true), ("captain3", true), ("captain1", false)] {
    broken = broken_rule(holding(made), user_id, 1, 1_060, it => it.tournaments.put("cup", decided))
    expect broken == if plays { "no captain decides their own team's match" } else { "" }
  }

  // Older data may have such a result, and its captain can still make other changes.
  var extended = copy decided
  extended.period.finish += 1
  expect broken_rule(
    holding(decided),
    "captain0",
    1,
    1_060,
    it => it.tournaments.put("cup", extended),
  ) == ""
}

test "a team is out after its second loss, and not before" {
  rule = "a team is out after its second loss, and not before"
  var made = cup(2)
  timetable.book(edit made, 0, 1_000, :agreed, [], 0)
  results.report(edit made, 0, 0, 1_060, alone, 1_060)
  timetable.book(edit made, 1, 2_000, :agreed, [], 1_060)

  // The final's winner is side 0, which is unbeaten, or side 1, which has lost once.
  winner: Side = each(0, 1)
  expect broken_by(made, now: 2_060, it => results.report(edit it, 1, winner, 2_060, alone, 2_060))
    == ""
  expect broken_by(made, now: 2_060, it => {
    results.report(edit it, 1, winner, 2_060, alone, 2_060)
    it.matches[2].status = if winner == 0 { made.matches[2].status } else { :not_needed }
  }) == rule
}

test "a result is between the match's own teams" {
  for (winner, loser) in [(0, 1), (1, 3), (0, 0)] {
    outcome = Outcome { winner, loser, finish: 600, played: none }
    expect broken_by(cup(4), it => it.matches[0].status = :decided(outcome))
      == "a team is out after its second loss, and not before"
  }
}

// Offers

test "captains only add offers and replies of their own" {
  rule = "captains only add offers and replies of their own"
  offer = Offer { side: 0, times: [span(1_000, 2_000)], made_at: 0 }
  declined = Offer { ..offer, reply: Reply { answer: :declined, made_at: 0 } }
  tried = Offer { ..offer, tried_at: 0 }
  withdrawn = Offer { ..offer, withdrawn_at: 0 }
  cases: List<(Str, List<Offer>, List<Offer>, Str)> = [
    ("captain0", [], [offer], ""),
    ("captain1", [], [offer], rule),
    ("captain0", [], [declined], rule),
    ("captain1", [offer], [declined], ""),
    ("captain0", [offer], [declined], rule),
    ("referee0", [offer], [declined], rule),
    ("captain1", [declined], [offer], rule),
    ("captain0", [offer], [Offer { ..offer, made_at: -5 }], rule),
    ("captain0", [offer], [], rule),
    ("captain1", [offer], [tried], ""),
    ("captain0", [offer], [tried], rule),
    ("captain0", [], [tried], rule),
    ("captain1", [tried], [offer], rule),
    ("captain1", [tried], [declined], rule),
    ("captain1", [declined], [Offer { ..declined, tried_at: 0 }], rule),
    ("captain1", [Offer { ..offer, tried_at: -1 }], [tried], rule),
    ("captain1", [Offer { ..offer, tried_at: 1 }], [tried], ""),
    ("captain0", [offer], [withdrawn], ""),
    ("captain0", [tried], [Offer { ..tried, withdrawn_at: 0 }], ""),
    ("captain1", [offer], [withdrawn], rule),
    ("referee0", [offer], [withdrawn], rule),
    ("captain0", [], [withdrawn], rule),
    ("captain0", [withdrawn], [offer], rule),
    ("captain0", [tried], [withdrawn], rule),
    ("captain0", [declined], [Offer { ..declined, withdrawn_at: 0 }], rule),
    ("captain0", [Offer { ..offer, withdrawn_at: -1 }], [withdrawn], rule),
    ("captain1", [withdrawn], [Offer { ..declined, withdrawn_at: 0 }], rule),
    ("captain1", [withdrawn], [Offer { ..tried, withdrawn_at: 0 }], rule),
  ]

  for (user_id, was, saved, broken) in cases {
    var before = holding(cup(2))
    before.offers.put(("cup", 0, 0), was)
    expect broken_rule(before, user_id, state => state.offers.put(("cup", 0, 0), saved)) == broken
  }
}

test "offers and replies are recorded where and when they're made" {
  rule = "offers and replies are recorded where and when they're made"
  offer = Offer { side: 0, times: [span(1_000, 10_000)], made_at: 7 }
  declined = Offer { ..offer, reply: Reply { answer: :declined, made_at: 9 } }
  cases: List<(Str, Minute, Int, List<Offer>, Offer, Str)> = [
    ("captain0", 7, 0, [], offer, ""),
    ("captain0", 8, 0, [], offer, rule),
    ("captain0", 7, 1, [], offer, rule),
    ("captain0", 7, 0, [], Offer { ..offer, times: [span(1_000, 10_001)] }, rule),
    ("captain1", 9, 0, [offer], declined, ""),
    ("captain1", 10, 0, [offer], declined, rule),
    ("captain1", 9, 0, [offer], Offer { ..offer, tried_at: 9 }, ""),
    ("captain1", 10, 0, [offer], Offer { ..offer, tried_at: 9 }, rule),
    ("captain0", 9, 0, [offer], Offer { ..offer, withdrawn_at: 9 }, ""),
    ("captain0", 10, 0, [offer], Offer { ..offer, withdrawn_at: 9 }, rule),
  ]

  for (user_id, now, cancellations, was, saved, broken) in cases {
    var before = holding(cup(2))
    before.offers.put(("cup", 0, cancellations), was)
    expect broken_rule(
      before,
      user_id,
      now: now,
      state => state.offers.put(("cup", 0, cancellations), [saved]),
    ) == broken
  }
}

test "offers are set aside only when a booking is canceled" {
  rule = "offers are set aside only when a booking is canceled"
  var made = cup(2)
  expect broken_by(made, it => it.matches[0].cancellations += 1) == rule

  timetable.book(edit made, 0, 1_000, :agreed, [], 0)
  expect broken_by(made, it => it.matches[0].cancellations += 1) == rule
  expect broken_by(made, now: 9, it => changes.cancel_booking(edit it, 0, alone, 9)) == ""
}

// Deadlines

const unfair_deadline = "a deadline gives the captains their full chance, or is rushed"

test "a deadline is set by the terms, and moves only to be rushed before it has passed" {
  cases: List<(Deadline?, Deadline?, Minute, Bool)> = [
    (none, Deadline { at: 510 }, 10, true),
    (none, Deadline { at: 509 }, 10, false),
    (none, none, 10, false),
    (Deadline { at: 500 }, none, 10, false),
    (Deadline { at: 500 }, Deadline { at: 499 }, 10, false),
    (Deadline { at: 500 }, Deadline { at: 11, is_rushed: true }, 10, true),
    (Deadline { at: 500 }, Deadline { at: 10, is_rushed: true }, 10, false),
    (Deadline { at: 500 }, Deadline { at: 501, is_rushed: true }, 10, false),
    (Deadline { at: 500 }, Deadline { at: 500, is_rushed: true }, 500, false),
    (Deadline { at: 500, is_rushed: true }, Deadline { at: 500 }, 10, false),
  ]

  for (was, saved, now, is_fair) in cases {
    var made = cup(2)
    made.matches[0].deadline = was
    broken = broken_by(made, now: now, it => {
      it.matches[0].deadline = saved
      it.period.finish += 1
    })

    expect broken == if is_fair { "" } else { unfair_deadline }
  }

  expect broken_by(cup(2), it => it.matches[1].deadline = Deadline { at: 500 }) == unfair_deadline
}

test "the captains' time begins as their window calls for, and never moves" {
  waiting = Deadline { at: 1_900, time_begins: 1_400 }
  cases: List<(Deadline?, Deadline, Bool)> = [
    (none, waiting, true),
    (none, Deadline { at: 500 }, false),
    (none, Deadline { at: 1_900 }, false),
    (none, Deadline { at: 1_899, time_begins: 1_399 }, false),
    (waiting, Deadline { ..waiting, at: 600, is_rushed: true }, true),
    (waiting, Deadline { at: 600, is_rushed: true }, false),
  ]

  for (was, saved, is_fair) in cases {
    var made = cup(2, rounds: [dated(:winners(1), 2_000, 3_000)])
    made.matches[0].deadline = was
    expect broken_by(made, it => it.matches[0].deadline = saved)
      == if is_fair { "" } else { unfair_deadline }
  }
}

// Moves the holds of a two-team tournament's first match and final, and leaves the deadline alone.
fn move_holds(edit made: Tournament, first: Minute, final: Minute) {
  made.matches[0].status = :held(Slot { span: made.span_from(first), referee: 0 })
  made.matches[1].status = :held(Slot { span: made.span_from(final), referee: 0 })
}

test "a change that takes the captains' room has to rush their deadline" {
  var made = cup(2)
  expect broken_by(made, it => move_holds(edit it, 1_000, 1_270)) == ""
  expect broken_by(made, it => move_holds(edit it, 999, 1_270)) == unfair_deadline
  expect broken_by(made, it => move_holds(edit it, 1_000, 1_269)) == unfair_deadline
  expect broken_by(cup(2, now: 401), now: 401, it => move_holds(edit it, 1_000, 1_270))
    == unfair_deadline

  // That's allowed once the deadline has passed, and stays so if the clock is set back.
  expect broken_by(made, now: 500, it => move_holds(edit it, 1_000, 1_269)) == ""
  move_holds(edit made, 1_000, 1_269)
  expect broken_by(made, now: 499, it => it.period.finish += 1) == ""
}

test "no team forfeits on a rushed deadline, but one that already did can be played on from" {
  var made = cup(2)
  expect broken_by(made, now: 500, it => results.forfeit(edit it, 0, 1, alone, 500)) == ""
  made.matches[0].deadline = Deadline { at: 500, is_rushed: true }
  expect broken_by(made, now: 500, it => results.forfeit(edit it, 0, 1, alone, 500))
    == "no team forfeits on a rushed deadline"

  results.forfeit(edit made, 0, 1, alone, 500)
  expect broken_by(made, now: 1_000, it => results.forfeit(edit it, 1, 1, alone, 1_000)) == ""
}
