// These tests break each rule in `State.rules` on purpose. The routes never do, so nothing else
// would notice if a rule were weakened or removed.
import ./spans { Span }

// Returns the name of the rule that `user_id` would break by making this edit, or "".
fn broken_rule(before: State, user_id: Str, make_edit: fn(edit State)) -> Text {
  var after = copy before, tx = saved_state.fake_tx(user_id, Moment.epoch())
  make_edit(edit after)
  saved_state.run_rules(before, after, edit tx)
  if tx.broken_rule is some(rule) { "{rule.text()}" } else { "" }
}

test "only an organizer creates a tournament" {
  cup = Tournament {
    name: "Cup",
    zone: "UTC",
    period: Span { start: 0, finish: 1 },
    teams: [],
    matches: [],
  }

  expect broken_rule(State {}, "ann", state => state.tournaments.insert("cup", cup))
    == "only an organizer creates a tournament"
}
