import ./results
import ./samples { alone, cup, dated, referee, refusal, span, usual_terms }
import ./state { State }

// At minute 9,470, match 0 has missed its hold with referee 0, and can start until 9,520. Referee 1
// could take it too, but has no duty in this tournament.
fn overdue_cup() -> Tournament {
  var made = cup(4)
  results.forfeit(edit made, 1, 1, alone, 600)
  made.referees.push(referee(1))
  made
}

// Draws up a tournament whose first match is held with this referee, for the hour before `finish`.
fn add_cup(edit state: State, id: Str, number: Int, finish: Minute) {
  others = state.others(id, [referee(number)], 9_470)
  rounds = [dated(:winners(1), 1_000, finish)]
  made = cup(2, 1, 20_000, usual_terms, others, 9_470, number, rounds)
  state.tournaments.insert(id, made)
}

test "an overdue match keeps its last time with a referee who has no duty in its tournament" {
  var state = State {}, made = overdue_cup()
  made.referees[0].away = [span(9_520, 9_580)]
  state.tournaments.insert("overdue", made)
  expect refusal(() => add_cup(edit state, "new", 1, 9_590)) == "no_room"
  add_cup(edit state, "new", 1, 9_591)
}

test "two tournaments that share no referee can't take an overdue match's times between them" {
  (first, second) = each((0, 1), (1, 0))
  var state = State {}
  state.tournaments.insert("overdue", overdue_cup())
  add_cup(edit state, "first", first, 9_580)
  expect refusal(() => add_cup(edit state, "second", second, 9_580)) == "no_room"
}

test "a match that has no time left, or whose tournament is over, keeps no other from a referee" {
  var state = State {}, made = overdue_cup()
  for edit person in made.referees { person.away = [span(9_520, 9_580)] }
  state.tournaments.insert("overdue", made)
  add_cup(edit state, "new", 1, 9_580)
  expect state.neighbors("other", made.referees, 9_470).tournaments == [made]
  expect state.neighbors("other", made.referees, 30_000) == Neighbors {}
}
