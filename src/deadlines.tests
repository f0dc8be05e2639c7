import ./broadcasts
import ./changes
import ./results
import ./samples { alone, cup, dated, usual_terms }
import ./tournament { Terms }

test "the time to agree runs from when both teams are known" {
  var made = cup(2)
  expect made.matches.map(game => game.deadline) == [Deadline { at: 500 }, none, none]

  timetable.book(edit made, 0, 1_000, :agreed, [], 0)
  results.report(edit made, 0, 0, 1_060, alone, 1_200)
  expect made.matches[1].deadline == Deadline { at: 1_700 }
}

test "a deadline leaves notice of the hold, and is rushed if that cuts it short" {
  // The first match is held at 9,760.
  expect cup(2, terms: Terms {
    ..usual_terms,
    agree_minutes: 9_660,
    offer_minutes: 60,
  }).matches[0].deadline == Deadline { at: 9_660 }

  expect cup(2, terms: Terms {
    ..usual_terms,
    agree_minutes: 9_661,
    offer_minutes: 60,
  }).matches[0].deadline == Deadline { at: 9_660, is_rushed: true }
}

test "a deadline is rushed if the match's room is smaller than a team has to offer" {
  // The first match's room is from 1,000 to 180 minutes before the end.
  expect cup(2, finish: 1_420).matches[0].deadline == Deadline { at: 500 }
  expect cup(2, finish: 1_419).matches[0].deadline == Deadline { at: 500, is_rushed: true }
}

test "a reservation can rush a deadline, but not one that has passed" {
  var made = cup(2)
  now = each(499, 500)
  broadcasts.reserve(edit made, 1, 1_100, "main", [], alone, now)
  expect made.matches[0].deadline == Deadline { at: 500, is_rushed: now == 499 }
}

fn first_deadline(start: Minute, finish: Minute, now: Minute) -> Deadline? {
  cup(2, now: now, rounds: [dated(:winners(1), start, finish)]).matches[0].deadline
}

test "a deadline waits until a reply period before its round's window" {
  expect first_deadline(2_000, 3_000, 1_399) == Deadline { at: 1_900, time_begins: 1_400 }
  expect first_deadline(2_000, 3_000, 1_400) == Deadline { at: 1_900 }
  expect first_deadline(2_000, 3_000, 1_401) == Deadline { at: 1_901 }

  // It's then brought forward or rushed like any other.
  expect first_deadline(2_000, 3_000, 2_400) == Deadline { at: 2_840, is_rushed: true }
  expect first_deadline(2_000, 2_239, 0)
    == Deadline { at: 1_900, is_rushed: true, time_begins: 1_400 }
}

test "a round without a window doesn't wait for the period, or for another round's window" {
  expect cup(2, rounds: [dated(:final, 2_000, 3_000)]).matches[0].deadline == Deadline { at: 500 }
}

test "after a cancellation, the deadline waits for the window again" {
  var made = cup(2, rounds: [dated(:winners(1), 2_000, 3_000)])
  timetable.book(edit made, 0, 2_000, :agreed, [], 0)
  changes.cancel_booking(edit made, 0, alone, 700)
  expect made.matches[0].deadline == Deadline { at: 1_900, time_begins: 1_400 }
}
