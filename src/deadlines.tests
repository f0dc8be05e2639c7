import ./broadcasts
import ./results
import ./samples { cup, usual_terms }
import ./tournament { Terms }

test "the time to agree runs from when both teams are known" {
  var made = cup(2)
  expect made.matches.map(game => game.deadline) == [Deadline { at: 500 }, none, none]

  timetable.book(edit made, 0, 1_000, :agreed, [], 0)
  results.report(edit made, 0, 0, 1_060, [], 1_200)
  expect made.matches[1].deadline == Deadline { at: 1_700 }
}

test "a deadline leaves notice of the hold, and is rushed if that cuts it short" {
  // The first match is held at 9,760.
  expect cup(2, terms: Terms {
    ..usual_terms,
    agree_minutes: 9_660,
    offer_minutes: 60,
  }).matches[0].deadline == Deadline { at: 9_660 }

  expect cup(2, terms: Terms {
    ..usual_terms,
    agree_minutes: 9_661,
    offer_minutes: 60,
  }).matches[0].deadline == Deadline { at: 9_660, is_rushed: true }
}

test "a deadline is rushed if the window is smaller than a team has to offer" {
  // The first match's window is from 1,000 to 180 minutes before the end.
  expect cup(2, finish: 1_420).matches[0].deadline == Deadline { at: 500 }
  expect cup(2, finish: 1_419).matches[0].deadline == Deadline { at: 500, is_rushed: true }
}

test "a reservation can rush a deadline, but not one that has passed" {
  var made = cup(2)
  now = each(499, 500)
  broadcasts.reserve(edit made, 1, 1_100, "main", [], [], now)
  expect made.matches[0].deadline == Deadline { at: 500, is_rushed: now == 499 }
}
