import ./results
import ./samples { alone, cup, refusal, slot_starts, span }
import ./timetable
import ./overdue

fn try_reserve(edit made: Tournament, at: Size, start: Minute, channel: Channel = "main") -> Text {
  refusal(() => reserve(edit made, at, start, channel, [span(7_000, 7_060)], alone, 0))
}

test "reserving the final brings the earlier rounds' limits forward" {
  var made = cup(4, referees: 2)
  expect try_reserve(edit made, 5, 5_000) == ""
  expect slot_starts(made) == [4_730, 4_730, 4_820, 4_820, 4_910, 5_000, 9_940]
  expect timetable.latest_finish(made, 0) == 4_790
  expect timetable.room_of(made, 6, 0).earliest_start == 5_090
}

test "a reservation leaves the earlier rounds their play, their rest and a referee" {
  var made = cup(4)
  expect try_reserve(edit made, 5, 1_269) == "too_early"

  // One referee can't take two matches at once.
  expect try_reserve(edit made, 5, 1_389) == "no_room"
  expect made == cup(4)
  expect try_reserve(edit made, 5, 1_390) == ""
}

test "a reservation leaves room for the later rounds, and may move another match's hold" {
  var made = cup(4)
  expect try_reserve(edit made, 2, 9_671) == "too_late"
  expect try_reserve(edit made, 2, 9_670) == ""
  expect slot_starts(made)[3] == 9_610
  expect try_reserve(edit made, 3, 9_650, "second") == "no_referee"
}

test "a channel shows one match at a time" {
  var made = cup(4, referees: 2)
  expect try_reserve(edit made, 2, 7_059) == "channel_taken"
  expect try_reserve(edit made, 2, 5_000) == ""
  expect try_reserve(edit made, 3, 5_059) == "channel_taken"
  expect try_reserve(edit made, 3, 5_059, "second") == ""
}

test "only a match with no teams and no time can be reserved" {
  var made = cup(4)
  expect try_reserve(edit made, 0, 2_000) == "teams_known"
  expect try_reserve(edit made, 5, 5_000) == "" and try_reserve(edit made, 5, 6_000) == "settled"
}

// The final is reserved at 2,000, and the decider at `decider`. Returns which of them survive.
fn kept_after(first_finish: Minute, decider: Minute) -> List<Bool> {
  var made = cup(2)
  expect try_reserve(edit made, 1, 2_000) == "" and try_reserve(edit made, 2, decider) == ""
  timetable.book(edit made, 0, 1_900, :agreed, [], 0)
  results.report(edit made, 0, 0, first_finish, alone, first_finish)
  for game in made.matches[1..] { expect game.lost_broadcast == (game.status is :held(_)) }
  expect not overdue.lapsed_slots(made, first_finish).has(true)
  made.matches[1..].map(game => game.status is :booked(_))
}

test "a match that runs late drops just the broadcasts that would cut into a rest" {
  expect kept_after(1_970, 2_090) == [true, true]
  expect kept_after(1_971, 2_091) == [false, true]
  expect kept_after(1_971, 2_090) == [false, false]
}

test "a reservation can't push an overdue hold into the rest after a booked feeder" {
  // Match 0 is overdue, so match 2's hold at 9,610 can't be used. Match 1 feeds it too.
  var made = cup(4)
  timetable.book(edit made, 1, 9_520, :agreed, [], 0)
  expect refusal(() => reserve(edit made, 3, 9_669, "main", [], alone, 9_530)) == "no_room"
  reserve(edit made, 3, 9_670, "main", [], alone, 9_530)
}

test "a reservation leaves time for a feeder that has missed its hold but can still be played" {
  // Match 0's hold is at 9,010. The referee has match 1 until 9,130, and both feed match 4.
  var made = cup(8)
  for at in 2..4 { results.forfeit(edit made, at, 1, alone, 600) }
  timetable.book(edit made, 1, 9_070, :agreed, [], 600)
  expect timetable.open_starts(made, 0, [], 9_010) == [span(9_130, 9_161)]

  expect refusal(() => reserve(edit made, 4, 9_219, "main", [], alone, 9_010)) == "no_room"
  reserve(edit made, 4, 9_220, "main", [], alone, 9_010)
  expect timetable.open_starts(made, 0, [], 9_010) == [span(9_130, 9_131)]
}

test "a broadcast's risk counts every round before it, and no referees" {
  // Matches 0 and 1 feed match 2, which feeds the final. One referee couldn't take both at once.
  var made = cup(4)
  expect try_reserve(edit made, 2, 3_000) == "" and try_reserve(edit made, 5, 5_000) == ""
  expect not is_at_risk(made, 2, 3_000, 2_909) and is_at_risk(made, 2, 3_000, 2_910)
  expect not is_at_risk(made, 5, 5_000, 4_729) and is_at_risk(made, 5, 5_000, 4_730)

  // A booked match finishes as booked, however long its result takes.
  for at in 0..2 {
    timetable.book(edit made, at, 2_000 + 60 * at, :agreed, [], 0)
  }

  expect not is_at_risk(made, 2, 3_000, 9_000)
}
