import ./broadcasts
import ./results
import ./samples { alone, cup, dated, referee, refusal, slot_starts, span }
import ./spans { Span }
import ./timetable
import ./tournament { Deadline }

fn away(number: Int, times: List<Span>) -> Referee { Referee { ..referee(number), away: times } }

test "a later finish makes room for a match that has run out of time" {
  var made = cup(2)
  expect timetable.open_starts(made, 0, [], 9_800) == []
  expect refusal(() => extend(edit made, 9_999, alone, 9_800)) == "too_early"

  extend(edit made, 11_000, alone, 9_800)
  expect timetable.open_starts(made, 0, [], 9_800) == [span(9_801, 10_761)]
}

test "with nothing in the way, every hold moves by as much as the finish" {
  var made = cup(12, referees: 3)
  before = slot_starts(made)
  extend(edit made, 10_030, alone, 0)
  expect slot_starts(made) == before.map(start => start + 30)
}

test "a later finish doesn't take time from captains who are negotiating" {
  // A reservation leaves match 4 held at 9,430. Planning afresh would give that time to match 6.
  var made = cup(8)
  broadcasts.reserve(edit made, 7, 9_370, "main", [], alone, 0)
  for at in 0..2 { results.forfeit(edit made, at, 1, alone, 8_700) }
  expect made.matches[4].deadline == Deadline { at: 9_200 }

  extend(edit made, 10_060, alone, 8_700)
  expect made.matches[4].deadline == Deadline { at: 9_200 }
  expect made.matches[14].slot()?.span.finish == 10_060
}

test "another referee, or a canceled broadcast, moves no hold earlier" {
  is_cancel = each(false, true)
  var made = if is_cancel { cup(6) } else { cup(13, referees: 3) }
  (at, start) = if is_cancel { (3, 9_280) } else { (20, 9_520) }
  broadcasts.reserve(edit made, at, start, "main", [], alone, 0)
  before = slot_starts(made)

  if is_cancel {
    cancel_booking(edit made, at, alone, 0)
  } else {
    set_referee(edit made, referee(3), alone, 0)
  }

  for other, held in slot_starts(made) { expect held >= before[other] }
}

test "another referee lets the first rounds be played later" {
  var made = cup(4)
  set_referee(edit made, referee(1), alone, 0)
  expect slot_starts(made) == slot_starts(cup(4, referees: 2))
}

test "nothing is held or booked while its referee is away" {
  var made = cup(2)
  set_referee(edit made, away(0, [span(2_000, 3_000), span(9_000, 10_000)]), alone, 0)
  expect slot_starts(made) == [8_760, 8_850, 8_940]
  expect timetable.open_starts(made, 0, [], 0) == [span(1_000, 1_941), span(3_000, 8_761)]
}

test "a referee can't be away for a booking, or for a match's last chance" {
  var made = cup(2)
  timetable.book(edit made, 0, 2_000, :agreed, [], 0)
  expect refusal(() => set_referee(edit made, away(0, [span(2_059, 2_060)]), alone, 0))
    == "referee_booked"
  expect refusal(() => set_referee(edit made, away(0, [span(2_239, 10_000)]), alone, 0))
    == "no_room"
  set_referee(edit made, away(0, [span(2_240, 10_000)]), alone, 0)
}

test "a referee can't be away for the last time of a match that has missed its hold" {
  // Match 0's hold is from 9,460 to 9,520. With match 1 out of the way, it can start until 9,520.
  var made = cup(4)
  results.forfeit(edit made, 1, 1, alone, 600)
  from = each(9_519, 9_520)
  expect refusal(() => set_referee(edit made, away(0, [span(from, 9_521)]), alone, 9_470))
    == "no_room"

  set_referee(edit made, away(0, [span(9_471, 9_520)]), alone, 9_470)
  expect timetable.open_starts(made, 0, [], 9_470) == [span(9_520, 9_521)]
}

test "an unrelated absence may give two overdue matches' one time to one of them" {
  // The first round is held from 2,060 on. Booking match 3 for 2,000 frees 2,240.
  var made = cup(8, rounds: [dated(:winners(1), 2_000, 2_300)])
  timetable.book(edit made, 3, 2_000, :agreed, [], 0)
  for at in 0..2 {
    expect timetable.open_starts(made, at, [], 2_120) == [span(2_240, 2_241)]
  }

  set_referee(edit made, away(0, [span(5_000, 6_000)]), alone, 2_120)
  expect slot_starts(made)[1..3] == [2_180, 2_240]
  expect timetable.open_starts(made, 0, [], 2_120) == []
}

test "canceling a broadcast gives the earlier rounds their time back" {
  var made = cup(4)
  expect refusal(() => cancel_booking(edit made, 5, alone, 0)) == "not_booked"
  broadcasts.reserve(edit made, 5, 5_000, "main", [], alone, 0)
  cancel_booking(edit made, 5, alone, 0)
  expect slot_starts(made) == slot_starts(cup(4)) and made.broadcasts() == []
}

test "a hold that's already overdue isn't moved into the rest after a booked feeder" {
  // Match 0 is overdue, so match 2's hold at 9,610 can't be used. Match 1 feeds it too.
  var made = cup(4)
  timetable.book(edit made, 1, 9_520, :agreed, [], 0)
  expect refusal(() => set_referee(edit made, away(0, [span(9_669, 9_670)]), alone, 9_530))
    == "no_room"
}

test "a calendar can't rule out a booking, which is refused ahead of a lack of room" {
  var made = cup(2)
  timetable.book(edit made, 0, 2_000, :agreed, [], 0)
  cramped = dated(:final, 5_000, 5_001)
  for window in [dated(:winners(1), 2_001, 3_000), dated(:winners(1), 1_000, 2_059)] {
    expect refusal(() => set_rounds(edit made, [window, cramped], alone, 0)) == "round_booked"
  }

  // A booking counts until it has a result, even when its time has passed.
  later = dated(:winners(1), 3_000, 4_000)
  expect refusal(() => set_rounds(edit made, [later], alone, 2_500)) == "round_booked"
  expect refusal(() => set_rounds(edit made, [cramped], alone, 0)) == "no_room"
  set_rounds(edit made, [dated(:winners(1), 2_000, 2_060)], alone, 0)
}

test "a calendar can't take the last time of a match that has missed its hold" {
  // Match 0's hold is from 9,460 to 9,520. With match 1 out of the way, it can start until 9,520.
  var made = cup(4)
  results.forfeit(edit made, 1, 1, alone, 600)
  expect refusal(() => set_rounds(edit made, [dated(:winners(1), 2_000, 9_530)], alone, 9_470))
    == "no_room"

  set_rounds(edit made, [dated(:winners(1), 2_000, 9_531)], alone, 9_470)
  expect timetable.open_starts(made, 0, [], 9_470) == [span(9_471, 9_472)]
}

test "widening moves no hold earlier, whatever happens to the window of a decided round" {
  // A reservation leaves match 4 held at 9,430. Planning afresh would give that time to match 6.
  var made = cup(8, rounds: [dated(:decider, 9_000, 10_000)])
  broadcasts.reserve(edit made, 7, 9_370, "main", [], alone, 0)
  for at in 0..4 { results.forfeit(edit made, at, 1, alone, 8_700) }
  before = slot_starts(made)

  set_rounds(
    edit made,
    [dated(:winners(1), 9_990, 9_991), dated(:decider, 8_000, 10_000)],
    alone,
    8_700,
  )
  for at, held in slot_starts(made) { expect held >= before[at] }
}

test "a broadcast that's at risk doesn't keep its feeder's window from being widened" {
  var made = cup(2, rounds: [dated(:winners(1), 2_000, 3_000)])
  broadcasts.reserve(edit made, 1, 5_000, "main", [], alone, 0)
  expect not broadcasts.is_at_risk(made, 1, 5_000, 4_909)
  expect broadcasts.is_at_risk(made, 1, 5_000, 4_910)
  set_rounds(edit made, [], alone, 4_910)
  expect slot_starts(made) == [4_910, 5_000, 9_940]
}
