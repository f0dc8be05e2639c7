import ./samples { cup, dated, refusal, span }

test "each round can start once the one before has played and rested" {
  expect earliest_starts(cup(4), 1_000) == [1_000, 1_000, 1_090, 1_090, 1_180, 1_270, 1_360]
}

test "a match can start whenever a referee is free, up to its latest finish" {
  // The other first-round match holds the only referee from 9,520, and match 2 is held at 9,610.
  duty = Duty { referee_id: "referee0", span: span(2_000, 2_100) }
  expect open_starts(cup(4), 0, [duty], 0) == [span(1_000, 1_941), span(2_100, 9_461)]
  expect open_starts(cup(4, referees: 2), 0, [duty], 1_500) == [span(1_501, 9_581)]
  expect open_starts(cup(4), 0, [], 9_460) == []
}

test "a match isn't split between two referees" {
  duties = [
    Duty { referee_id: "referee0", span: span(1_030, 9_000) },
    Duty { referee_id: "referee1", span: span(1_000, 1_030) },
  ]
  expect open_starts(cup(2, referees: 2), 0, duties, 0)[0].start == 1_030
}

test "a round waits for its window, and for the rounds before it to be played in theirs" {
  made = cup(4, rounds: [dated(:winners(1), 2_000, 3_000), dated(:losers(1), 4_000, 5_000)])
  expect earliest_starts(made, 1_000) == [2_000, 2_000, 2_090, 4_000, 4_090, 4_180, 4_270]
}

test "a match is booked only inside its round's window" {
  var made = cup(2, rounds: [dated(:winners(1), 2_000, 3_000)])
  expect open_starts(made, 0, [], 0) == [span(2_000, 2_941)]
  expect open_starts(made, 0, [], 2_940) == []
  expect refusal(() => book(edit made, 0, 1_999, :agreed, [], 0)) == "too_early"
  expect refusal(() => book(edit made, 0, 2_941, :agreed, [], 0)) == "too_late"
  book(edit made, 0, each(2_000, 2_940), :agreed, [], 0)
}
