import ./samples { cup, slot_starts, span }

test "each round can start once the one before has played and rested" {
  expect earliest_starts(cup(4), 1_000) == [1_000, 1_000, 1_090, 1_090, 1_180, 1_270, 1_360]
}

test "holds are as late as the later rounds allow" {
  roomy = cup(4, referees: 2)
  expect slot_starts(roomy) == [9_580, 9_580, 9_670, 9_670, 9_760, 9_850, 9_940]
  expect latest_finish(roomy, 0) == 9_640 and latest_finish(roomy, 6) == 10_000
}

test "with one referee, a round's matches are held one after another" {
  expect slot_starts(cup(4)) == [9_460, 9_520, 9_610, 9_670, 9_760, 9_850, 9_940]
}

test "holds avoid a referee's duties in other tournaments" {
  duty = Duty { referee_id: "referee0", span: span(9_900, 9_950) }
  expect slot_starts(cup(2, elsewhere: [duty])) == [9_660, 9_750, 9_840]
}

test "a tournament has to fit its period" {
  expect slot_starts(cup(4, referees: 2, finish: 1_420))[0] == 1_000
  expect cup(4, referees: 2, finish: 1_419) fails error.Error { status: 409, .. }
  expect cup(4, referees: 1, finish: 1_420) fails error.Error { status: 409, .. }
}

test "a match can start whenever a referee is free, up to its latest finish" {
  // The other first-round match holds the only referee from 9,520, and match 2 is held at 9,610.
  duty = Duty { referee_id: "referee0", span: span(2_000, 2_100) }
  expect open_starts(cup(4), 0, [duty], 0) == [span(1_000, 1_941), span(2_100, 9_461)]
  expect open_starts(cup(4, referees: 2), 0, [duty], 1_500) == [span(1_501, 9_581)]
  expect open_starts(cup(4), 0, [], 9_460) == []
}

test "a match isn't split between two referees" {
  duties = [
    Duty { referee_id: "referee0", span: span(1_030, 9_000) },
    Duty { referee_id: "referee1", span: span(1_000, 1_030) },
  ]
  expect open_starts(cup(2, referees: 2), 0, duties, 0)[0].start == 1_030
}
