import ./samples { cup, slot_starts, span }

test "holds are as late as the later rounds allow" {
  roomy = cup(4, referees: 2)
  expect slot_starts(roomy) == [9_580, 9_580, 9_670, 9_670, 9_760, 9_850, 9_940]
  expect timetable.latest_finish(roomy, 0) == 9_640 and timetable.latest_finish(roomy, 6) == 10_000
}

test "with one referee, a round's matches are held one after another" {
  expect slot_starts(cup(4)) == [9_460, 9_520, 9_610, 9_670, 9_760, 9_850, 9_940]
}

test "holds avoid a referee's duties in other tournaments" {
  duty = Duty { referee_id: "referee0", span: span(9_900, 9_950) }
  expect slot_starts(cup(2, elsewhere: [duty])) == [9_660, 9_750, 9_840]
}

test "a tournament has to fit its period" {
  expect slot_starts(cup(4, referees: 2, finish: 1_420))[0] == 1_000
  expect cup(4, referees: 2, finish: 1_419) fails error.Error { status: 409, .. }
  expect cup(4, referees: 1, finish: 1_420) fails error.Error { status: 409, .. }
}
