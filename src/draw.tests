import error
import ./samples { cup, dated, refusal, slot_starts, span }
import ./timetable
import ./tournament { Duty }

test "holds are as late as the later rounds allow" {
  roomy = cup(4, referees: 2)
  expect slot_starts(roomy) == [9_580, 9_580, 9_670, 9_670, 9_760, 9_850, 9_940]
  expect timetable.latest_finish(roomy, 0) == 9_640 and timetable.latest_finish(roomy, 6) == 10_000
}

test "with one referee, a round's matches are held one after another" {
  expect slot_starts(cup(4)) == [9_460, 9_520, 9_610, 9_670, 9_760, 9_850, 9_940]
}

test "holds avoid a referee's duties in other tournaments" {
  duty = Duty { referee_id: "referee0", span: span(9_900, 9_950) }
  expect slot_starts(cup(2, others: Others { duties: [duty] })) == [9_660, 9_750, 9_840]
}

test "a tournament has to fit its period" {
  expect slot_starts(cup(4, referees: 2, finish: 1_420))[0] == 1_000
  expect cup(4, referees: 2, finish: 1_419) fails error.Error { status: 409, .. }
  expect cup(4, referees: 1, finish: 1_420) fails error.Error { status: 409, .. }
}

test "holds are as late as their windows allow, even if those overlap" {
  rounds = [dated(:winners(1), 2_000, 6_000), dated(:final, 3_000, 5_000)]
  expect slot_starts(cup(2, rounds: rounds)) == [4_850, 4_940, 9_940]
}

test "a tournament has to fit its windows" {
  expect slot_starts(cup(4, rounds: [dated(:winners(1), 2_000, 2_120)]))[..2] == [2_000, 2_060]
  expect refusal(() => { _ = cup(4, rounds: [dated(:winners(1), 2_000, 2_119)]) }) == "no_room"

  backward = [dated(:winners(1), 5_000, 6_000), dated(:final, 2_000, 3_000)]
  expect refusal(() => { _ = cup(2, rounds: backward) }) == "no_room"
}
