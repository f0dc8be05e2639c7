import ./samples { alone, cup, refusal }
import ./timetable

// Books a match as early as it can be, and plays it to time.
fn play(edit made: Tournament, at: Size, winner: Side) {
  start = timetable.open_starts(made, at, [], 0)[0].start
  timetable.book(edit made, at, start, :agreed, [], 0)
  report(edit made, at, winner, start + 60, alone, start + 60)
}

test "the decider is played only if the unbeaten team loses the final" {
  var made = cup(2)
  play(edit made, 0, 0)
  var upset = copy made
  play(edit made, 1, 0)
  expect made.matches[2].status is :not_needed and champion(made) == 0

  play(edit upset, 1, 1)
  expect champion(upset) is none and not is_eliminated(upset, 0) and not is_eliminated(upset, 1)
  play(edit upset, 2, 0)
  expect champion(upset) == 1
}

type TeamCount = Int where 2 <= it <= 20

test "whoever wins, every team but the champion is out after just two losses" (
  teams: TeamCount,
  upsets: u64,
) {
  var made = cup(teams)
  for at in 0..made.matches.size {
    if made.matches[at].status is :not_needed { continue }
    for side in 0..2 { expect losses(made, made.known_team(at, side)) < 2 }
    expect champion(made) is none
    play(edit made, at, Int((upsets >> at) & 1))
  }

  winner = champion(made) else panic("the tournament is over")
  for team in 0..teams {
    expect if team == winner { losses(made, team) < 2 } else { losses(made, team) == 2 }
  }
}

test "a result needs a booking and a real finish, from which rest is counted" {
  var made = cup(2)
  expect refusal(() => report(edit made, 0, 0, 1_060, alone, 2_000)) == "not_booked"
  timetable.book(edit made, 0, 1_000, :agreed, [], 0)
  expect refusal(() => report(edit made, 0, 0, each(1_000, 1_101), alone, 1_100)) == "bad_finish"

  report(edit made, 0, 0, 1_100, alone, 1_100)
  expect timetable.room_of(made, 1, 1_100).earliest_start == 1_130
  expect refusal(() => report(edit made, 0, 1, 1_100, alone, 1_100)) == "not_booked"
}
