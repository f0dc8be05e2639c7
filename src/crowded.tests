// A change gets about a second of CPU time on the server. These tests count that in calls and loop
// passes, so they don't depend on the machine. slow/crowded.py runs the built server.
import random
import tasks
import ./broadcasts
import ./changes
import ./others { Others }
import ./results
import ./samples { alone, cup, dated, referee, refusal, span }
import ./spans { Minute }
import ./state { State }
import ./timetable
import ./tournament { Duty, Referee, Terms, Tournament }

const brisk = Terms {
  match_minutes: 1,
  rest_minutes: 0,
  agree_minutes: 1,
  offer_minutes: 1,
  reply_minutes: 1,
}

// Duties that keep 32 referees busy from this minute on.
fn duties_from(start: Minute, count: Size) -> List<Duty> {
  List.filled_by(count, at => {
    Duty {
      referee_id: referee(at % 32).person.id,
      span: span(start + at / 32, start + at / 32 + 1),
    }
  })
}

// Its first round has until `finish`, and its first match is agreed for the round's first minute.
fn large_cup(finish: Minute) -> Tournament {
  var made = cup(256, 32, 6_000, brisk, now: 1_000, rounds: [dated(:winners(1), 1_001, finish)])
  timetable.book(edit made, 0, 1_001, :agreed, [], 1_000)
  made
}

type Change = result | forfeit | absence | extension | calendar | reservation | cancellation

// Returns the code that the change is refused with, or "". The test fails if it takes too long.
fn timed(change: Change, was: Tournament, others: Others, now: Minute) -> Text {
  tasks.isolated(limits: tasks.Limits { cpu: :total(1s) }, () => {
    var made = copy was
    absent = Referee { ..referee(0), away: [span(4_000, 4_001)] }
    rounds = made.rounds + [dated(:final, 5_000, 5_900)]
    refusal(() => match change {
      :result => results.report(edit made, 0, 0, 1_002, others, now)
      :forfeit => results.forfeit(edit made, 1, 0, others, now)
      :absence => changes.set_referee(edit made, absent, others, now)
      :extension => changes.extend(edit made, 6_100, others, now)
      :calendar => changes.set_rounds(edit made, rounds, others, now)
      :reservation => broadcasts.reserve(edit made, 509, 5_900, "main", [], others, now)
      :cancellation => changes.cancel_booking(edit made, 0, others, now)
    })
  })
}

test "a result or an absence is taken with 95 overdue matches, beside 300 large tournaments" {
  others = Others { duties: duties_from(390_000, 300 * 511) }
  expect timed(each(:result, :absence), large_cup(1_006), others, 1_004) == ""
}

test "no change takes too long, however many matches are overdue" (is_before: Bool, seed: u64) {
  set_time_limit(120s)
  var rng = random.new(seed)

  // The first round is held in its last four minutes, and the other rounds just before 6,000.
  finish = rng.choice([1_006, 2_000, 6_000]) else panic("there are three")
  made = large_cup(finish)
  now = min(finish, 5_975) - 4 + rng.below(12)

  // The other tournaments are before or after this one, so they can't change an answer.
  start = if is_before { -4_000 } else { 7_000 + rng.below(400_000) }
  others = Others { duties: duties_from(start, 300 * 511) }
  for change in Change.all {
    expect timed(change, made, others, now) == timed(change, made, alone, now)
  }
}

test "finding a tournament's neighbors is quick, even among 300 that were abandoned" {
  var state = State {}

  // By minute 5,990 it's too late to play any of its matches.
  abandoned = large_cup(6_000)
  for number in 0..300 { state.tournaments.insert("cup{number}", abandoned) }
  found = tasks.isolated(limits: tasks.Limits { cpu: :total(1s) }, () => {
    state.neighbors("new", abandoned.referees, 5_990).tournaments.size
  })

  expect found == 0
}
