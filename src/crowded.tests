// A change gets about a second of CPU time on the server. These tests count that in calls and loop
// passes, so they don't depend on the machine. slow/crowded.py runs the built server.
import tasks
import ./changes
import ./results
import ./samples { cup, dated, referee, span }
import ./spans { Minute }
import ./timetable
import ./tournament { Duty, Referee, Terms, Tournament }

const brisk = Terms {
  match_minutes: 1,
  rest_minutes: 0,
  agree_minutes: 1,
  offer_minutes: 1,
  reply_minutes: 1,
}

// Duties that keep 32 referees busy from this minute on.
fn duties_from(start: Minute, count: Size) -> List<Duty> {
  List.filled_by(count, at => {
    Duty {
      referee_id: referee(at % 32).person.id,
      span: span(start + at / 32, start + at / 32 + 1),
    }
  })
}

test "a result or an absence is taken with 95 overdue matches, beside 300 large tournaments" {
  is_result = each(true, false)
  elsewhere = duties_from(390_000, 300 * 511)
  var made = cup(256, 32, 6_000, brisk, now: 1_000, rounds: [dated(:winners(1), 1_001, 1_006)])
  timetable.book(edit made, 0, 1_001, :agreed, [], 1_000)
  tasks.isolated(limits: tasks.Limits { cpu: :total(1s) }, () => {
    var changed = copy made
    if is_result {
      results.report(edit changed, 0, 0, 1_002, elsewhere, 1_004)
    } else {
      absent = Referee { ..referee(0), away: [span(4_000, 4_001)] }
      changes.set_referee(edit changed, absent, elsewhere, 1_004)
    }
  })
}
