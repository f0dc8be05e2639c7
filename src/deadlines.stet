// How long captains have to agree.
import ./spans { Minute }
import ./timetable
import ./tournament { Deadline, Tournament }

// Gives a deadline to each match whose teams have become known, and brings forward any that the
// timetable no longer has room for. Call it after any change to the holds or the results.
pub fn update(edit tournament: Tournament, now: Minute) {
  starts = timetable.earliest_starts(tournament, timetable.first_open_minute(tournament, now))
  terms = tournament.terms
  for at in 0..tournament.matches.size {
    :held(hold) = tournament.matches[at].status else continue
    if not tournament.knows_teams(at) { continue }
    var deadline = tournament.matches[at].deadline else Deadline { at: now + terms.agree_minutes }
    if deadline.has_passed(now) { continue }  // The record that it closed mustn't change.

    // If the hold has to be the default time, the teams need notice of it.
    last_call = hold.span.start - terms.reply_minutes
    if last_call < deadline.at {
      deadline = Deadline { at: max(last_call, now + 1), is_rushed: true }
    }

    // Even a captain who waits until the deadline has to have enough time left to offer.
    room = timetable.latest_finish(tournament, at) - max(starts[at], deadline.at)
    if room < terms.offer_minutes or hold.span.start < starts[at] { deadline.is_rushed = true }
    tournament.matches[at].deadline = deadline
  }
}
