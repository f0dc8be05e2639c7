// Finding a slot for each hold. The planner is greedy: it goes backward from the last match, and
// gives each the latest slot that's left. holds.stet decides whether its plan is used.
import ./chances { keeps_time, only_holds_moved }
import ./rota { Rota }
import ./soundness { is_good_slot, keeps_room }
import ./spans { Minute }
import ./staffing { could_take, has_staffed_bookings, is_staffed, is_staffed_from }
import ./timetable
import ./tournament { Duty, Tournament }

// Puts each hold as late as its round's dates, the later rounds and the referees allow.
pub fn plan_holds(edit tournament: Tournament, elsewhere: [Duty]) {
  claim only_holds_moved(old tournament, tournament)
  claim every at, game in tournament.matches {
    if game.status is :held(slot) { is_good_slot(tournament, at, slot) }
  }

  claim if has_staffed_bookings(old tournament, elsewhere) { is_staffed(tournament, elsewhere) }

  var rota = rota_of_bookings(tournament, before_the_end(tournament, elsewhere))
  for at in reverse 0..tournament.matches.size {
    invariant shows_only_free_time(rota, tournament, elsewhere, at)
    invariant if has_staffed_bookings(old tournament, elsewhere) {
      is_staffed_from(tournament, elsewhere, at)
    }

    invariant only_holds_moved(old tournament, tournament)
    invariant every later, game in tournament.matches {
      if later >= at and game.status is :held(slot) { is_good_slot(tournament, later, slot) }
    }

    if tournament.matches[at].status is not :held(_) { continue }
    slot =
      rota.assign_latest(timetable.latest_finish(tournament, at), tournament.terms.match_minutes)
    tournament.matches[at].status = :held(slot)
  }
}

// Whether a referee who is free in the rota could take another match, given the planned slots.
spec fn shows_only_free_time(
  rota: Rota,
  tournament: Tournament,
  elsewhere: [Duty],
  from: Int,
) -> Bool {
  rota.size() == tournament.referees.size and every referee in 0..rota.size() {
    every start: Minute {
      finish = start + tournament.terms.match_minutes
      if finish <= tournament.period.finish and rota.is_free(referee, start, finish) {
        could_take(tournament, none, elsewhere, referee, start, from)
      }
    }
  }
}

pub fn rota_of_bookings(tournament: Tournament, elsewhere: [Duty]) -> Rota {
  claim shows_only_free_time(result, tournament, elsewhere, tournament.matches.size)

  Rota(tournament, tournament.bookings().map(booking => tournament.duty(booking.slot)) + elsewhere)
}

// Moves each hold as late as its round's dates, the later rounds and the other slots allow.
pub fn postpone_holds(edit tournament: Tournament, elsewhere: [Duty]) {
  claim only_holds_moved(old tournament, tournament) and keeps_time(old tournament, tournament)
  claim if keeps_room(old tournament) { keeps_room(tournament) }
  claim if is_staffed(old tournament, elsewhere) { is_staffed(tournament, elsewhere) }

  var rota = Rota(tournament, tournament.duties() + before_the_end(tournament, elsewhere))
  for at in reverse 0..tournament.matches.size {
    invariant has_all_busy_time(rota, tournament, elsewhere)
      or not is_staffed(old tournament, elsewhere)
    invariant if is_staffed(old tournament, elsewhere) { is_staffed(tournament, elsewhere) }
    invariant if keeps_room(old tournament) { keeps_room(tournament) }
    invariant only_holds_moved(old tournament, tournament)
      and keeps_time(old tournament, tournament)

    :held(hold) = tournament.matches[at].status else continue
    finish_by = timetable.latest_finish(tournament, at)
    tournament.matches[at].status =
      :held(rota.postpone(hold, finish_by, tournament.terms.match_minutes))
  }
}

// Whether the rota has each referee's absences, their slots here, and their duties elsewhere until
// the tournament ends.
spec fn has_all_busy_time(rota: Rota, tournament: Tournament, elsewhere: [Duty]) -> Bool {
  rota.size() == tournament.referees.size
    and (every game in tournament.matches {
      if game.slot() is some(slot) { rota.has(slot.referee, slot.span) }
    })
    and every at, referee in tournament.referees {
      (every span in referee.away { rota.has(at, span) }) and every duty in elsewhere {
        if duty.referee_id == referee.person.id and duty.span.start < tournament.period.finish {
          rota.has(at, duty.span)
        }
      }
    }
}

// No hold can meet a duty that begins after the tournament, so planning needn't look through those.
fn before_the_end(tournament: Tournament, elsewhere: [Duty]) -> List<Duty> {
  elsewhere.filter(duty => duty.span.start < tournament.period.finish)
}
