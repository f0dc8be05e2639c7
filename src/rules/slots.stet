// The rules on holds and bookings: their referees, channels, rest and room.
part of state

import /src/timetable

fn guard_slots(before: State, after: State, edit tx: Tx) {
  referees_free = all_saved(before, after, (id, saved) => not has_referee_clash(after, id, saved))
  tx.guard_rule("no referee has two matches at once", referees_free)

  referees_present = all_saved(before, after, (_, saved) => not saved.has_slot_with_referee_away())
  tx.guard_rule("no referee has a match while they're away", referees_present)

  channels_free = all_saved(before, after, (id, saved) => not has_channel_clash(after, id, saved))
  tx.guard_rule("no channel has two matches at once", channels_free)

  rested = all_saved(before, after, (_, saved) => timetable.first_early_booking(saved) is none)
  tx.guard_rule("no match is booked before its feeders can finish and rest", rested)

  has_room = all_saved(before, after, (_, saved) => slots_leave_room(saved))
  tx.guard_rule("every slot leaves room for the later rounds", has_room)

  // No route can break the rules on rest and room, so their checks never fail.
  if not tx.skips_proof {
    proved require if before.is_valid() { rested and has_room }
  }
}

fn has_referee_clash(state: State, id: Str, tournament: Tournament) -> Bool {
  duties = tournament.duties() + state.duties_elsewhere(id, tournament.referees)
  has_overlap(duties.map(duty => (duty.referee_id, duty.span)))
}

fn has_channel_clash(state: State, id: Str, tournament: Tournament) -> Bool {
  var taken = tournament.broadcasts()
  for channel in Set.of(taken.map(it => it.0)) {
    taken.append(state.airtime_elsewhere(id, channel).map(span => (copy channel, span)))
  }

  has_overlap(taken)
}

// Whether two spans with the same owner overlap. If any do, two that are next in order do.
fn has_overlap(take taken: List<(Text, Span)>) -> Bool {
  claim if not result {
    every at, (owner, span) in old taken {
      every earlier in 0..at {
        (old taken)[earlier].0 != owner or not (old taken)[earlier].1.overlaps(span)
      }
    }
  }

  taken.sort_by(((owner, span)) => (owner[..], span.start))
  any at in 1..taken.size {
    taken[at - 1].0 == taken[at].0 and taken[at].1.start < taken[at - 1].1.finish
  }
}

fn slots_leave_room(tournament: Tournament) -> Bool {
  claim result == every at, game in tournament.matches {
    if game.slot() is some(slot) { timetable.leaves_room(tournament, at, slot.span.finish) }
  }

  for game in tournament.matches {
    slot = game.slot() else continue
    if slot.span.finish > tournament.period.finish { return false }
    if slot.span.finish > tournament.dates_of(game.round).finish { return false }
    for source in game.sources {
      earlier = tournament.matches[source.feeder() else continue].slot() else continue
      if earlier.span.finish + tournament.terms.rest_minutes > slot.span.start { return false }
    }
  }

  true
}
