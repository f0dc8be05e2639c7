// The stored data, and the rules that every change to it has to pass.
import server/saved_state { Tx }
import server/store
import ./access
import ./negotiation { Negotiation }
import ./offers { Offer }
import ./spans { Span }
import ./timetable
import ./tournament { Duty, Referee, Side, Tournament }

pub data TournamentIndexes {
  person: store.Index<Text>,   // its captains and referees
  on_duty: store.Index<Text>,  // the referees whom it still needs
  on_air: store.Index<Text>,   // the channels that it has reserved
}

pub TournamentIndexes is store.Indexes<Text, Tournament> {
  fn add_keys(edit self, _id: Text, tournament: Tournament) {
    for team in tournament.teams { @person.add(team.captain.id) }
    for referee in tournament.referees { @person.add(referee.person.id) }
    for id in Set.of(tournament.duties().map(duty => duty.referee_id)) { @on_duty.add(id) }
    for channel in Set.of(tournament.broadcasts().map(it => it.0)) { @on_air.add(channel) }
  }
}

pub type State {
  pub tournaments: store.Table<Text, Tournament, store.InMemory, TournamentIndexes> = store.Table(),
  // By tournament, match and attempt. They're kept apart so that the tournament's row stays small.
  pub offers: store.Table<(Text, Int, Int), List<Offer>> = store.Table(),
}

pub State is store.Tables

pub const database = saved_state.Database<State>.new()

// Returns the duties of the other tournaments that need any of these referees.
pub fn State.duties_elsewhere(self, id: Str, referees: [Referee]) -> List<Duty> {
  var seen = Set<Text>(), duties = List<Duty>()
  for referee in referees {
    for row in @tournaments.all_with_key(it => it.on_duty, referee.person.id) {
      if row.key() != id and seen.add(row.key()) { duties.append(row.value().duties()) }
    }
  }

  duties
}

// Returns the times at which the other tournaments use a channel.
pub fn State.airtime_elsewhere(self, id: Str, channel: Str) -> List<Span> {
  var taken = List<Span>()
  for row in @tournaments.all_with_key(it => it.on_air, channel) {
    if row.key() != id { taken.append(row.value().airtime(channel)) }
  }

  taken
}

pub fn State.negotiation(self, id: Str, take tournament: Tournament, at: Size) -> Negotiation {
  elsewhere = @duties_elsewhere(id, tournament.referees)
  offers = @offers.get((id, at, tournament.matches[at].attempt)) else []
  Negotiation { tournament, at, offers, elsewhere }
}

pub fn State.save_negotiation(edit self, id: Str, talks: Negotiation) {
  if @tournaments.get(id) != talks.tournament { @tournaments.put(id, talks.tournament) }
  @offers.put((id, talks.at, talks.tournament.matches[talks.at].attempt), talks.offers)
}

pub fn State.remove_tournament(edit self, id: Str) {
  @tournaments.remove(id)
  _ = @offers.remove_range(:under(id))
}

pub State is saved_state.Stored {
  keeps_members = true

  fn rules(before: State, after: State, edit tx: Tx) {
    // A new table won't compile until it's listed here.
    State { tournaments, offers } = after

    by_organizer = tournaments.all_changes(before.tournaments, (_, was, saved) => {
      (was is not none and saved is not none) or tx.role >= access.organizer_role
    })

    tx.guard_rule("only an organizer creates or deletes a tournament", by_organizer)

    referees_free = tournaments.all_changes(before.tournaments, (id, _, saved) => {
      saved is not some(tournament) or not has_referee_clash(after, id, tournament)
    })

    tx.guard_rule("no referee has two matches at once", referees_free)

    referees_present = tournaments.all_changes(before.tournaments, (_, _, saved) => {
      saved is not some(tournament) or not tournament.has_slot_with_referee_away()
    })

    tx.guard_rule("no referee has a match while they're away", referees_present)

    channels_free = tournaments.all_changes(before.tournaments, (id, _, saved) => {
      saved is not some(tournament) or not has_channel_clash(after, id, tournament)
    })

    tx.guard_rule("no channel has two matches at once", channels_free)

    rested = tournaments.all_changes(before.tournaments, (_, _, saved) => {
      saved is not some(tournament) or timetable.first_early_booking(tournament) is none
    })

    tx.guard_rule("no match is booked before its feeders can finish and rest", rested)

    has_room = tournaments.all_changes(before.tournaments, (_, _, saved) => {
      saved is not some(tournament) or slots_leave_room(tournament)
    })

    tx.guard_rule("every slot leaves room for the later rounds", has_room)

    final_results = tournaments.all_changes(before.tournaments, (_, was, saved) => {
      (was, saved) is not (some(earlier), some(later)) or keeps_results(earlier, later)
    })

    tx.guard_rule("a result is final", final_results)

    own_words = offers.all_changes(before.offers, ((id, at, _), was, saved) => {
      tournament = tournaments.get(id) else return saved is none
      only_adds_words_of(tournament.side_of(at, tx.user_id), was else [], saved else [])
    })

    tx.guard_rule("captains only add offers and replies of their own", own_words)
  }
}

fn slots_leave_room(tournament: Tournament) -> Bool {
  for game in tournament.matches {
    slot = game.slot() else continue
    if slot.span.finish > tournament.period.finish { return false }
    for source in game.sources {
      earlier = tournament.matches[source.feeder() else continue].slot() else continue
      if earlier.span.finish + tournament.terms.rest_minutes > slot.span.start { return false }
    }
  }

  true
}

fn keeps_results(was: Tournament, saved: Tournament) -> Bool {
  every at, game in was.matches { game.outcome() is none or saved.matches.get(at) == game }
}

fn only_adds_words_of(side: Side?, was: [Offer], saved: [Offer]) -> Bool {
  if saved.size < was.size { return false }
  for at, offer in was {
    kept = saved[at]
    if kept.side != offer.side or kept.times != offer.times or kept.made_at != offer.made_at {
      return false
    }

    may_reply = offer.reply is none and side == 1 - offer.side
    if kept.reply != offer.reply and not may_reply { return false }
  }

  saved[was.size..].all(offer => side == offer.side and offer.reply is none)
}

fn has_referee_clash(state: State, id: Str, tournament: Tournament) -> Bool {
  duties = tournament.duties() + state.duties_elsewhere(id, tournament.referees)
  has_overlap(duties.map(duty => (duty.referee_id, duty.span)))
}

fn has_channel_clash(state: State, id: Str, tournament: Tournament) -> Bool {
  var taken = tournament.broadcasts()
  for channel in Set.of(taken.map(it => it.0)) {
    taken.append(state.airtime_elsewhere(id, channel).map(span => (copy channel, span)))
  }

  has_overlap(taken)
}

// Whether two spans with the same owner overlap. If any do, two that are next in order do.
fn has_overlap(take taken: List<(Text, Span)>) -> Bool {
  taken.sort_by(((owner, span)) => (owner[..], span.start))
  any at in 1..taken.size {
    taken[at - 1].0 == taken[at].0 and taken[at].1.start < taken[at - 1].1.finish
  }
}
