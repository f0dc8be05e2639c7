// The stored data, and the rules that every change to it has to pass.
import server/saved_state { Tx }
import server/store
import ./access
import ./negotiation { Negotiation }
import ./offers { Offer }
import ./others { Neighbors, Others }
import ./overdue
import ./soundness { is_sound }
import ./spans { Minute, Span }
import ./timetable
import ./tournament { Deadline, Duty, Match, Outcome, Referee, Side, Terms, Tournament }

pub data TournamentIndexes {
  person: store.Index<Text>,   // its captains and referees
  on_duty: store.Index<Text>,  // the referees whom it still needs
  on_call: store.Index<Text>,  // all of its referees, while a match has no time
  on_air: store.Index<Text>,   // the channels that it has reserved
}

pub TournamentIndexes is store.Indexes<Text, Tournament> {
  fn add_keys(edit self, _id: Text, tournament: Tournament) {
    for team in tournament.teams { @person.add(team.captain.id) }
    for referee in tournament.referees { @person.add(referee.person.id) }
    for id in Set.of(tournament.duties().map(duty => duty.referee_id)) { @on_duty.add(id) }
    if tournament.matches.any(game => game.status is :held(_)) {
      for referee in tournament.referees { @on_call.add(referee.person.id) }
    }

    for channel in Set.of(tournament.broadcasts().map(it => it.0)) { @on_air.add(channel) }
  }
}

pub type State {
  pub tournaments: store.Table<Text, Tournament, store.InMemory, TournamentIndexes> = store.Table(),
  // By tournament, match and the match's `cancellations`, so that canceling a booking sets its
  // offers aside. They're kept apart so that the tournament's row stays small.
  pub offers: store.Table<(Text, Int, Int), List<Offer>> = store.Table(),
}

pub State is store.Tables

// Every stored tournament keeps the rules on rest and room.
spec fn State.is_valid(self) -> Bool {
  every id: Text {
    if @tournaments.row(id) is some(tournament) { is_sound(tournament) }
  }
}

pub proof fn new_state_is_valid() { claim State {}.is_valid() }

pub const database = saved_state.Database<State>.new()

// Returns what a tournament with these referees has to know before it moves any holds.
pub fn State.others(self, id: Str, referees: [Referee], now: Minute) -> Others {
  Others { duties: @duties_elsewhere(id, referees), neighbors: @neighbors(id, referees, now) }
}

// Returns the duties of the other tournaments that need any of these referees.
pub fn State.duties_elsewhere(self, id: Str, referees: [Referee]) -> List<Duty> {
  var seen = Set<Text>(), duties = List<Duty>()
  for referee in referees {
    for row in @tournaments.all_with_key(it => it.on_duty, referee.person.id) {
      if row.key() != id and seen.add(row.key()) { duties.append(row.value().duties()) }
    }
  }

  duties
}

// Returns the other tournaments whose overdue matches could use any of these referees, even one who
// has no duty there.
pub fn State.neighbors(self, id: Str, referees: [Referee], now: Minute) -> Neighbors {
  var seen = Set<Text>(), tournaments = List<Tournament>(), theirs = Map<Text, Referee>()
  for referee in referees {
    for row in @tournaments.all_with_key(it => it.on_call, referee.person.id) {
      if row.key() == id or not seen.add(row.key()) { continue }
      if overdue.reach(row.value(), now) is none { continue }
      tournaments.push(row.value())
      for other in row.value().referees { theirs[other.person.id] = other }
    }
  }

  Neighbors { tournaments, their_duties: @duties_elsewhere(id, theirs.values()) }
}

// Returns the times at which the other tournaments use a channel.
pub fn State.airtime_elsewhere(self, id: Str, channel: Str) -> List<Span> {
  var taken = List<Span>()
  for row in @tournaments.all_with_key(it => it.on_air, channel) {
    if row.key() != id { taken.append(row.value().airtime(channel)) }
  }

  taken
}

// For claims: the stored offers of a match, since its last canceled booking.
pub spec fn State.offers_for(self, id: Str, at: Size, game: Match) -> [Offer] {
  @offers.row((id, at, game.cancellations)) else []
}

pub fn State.negotiation(self, id: Str, take tournament: Tournament, at: Size) -> Negotiation {
  claim result.tournament == tournament and result.at == at
  claim at < tournament.matches.size
    and result.offers == @offers_for(id, at, tournament.matches[at])

  elsewhere = @duties_elsewhere(id, tournament.referees)
  offers = @offers.get((id, at, tournament.matches[at].cancellations)) else []
  Negotiation { tournament, at, offers, elsewhere }
}

pub fn State.save_negotiation(edit self, id: Str, talks: Negotiation) {
  claim @tournaments.row(id) == talks.tournament
  claim talks.at < talks.tournament.matches.size
    and @offers_for(id, talks.at, talks.tournament.matches[talks.at]) == talks.offers

  if @tournaments.get(id) != talks.tournament { @tournaments.put(id, talks.tournament) }
  @offers.put((id, talks.at, talks.tournament.matches[talks.at].cancellations), talks.offers)
}

pub fn State.remove_tournament(edit self, id: Str) {
  @tournaments.remove(id)
  _ = @offers.remove_range(:under(id))
}

pub State is saved_state.Stored {
  keeps_members = true

  fn rules(before: State, after: State, edit tx: Tx) {
    // A new table won't compile until it's listed here.
    State { tournaments, offers } = after

    by_organizer = tournaments.all_changes(before.tournaments, (_, was, saved) => {
      (was is not none and saved is not none) or tx.role >= access.organizer_role
    })

    tx.guard_rule("only an organizer creates or deletes a tournament", by_organizer)

    referees_free = tournaments.all_changes(before.tournaments, (id, _, saved) => {
      saved is not some(tournament) or not has_referee_clash(after, id, tournament)
    })

    tx.guard_rule("no referee has two matches at once", referees_free)

    referees_present = tournaments.all_changes(before.tournaments, (_, _, saved) => {
      saved is not some(tournament) or not tournament.has_slot_with_referee_away()
    })

    tx.guard_rule("no referee has a match while they're away", referees_present)

    channels_free = tournaments.all_changes(before.tournaments, (id, _, saved) => {
      saved is not some(tournament) or not has_channel_clash(after, id, tournament)
    })

    tx.guard_rule("no channel has two matches at once", channels_free)

    rested = tournaments.all_changes(before.tournaments, (_, _, saved) => {
      saved is not some(tournament) or timetable.first_early_booking(tournament) is none
    })

    tx.guard_rule("no match is booked before its feeders can finish and rest", rested)

    has_room = tournaments.all_changes(before.tournaments, (_, _, saved) => {
      saved is not some(tournament) or slots_leave_room(tournament)
    })

    tx.guard_rule("every slot leaves room for the later rounds", has_room)

    calendar_kept = tournaments.all_changes(before.tournaments, (_, was, saved) => {
      (was, saved) is not (some(earlier), some(later))
        or earlier.rounds == later.rounds
        or (tx.role >= access.organizer_role and keeps_bookings(earlier, later))
    })

    tx.guard_rule(
      "only an organizer changes the calendar, and that moves no booking",
      calendar_kept,
    )

    final_results = tournaments.all_changes(before.tournaments, (_, was, saved) => {
      (was, saved) is not (some(earlier), some(later)) or keeps_results(earlier, later)
    })

    tx.guard_rule("a result is final", final_results)

    impartial = tournaments.all_changes(before.tournaments, (_, was, saved) => {
      (was, saved) is not (some(earlier), some(later))
        or not decides_own_match(tx.user_id, earlier, later)
    })

    tx.guard_rule("no captain decides their own team's match", impartial)

    two_losses = tournaments.all_changes(before.tournaments, (_, _, saved) => {
      saved is not some(tournament) or has_true_standings(tournament)
    })

    tx.guard_rule("a team is out after its second loss, and not before", two_losses)

    own_words = offers.all_changes(before.offers, ((id, at, _), was, saved) => {
      tournament = tournaments.get(id) else return saved is none
      only_adds_words_of(tournament.side_of(at, tx.user_id), was else [], saved else [])
    })

    tx.guard_rule("captains only add offers and replies of their own", own_words)

    // The rest protect the other facts that a forfeit is judged on.
    now = spans.minute_of(tx.now)
    true_record = offers.all_changes(before.offers, ((id, at, cancellations), was, saved) => {
      tournament = tournaments.get(id) else return true
      tournament.matches[at].cancellations == cancellations
        and is_recorded_truly(tournament.period, was else [], saved else [], now)
    })

    tx.guard_rule("offers and replies are recorded where and when they're made", true_record)

    same_terms = tournaments.all_changes(before.tournaments, (_, was, saved) => {
      (was, saved) is not (some(earlier), some(later)) or keeps_terms(earlier, later)
    })

    tx.guard_rule("the teams, terms and bracket are fixed, and the period only grows", same_terms)

    offers_stand = tournaments.all_changes(before.tournaments, (_, was, saved) => {
      (was, saved) is not (some(earlier), some(later)) or counts_cancellations(earlier, later)
    })

    tx.guard_rule("offers are set aside only when a booking is canceled", offers_stand)

    fair_deadlines = tournaments.all_changes(before.tournaments, (_, was, saved) => {
      saved is not some(tournament) or has_fair_deadlines(was, tournament, now)
    })

    tx.guard_rule("a deadline gives the captains their full chance, or is rushed", fair_deadlines)

    fair_forfeits = tournaments.all_changes(before.tournaments, (_, was, saved) => {
      (was, saved) is not (some(earlier), some(later)) or not has_rushed_forfeit(earlier, later)
    })

    tx.guard_rule("no team forfeits on a rushed deadline", fair_forfeits)

    // No route can break the rules on rest and room, so their checks above never fail.
    if not tx.skips_proof {
      proved require if before.is_valid() { after.is_valid() }
      proved require if before.is_valid() { rested and has_room }
    }
  }
}

fn slots_leave_room(tournament: Tournament) -> Bool {
  claim result == every at, game in tournament.matches {
    if game.slot() is some(slot) { timetable.leaves_room(tournament, at, slot.span.finish) }
  }

  for game in tournament.matches {
    slot = game.slot() else continue
    if slot.span.finish > tournament.period.finish { return false }
    if slot.span.finish > tournament.dates_of(game.round).finish { return false }
    for source in game.sources {
      earlier = tournament.matches[source.feeder() else continue].slot() else continue
      if earlier.span.finish + tournament.terms.rest_minutes > slot.span.start { return false }
    }
  }

  true
}

fn keeps_bookings(was: Tournament, saved: Tournament) -> Bool {
  every at, game in was.matches {
    game.status is not :booked(_) or saved.matches.get(at) == game
  }
}

fn keeps_results(was: Tournament, saved: Tournament) -> Bool {
  every at, game in was.matches { game.outcome() is none or saved.matches.get(at) == game }
}

fn decides_own_match(user_id: Str, was: Tournament, saved: Tournament) -> Bool {
  any at, game in saved.matches {
    game.outcome() != was.matches.get(at)?.outcome() and saved.side_of(at, user_id) is not none
  }
}

// Whether each result is between its match's own teams, and each team either has two losses, or has
// one match to play next, or has won.
fn has_true_standings(tournament: Tournament) -> Bool {
  var losses = List.filled(tournament.teams.size, 0), seats = List.filled(tournament.teams.size, 0)
  var last_winner: Size? = none
  for at, game in tournament.matches {
    teams = [tournament.team_at(at, 0), tournament.team_at(at, 1)]
    match game.status {
      :decided(Outcome { winner, loser, .. }) => {
        if teams != [winner, loser] and teams != [loser, winner] { return false }
        losses[loser] += 1
        last_winner = winner
      }
      :held(_) | :booked(_) => for team in teams { seats[team else continue] += 1 }
      :not_needed => {}
    }
  }

  if tournament.matches.all(game => game.slot() is none) {
    seats[last_winner else return false] += 1
  }

  every team, lost in losses {
    if lost < 2 { seats[team] == 1 } else { lost == 2 and seats[team] == 0 }
  }
}

fn only_adds_words_of(side: Side?, was: [Offer], saved: [Offer]) -> Bool {
  if saved.size < was.size { return false }
  for at, offer in was {
    kept = saved[at]
    if kept.side != offer.side or kept.times != offer.times or kept.made_at != offer.made_at {
      return false
    }

    is_waiting = offer.reply is none and offer.withdrawn_at is none
    if kept.withdrawn_at != offer.withdrawn_at and not (is_waiting and side == offer.side) {
      return false
    }

    may_reply = is_waiting and side == 1 - offer.side
    if kept.reply != offer.reply and not may_reply { return false }

    is_earliest_try = kept.tried_at is some(tried) and tried <= (offer.tried_at else tried)
    if kept.tried_at != offer.tried_at and not (may_reply and is_earliest_try) { return false }
  }

  saved[was.size..].all(
    offer => side == offer.side
      and offer.reply is none
      and offer.tried_at is none
      and offer.withdrawn_at is none
  )
}

// Whether each new offer is inside the period, and each new offer, reply, attempt and withdrawal is
// dated `now`.
fn is_recorded_truly(period: Span, was: [Offer], saved: [Offer], now: Minute) -> Bool {
  for at, offer in saved {
    if at >= was.size
        and not (offer.made_at == now and offer.times.all(it => period.contains(it))) {
      return false
    }

    is_new_reply = offer.reply != was.get(at)?.reply
    if is_new_reply and offer.reply?.made_at != now { return false }
    if offer.tried_at != was.get(at)?.tried_at and offer.tried_at != now { return false }
    if offer.withdrawn_at != was.get(at)?.withdrawn_at and offer.withdrawn_at != now {
      return false
    }
  }

  true
}

fn keeps_terms(was: Tournament, saved: Tournament) -> Bool {
  saved.teams == was.teams
    and saved.terms == was.terms
    and saved.period.start == was.period.start
    and saved.period.finish >= was.period.finish
    and saved.matches.map(game => (game.round, game.sources))
      == was.matches.map(game => (game.round, game.sources))
}

fn counts_cancellations(was: Tournament, saved: Tournament) -> Bool {
  for at, game in was.matches {
    later = saved.matches.get(at) else return false
    is_canceled = game.status is :booked(_) and later.status is :held(_)
    if later.cancellations != game.cancellations
        and not (is_canceled and later.cancellations == game.cancellations + 1) {
      return false
    }
  }

  true
}

fn has_fair_deadlines(was: Tournament?, saved: Tournament, now: Minute) -> Bool {
  for at, game in saved.matches {
    promised = if was is some(earlier)
        and earlier.matches.get(at) is some(same)
        and same.cancellations == game.cancellations {
      same.deadline
    } else {
      none
    }

    is_fair = match (promised, game.deadline) {
      (none, none) => not (game.status is :held(_) and saved.knows_teams(at))
      (none, some(set)) => saved.knows_teams(at) and is_set_by_terms(saved, game, set, now)
      (some(_), none) => false
      (some(first), some(set)) => set == first
        or (set.is_rushed and now < set.at <= first.at and set.time_begins == first.time_begins)
    }

    if not is_fair { return false }

    // If the clock is set back, a deadline that had passed may be short of room through no fault of
    // this change.
    if is_short_of_room(saved, at, now) {
      if not (was is some(earlier)
          and at < earlier.matches.size
          and is_short_of_room(earlier, at, now)) {
        return false
      }
    }
  }

  true
}

// Whether the captains' time begins now, or as late as their round's window calls for, and runs in
// full unless it's rushed.
fn is_set_by_terms(tournament: Tournament, game: Match, set: Deadline, now: Minute) -> Bool {
  Terms { agree_minutes, reply_minutes, .. } = tournament.terms
  var begins = now
  if tournament.window_of(game.round) is some(window) {
    begins = max(now, window.start - reply_minutes - agree_minutes)
  }

  (set.time_begins else now) == begins and (set.is_rushed or set.at == begins + agree_minutes)
}

// Whether a deadline that's still to come should be rushed, and isn't.
fn is_short_of_room(tournament: Tournament, at: Size, now: Minute) -> Bool {
  (game, terms) = (tournament.matches[at], tournament.terms)
  (:held(hold), some(Deadline { at: due, is_rushed: false, time_begins: _ })) =
    (game.status, game.deadline) else return false
  if due <= now { return false }

  var rested = tournament.dates_of(game.round).start
  for source in game.sources {
    outcome = tournament.matches[source.feeder() else continue].outcome() else continue
    rested = max(rested, outcome.finish + terms.rest_minutes)
  }

  hold.span.start < max(rested, due + terms.reply_minutes)
    or timetable.latest_finish(tournament, at) - max(rested, due) < terms.offer_minutes
}

// Only a new forfeit counts, since older data may have such a one, and results are final.
fn has_rushed_forfeit(was: Tournament, saved: Tournament) -> Bool {
  any at, game in was.matches {
    game.status is not :decided(_)
      and game.deadline?.is_rushed == true
      and saved.matches.get(at)?.status is some(:decided(Outcome { played: none, .. }))
  }
}

fn has_referee_clash(state: State, id: Str, tournament: Tournament) -> Bool {
  duties = tournament.duties() + state.duties_elsewhere(id, tournament.referees)
  has_overlap(duties.map(duty => (duty.referee_id, duty.span)))
}

fn has_channel_clash(state: State, id: Str, tournament: Tournament) -> Bool {
  var taken = tournament.broadcasts()
  for channel in Set.of(taken.map(it => it.0)) {
    taken.append(state.airtime_elsewhere(id, channel).map(span => (copy channel, span)))
  }

  has_overlap(taken)
}

// Whether two spans with the same owner overlap. If any do, two that are next in order do.
fn has_overlap(take taken: List<(Text, Span)>) -> Bool {
  claim if not result {
    every at, (owner, span) in old taken {
      every earlier in 0..at {
        (old taken)[earlier].0 != owner or not (old taken)[earlier].1.overlaps(span)
      }
    }
  }

  taken.sort_by(((owner, span)) => (owner[..], span.start))
  any at in 1..taken.size {
    taken[at - 1].0 == taken[at].0 and taken[at].1.start < taken[at - 1].1.finish
  }
}
