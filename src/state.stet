// The stored tables, and their queries. The rules that every change has to pass are in rules/.
part rules/all, rules/deadlines, rules/offers, rules/results, rules/setup, rules/slots

import server/saved_state
import server/store
import ./negotiation { Negotiation }
import ./offers { Offer }
import ./others { Neighbors, Others }
import ./overdue
import ./spans { Minute, Span }
import ./tournament { Duty, Match, Referee, Tournament }

pub data TournamentIndexes {
  person: store.Index<Text>,   // its captains and referees
  on_duty: store.Index<Text>,  // the referees whom it still needs
  on_call: store.Index<Text>,  // all of its referees, while a match has no time
  on_air: store.Index<Text>,   // the channels that it has reserved
}

pub TournamentIndexes is store.Indexes<Text, Tournament> {
  fn add_keys(edit self, _id: Text, tournament: Tournament) {
    for team in tournament.teams { @person.add(team.captain.id) }
    for referee in tournament.referees { @person.add(referee.person.id) }
    for id in Set.of(tournament.duties().map(duty => duty.referee_id)) { @on_duty.add(id) }
    if tournament.matches.any(game => game.status is :held(_)) {
      for referee in tournament.referees { @on_call.add(referee.person.id) }
    }

    for channel in Set.of(tournament.broadcasts().map(it => it.0)) { @on_air.add(channel) }
  }
}

pub type State {
  pub tournaments: store.Table<Text, Tournament, store.InMemory, TournamentIndexes> = store.Table(),
  // By tournament, match and the match's `cancellations`, so that canceling a booking sets its
  // offers aside. They're kept apart so that the tournament's row stays small.
  pub offers: store.Table<(Text, Int, Int), List<Offer>> = store.Table(),
}

pub State is store.Tables

pub const database = saved_state.Database<State>.new()

// Returns what a tournament with these referees has to know before it moves any holds.
pub fn State.others(self, id: Str, referees: [Referee], now: Minute) -> Others {
  Others { duties: @duties_elsewhere(id, referees), neighbors: @neighbors(id, referees, now) }
}

// Returns the duties of the other tournaments that need any of these referees.
pub fn State.duties_elsewhere(self, id: Str, referees: [Referee]) -> List<Duty> {
  var seen = Set<Text>(), duties = List<Duty>()
  for referee in referees {
    for row in @tournaments.all_with_key(it => it.on_duty, referee.person.id) {
      if row.key() != id and seen.add(row.key()) { duties.append(row.value().duties()) }
    }
  }

  duties
}

// Returns the other tournaments whose overdue matches could use any of these referees, even one who
// has no duty there.
pub fn State.neighbors(self, id: Str, referees: [Referee], now: Minute) -> Neighbors {
  var seen = Set<Text>(), tournaments = List<Tournament>(), theirs = Map<Text, Referee>()
  for referee in referees {
    for row in @tournaments.all_with_key(it => it.on_call, referee.person.id) {
      if row.key() == id or not seen.add(row.key()) { continue }
      if overdue.reach(row.value(), now) is none { continue }
      tournaments.push(row.value())
      for other in row.value().referees { theirs[other.person.id] = other }
    }
  }

  Neighbors { tournaments, their_duties: @duties_elsewhere(id, theirs.values()) }
}

// Returns the times at which the other tournaments use a channel.
pub fn State.airtime_elsewhere(self, id: Str, channel: Str) -> List<Span> {
  var taken = List<Span>()
  for row in @tournaments.all_with_key(it => it.on_air, channel) {
    if row.key() != id { taken.append(row.value().airtime(channel)) }
  }

  taken
}

// For claims: the stored offers of a match, since its last canceled booking.
pub spec fn State.offers_for(self, id: Str, at: Size, game: Match) -> [Offer] {
  @offers.row((id, at, game.cancellations)) else []
}

pub fn State.negotiation(self, id: Str, take tournament: Tournament, at: Size) -> Negotiation {
  claim result.tournament == tournament and result.at == at
  claim at < tournament.matches.size
    and result.offers == @offers_for(id, at, tournament.matches[at])

  elsewhere = @duties_elsewhere(id, tournament.referees)
  offers = @offers.get((id, at, tournament.matches[at].cancellations)) else []
  Negotiation { tournament, at, offers, elsewhere }
}

pub fn State.save_negotiation(edit self, id: Str, talks: Negotiation) {
  claim @tournaments.row(id) == talks.tournament
  claim talks.at < talks.tournament.matches.size
    and @offers_for(id, talks.at, talks.tournament.matches[talks.at]) == talks.offers

  if @tournaments.get(id) != talks.tournament { @tournaments.put(id, talks.tournament) }
  @offers.put((id, talks.at, talks.tournament.matches[talks.at].cancellations), talks.offers)
}

pub fn State.remove_tournament(edit self, id: Str) {
  @tournaments.remove(id)
  _ = @offers.remove_range(:under(id))
}
