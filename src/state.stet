// The stored data, and the rules that every change to it has to pass.
import server/saved_state { Tx }
import server/store
import ./access
import ./spans { Span }
import ./tournament { Duty, Tournament }

pub data TournamentIndexes {
  person: store.Index<Text>,   // its captains and referees
  on_duty: store.Index<Text>,  // the referees whom it still needs
}

pub TournamentIndexes is store.Indexes<Text, Tournament> {
  fn add_keys(edit self, _id: Text, tournament: Tournament) {
    for team in tournament.teams { @person.add(team.captain.id) }
    for referee in tournament.referees { @person.add(referee.person.id) }
    for id in Set.of(tournament.duties().map(duty => duty.referee_id)) { @on_duty.add(id) }
  }
}

pub type State {
  pub tournaments: store.Table<Text, Tournament, store.InMemory, TournamentIndexes> = store.Table(),
}

pub State is store.Tables

pub const database = saved_state.Database<State>.new()

// Returns the duties of the other tournaments that share a referee with this one.
pub fn State.duties_elsewhere(self, id: Str, tournament: Tournament) -> List<Duty> {
  var seen = Set<Text>(), duties = List<Duty>()
  for referee in tournament.referees {
    for row in @tournaments.all_with_key(it => it.on_duty, referee.person.id) {
      if row.key() != id and seen.add(row.key()) { duties.append(row.value().duties()) }
    }
  }

  duties
}

pub State is saved_state.Stored {
  keeps_members = true

  fn rules(before: State, after: State, edit tx: Tx) {
    // A new table won't compile until it's listed here.
    State { tournaments } = after

    by_organizer = tournaments.all_changes(before.tournaments, (_, was, _) => {
      was is not none or tx.role >= access.organizer_role
    })

    tx.guard_rule("only an organizer creates a tournament", by_organizer)

    referees_free = tournaments.all_changes(before.tournaments, (id, _, saved) => {
      saved is not some(tournament) or not has_referee_clash(after, id, tournament)
    })

    tx.guard_rule("no referee has two matches at once", referees_free)
  }
}

fn has_referee_clash(state: State, id: Str, tournament: Tournament) -> Bool {
  duties = tournament.duties() + state.duties_elsewhere(id, tournament)
  has_overlap(duties.map(duty => (duty.referee_id, duty.span)))
}

// Whether two spans with the same owner overlap. If any do, two that are next in order do.
fn has_overlap(take taken: List<(Text, Span)>) -> Bool {
  taken.sort_by(((owner, span)) => (owner[..], span.start))
  any at in 1..taken.size {
    taken[at - 1].0 == taken[at].0 and taken[at].1.start < taken[at - 1].1.finish
  }
}
