// The stored data, and the rules that every change to it has to pass.
import server/saved_state { Tx }
import server/store
import ./access
import ./tournament { Tournament }

pub data TournamentIndexes { person: store.Index<Text> }

pub TournamentIndexes is store.Indexes<Text, Tournament> {
  fn add_keys(edit self, _id: Text, tournament: Tournament) {
    for team in tournament.teams { @person.add(team.captain.id) }
  }
}

pub type State {
  pub tournaments: store.Table<Text, Tournament, store.InMemory, TournamentIndexes> = store.Table(),
}

pub State is store.Tables

pub const database = saved_state.Database<State>.new()

pub State is saved_state.Stored {
  keeps_members = true

  fn rules(before: State, after: State, edit tx: Tx) {
    // A new table won't compile until it's listed here.
    State { tournaments } = after

    by_organizer = tournaments.all_changes(before.tournaments, (_, was, _) => {
      was is not none or tx.role >= access.organizer_role
    })

    tx.guard_rule("only an organizer creates a tournament", by_organizer)
  }
}
