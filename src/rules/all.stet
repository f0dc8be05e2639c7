// The rules that every change has to pass before it's saved. They're written apart from the code
// that makes the changes, so that one slip can't change both.
part of state

import server/saved_state { Tx }
import /src/soundness { is_sound }

pub State is saved_state.Stored {
  keeps_members = true

  fn rules(before: State, after: State, edit tx: Tx) {
    // A new table won't compile until it's listed here.
    State { tournaments: _, offers: _ } = after

    guard_setup(before, after, edit tx)
    guard_slots(before, after, edit tx)
    guard_results(before, after, edit tx)
    guard_offers(before, after, edit tx)
    guard_deadlines(before, after, edit tx)

    if not tx.skips_proof {
      proved require if before.is_valid() { after.is_valid() }
    }
  }
}

// Every stored tournament keeps the rules on rest, room and elimination.
spec fn State.is_valid(self) -> Bool {
  every id: Text {
    if @tournaments.row(id) is some(tournament) { is_sound(tournament) }
  }
}

pub proof fn new_state_is_valid() { claim State {}.is_valid() }

// Whether this is true of each tournament that was created or edited, given with its id.
fn all_saved(before: State, after: State, is_good: fn(Text, Tournament) -> Bool) -> Bool {
  after.tournaments.all_changes(before.tournaments, (id, _, saved) => {
    saved is not some(tournament) or is_good(id, tournament)
  })
}

// Whether this is true of each tournament that was edited, given as it was and as it's saved.
fn all_edited(before: State, after: State, is_good: fn(Tournament, Tournament) -> Bool) -> Bool {
  after.tournaments.all_changes(before.tournaments, (_, was, saved) => {
    (was, saved) is not (some(earlier), some(later)) or is_good(earlier, later)
  })
}
