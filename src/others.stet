// What a tournament has to know about the others that share its referees.
//
// They limit it in two ways. No slot may overlap its referee's duties there, which is all that an
// offer or a booking has to respect. A change that moves holds also has to leave their overdue
// matches a time. Those are much slower to find, so a captain's request never looks for them.
import ./tournament { Duty, Tournament }

// Whatever moves holds takes this. Code that only books takes just the duties, as `elsewhere`.
pub data Others { duties: List<Duty> = [], neighbors: Neighbors = Neighbors {} }

// The other tournaments whose overdue matches could use one of this one's referees. Whether such a
// match has a time left also depends on referees whom this tournament doesn't share. So
// `their_duties` has all that the neighbors' own referees have to do, except in this tournament.
pub data Neighbors { tournaments: List<Tournament> = [], their_duties: List<Duty> = [] }
