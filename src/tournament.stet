// A tournament as it's stored.
import ./bracket { Round, Source }

pub const max_teams = 256

pub type Name = Text where 1 <= it.char_count() <= 80

// A member's account. Names can't be changed, so the name is kept here for showing.
pub data Person { id: Text, name: Text }

pub data Team { name: Name, captain: Person }

pub data Match { round: Round, sources: [Source; 2] }

// Teams and matches are referred to by their position. The teams are in seed order, and a match
// comes after those that feed it.
pub data Tournament { name: Name, teams: List<Team>, matches: List<Match> }
