// A tournament as it's stored.

pub const max_teams = 256

pub type Name = Text where 1 <= it.char_count() <= 80

// A member's account. Names can't be changed, so the name is kept here for showing.
pub data Person { id: Text, name: Text }

pub data Team { name: Name, captain: Person }

// The teams are in seed order, and are referred to by their position.
pub data Tournament { name: Name, teams: List<Team> }
