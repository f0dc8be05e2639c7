// A tournament as it's stored.
import tzdata
import zone { Zone }
import ./bracket { Round, Source }
import ./spans { Span }

pub const max_teams = 256

pub type Name = Text where 1 <= it.char_count() <= 80

// A member's account. Names can't be changed, so the name is kept here for showing.
pub data Person { id: Text, name: Text }

pub data Team { name: Name, captain: Person, zone: Text }

pub data Match { round: Round, sources: [Source; 2] }

// Teams and matches are referred to by their position. The teams are in seed order, and a match
// comes after those that feed it.
pub data Tournament {
  name: Name,
  zone: Text,
  period: Span,
  teams: List<Team>,
  matches: List<Match>,
}

// Returns the zone in which this member writes and reads times: their team's, or the tournament's.
pub fn Tournament.zone_for(self, member_id: Str) -> Zone {
  name = @teams.first_where(team => team.captain.id == member_id)?.zone else @zone
  tzdata.load(name) else panic("a zone was checked before it was saved")
}
