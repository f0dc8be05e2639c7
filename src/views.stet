// What clients are sent. Clients count matches and seeds from 1.
import json { Json }
import ./bracket { Source }
import ./tournament { Tournament }

pub data TournamentView is Json {
  id: Text,
  name: Text,
  teams: List<TeamView>,
  matches: List<MatchView>,
}

pub data TeamView { seed: Int, name: Text, captain: Text }

pub data MatchView is Json { number: Int, round: Text, sides: List<SideView> }

pub data SideView { from: Text }

pub fn tournament_view(id: Str, tournament: Tournament) -> TournamentView {
  TournamentView {
    id,
    name: tournament.name,
    teams: List.filled_by(tournament.teams.size, at => team_view(tournament, at)),
    matches: List.filled_by(tournament.matches.size, at => match_view(tournament, at)),
  }
}

fn team_view(tournament: Tournament, at: Size) -> TeamView {
  team = tournament.teams[at]
  TeamView { seed: at + 1, name: team.name, captain: team.captain.name }
}

pub fn match_view(tournament: Tournament, at: Size) -> MatchView {
  game = tournament.matches[at]
  MatchView {
    number: at + 1,
    round: game.round.title(),
    sides: game.sources.map(source => SideView { from: describe(source) }),
  }
}

fn describe(source: Source) -> Text {
  match source {
    :seed(team) => "seed {team + 1}"
    :winner_of(feeder) => "winner of match {feeder + 1}"
    :loser_of(feeder) => "loser of match {feeder + 1}"
  }
}
