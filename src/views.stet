// What clients are sent. Clients count matches and seeds from 1, and see times in their own zone.
import json { Json }
import zone { Zone }
import ./bracket { Source }
import ./spans { Minute }
import ./tournament { Slot, Terms, Tournament }

pub data TournamentView is Json {
  id: Text,
  name: Text,
  zone: Text,
  start: Text,
  finish: Text,
  terms: Terms,
  teams: List<TeamView>,
  referees: List<Text>,
  matches: List<MatchView>,
}

pub data TeamView { seed: Int, name: Text, captain: Text, zone: Text }

pub data MatchView is Json { number: Int, round: Text, sides: List<SideView>, hold: SlotView? }

pub data SlotView { start: Text, finish: Text, referee: Text }

pub data SideView { from: Text }

pub fn tournament_view(id: Str, tournament: Tournament, home: Zone) -> TournamentView {
  TournamentView {
    id,
    name: tournament.name,
    zone: tournament.zone,
    start: show_time(tournament.period.start, home),
    finish: show_time(tournament.period.finish, home),
    terms: tournament.terms,
    teams: List.filled_by(tournament.teams.size, at => team_view(tournament, at)),
    referees: tournament.referees.map(referee => referee.person.name),
    matches: List.filled_by(tournament.matches.size, at => match_view(tournament, at, home)),
  }
}

fn team_view(tournament: Tournament, at: Size) -> TeamView {
  team = tournament.teams[at]
  TeamView { seed: at + 1, name: team.name, captain: team.captain.name, zone: team.zone }
}

pub fn match_view(tournament: Tournament, at: Size, home: Zone) -> MatchView {
  game = tournament.matches[at]
  MatchView {
    number: at + 1,
    round: game.round.title(),
    sides: game.sources.map(source => SideView { from: describe(source) }),
    hold: game.slot().map(slot => slot_view(tournament, slot, home)),
  }
}

fn slot_view(tournament: Tournament, slot: Slot, home: Zone) -> SlotView {
  SlotView {
    start: show_time(slot.span.start, home),
    finish: show_time(slot.span.finish, home),
    referee: tournament.referees[slot.referee].person.name,
  }
}

fn describe(source: Source) -> Text {
  match source {
    :seed(team) => "seed {team + 1}"
    :winner_of(feeder) => "winner of match {feeder + 1}"
    :loser_of(feeder) => "loser of match {feeder + 1}"
  }
}

fn show_time(minute: Minute, home: Zone) -> Text {
  home.format("%FT%T%:z", Moment.from_seconds(minute * 60))
}
