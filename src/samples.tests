// Tournaments for the tests of the rules. Each begins at minute 1,000.
import error
import ./bracket { Round }
import ./draw
import ./others { Others }
import ./spans { Minute, Span }
import ./tournament { Person, Referee, RoundWindow, Team, Terms, Tournament }

pub const usual_terms = Terms {
  match_minutes: 60,
  rest_minutes: 30,
  agree_minutes: 500,
  offer_minutes: 240,
  reply_minutes: 100,
}

// For a tournament that shares no referee.
pub const alone = Others {}

pub fn span(start: Minute, finish: Minute) -> Span { Span { start, finish } }

pub fn dated(round: Round, start: Minute, finish: Minute) -> RoundWindow {
  RoundWindow { round, span: span(start, finish) }
}

pub fn referee(number: Int) -> Referee {
  Referee { person: Person { id: "referee{number}", name: "referee{number}" } }
}

pub fn cup(
  teams: Size,
  referees: Size = 1,
  finish: Minute = 10_000,
  terms: Terms = usual_terms,
  others: Others = alone,
  now: Minute = 0,
  first_referee: Int = 0,
  rounds: List<RoundWindow> = [],
) -> Tournament {
  var made = Tournament {
    name: "Cup",
    zone: "UTC",
    period: span(1_000, finish),
    terms,
    teams: List.filled_by(teams, at => {
      Team {
        name: "team{at}",
        captain: Person { id: "captain{at}", name: "captain{at}" },
        zone: "UTC",
      }
    }),
    referees: List.filled_by(referees, at => referee(first_referee + at)),
    rounds,
  }

  draw.draw_up(edit made, others, now)
  made
}

// The start of each match's slot.
pub fn slot_starts(made: Tournament) -> List<Minute> {
  made.matches.filter_map(game => game.slot()?.span.start)
}

// Returns the code that the step is refused with, or "" if it isn't.
pub fn refusal(step: fn() fails error.Error) -> Text {
  step() catch e { return e.client_code() }
  ""
}
