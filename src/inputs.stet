// Turns what a client wrote into the program's own values, or fails with a 400 that names the
// field.
import error
import time
import tzdata
import unicode
import zone { LocalTime, Zone }
import server/saved_state { Tx }
import ./bracket { Round }
import ./spans { Minute, Span }
import ./tournament { Calendar, Person, RoundWindow, Side, Tournament }

pub fn invalid(field: Str, reason: error.Sentence) -> error.Error {
  error.with_field(error.bad_request(reason), field)
}

pub fn person_named(tx: Tx, name: Str, field: Str) -> Person {
  member = tx.members.by_name(name) else fail invalid(field, "no member has this name")
  Person { id: member.id, name: member.name }
}

pub fn zone_named(name: Str, field: Str) -> Zone {
  tzdata.load(name) else fail invalid(field, "must be an IANA time zone, such as Asia/Seoul")
}

// Reads a time with an offset, or a clock time in the `home` zone.
pub fn minute(text: Str, home: Zone, field: Str) -> Minute {
  moment = time.parse(text) else clock_time(text, home, field)
  if not (2000 <= time.date(moment).year <= 2999) {
    fail invalid(field, "must be in the years 2000 to 2999")
  }

  if moment.round_down(1m) != moment { fail invalid(field, "must be a whole minute") }
  spans.minute_of(moment)
}

// A guess at a time that's skipped or repeated could bring a team an hour late, so it's refused.
fn clock_time(text: Str, home: Zone, field: Str) -> Moment {
  wall = LocalTime.read(text)
    else fail invalid(field, "must be like 2027-03-05T19:00 or 2027-03-05T19:00:00+09:00")
  match home.to_moment(wall) {
    :unique(moment) => moment
    :ambiguous(_, _) => fail invalid(field, "the clocks show this time twice, so add an offset")
    :skipped(_, _) => fail invalid(field, "the clocks skip this time")
  }
}

pub data Period { start: Text, finish: Text }

// `path` is put before the names of the period's fields in an error.
pub fn Period.span(self, home: Zone, path: Str = "") -> Span {
  start = minute(@start, home, "{path}start")
  finish = minute(@finish, home, "{path}finish")
  if finish <= start { fail invalid("{path}finish", "must be after the start") }
  Span { start, finish }
}

pub fn spans_of(periods: [Period], home: Zone, field: Str) -> List<Span> {
  var found = List<Span>()
  for at, period in periods { found.push(period.span(home, "{field}[{at}].")) }
  found
}

pub data RoundPeriod { round: Text, start: Text, finish: Text }

// Returns the windows in the order of their rounds' first matches.
pub fn calendar(tournament: Tournament, entries: [RoundPeriod], home: Zone) -> Calendar {
  rounds = bracket.rounds(tournament.teams.size)
  var windows = Map<Round, Span>()
  for at, entry in entries {
    path = "rounds[{at}]."
    round = rounds.first_where(it => it.title() == entry.round)
      else fail invalid("{path}round", "must be one of the tournament's rounds")
    if windows.has(round) { fail invalid("{path}round", "is listed twice") }

    span = Period { start: entry.start, finish: entry.finish }.span(home, path)
    if span.start < tournament.period.start {
      fail invalid("{path}start", "can't be before the tournament's start")
    }

    if span.finish > tournament.period.finish {
      fail invalid("{path}finish", "can't be after the tournament's finish")
    }

    windows[round] = span
  }

  rounds.filter_map(round => RoundWindow { round, span: try windows.get(round) })
}

// Returns the side of a match that the team with this name is on.
pub fn side_named(tournament: Tournament, at: Size, name: Str, field: Str) -> Side {
  tournament.check_teams_known(at)
  for side in 0..2 {
    team = tournament.teams[tournament.known_team(at, side)]
    if unicode.name_key(team.name) == unicode.name_key(name) { return side }
  }

  fail invalid(field, "must be one of the match's teams")
}
