// A tournament as it's stored.
import error
import tzdata
import zone { Zone }
import server/store
import ./bracket { Round, Source }
import ./spans { Minute, Span }

pub const max_teams = 256
pub const max_referees = 64
pub const max_absences = 100

pub type Name = Text where 1 <= it.char_count() <= 80

// A member's account. Names can't be changed, so the name is kept here for showing.
pub data Person { id: Text, name: Text }

pub data Team { name: Name, captain: Person, zone: Text }

pub data Referee { person: Person, away: List<Span> = [] }

// A length of time of up to a year.
pub type Minutes = Int where 1 <= it <= 525_600
pub type RestMinutes = Int where 0 <= it <= 525_600

pub data Terms {
  match_minutes: Minutes,
  rest_minutes: RestMinutes,
  agree_minutes: Minutes,  // from when the captains' time begins to their deadline
  offer_minutes: Minutes,  // how much time each team has to offer by the deadline
  reply_minutes: Minutes,  // how soon a team has to reply to an offer
}

pub data Slot { span: Span, referee: Size }

// There's one way to spell a channel, so that two spellings can't share its airtime.
pub type Channel = Text
  where 1 <= it.size <= 40 and it.bytes.all(byte => byte is 'a'..='z' | '0'..='9' | '-'),
    "must be 1 to 40 lower-case letters, digits and hyphens"

// How a match got its time.
pub type Reason = agreed | ruled | broadcast(Channel)

pub data Booking { slot: Slot, reason: Reason }

// `played` is none for a forfeit.
pub data Outcome { winner: Size, loser: Size, finish: Minute, played: Booking? }

pub type Status =
  | held(Slot)  // It has no time yet. This is its last chance, which no other match may take.
  | booked(Booking)
  | decided(Outcome)
  | not_needed  // a decider, after a final that settled the tournament

// A rushed deadline left the captains less time or less room than the terms promise.
pub data Deadline {
  at: Minute,
  is_rushed: Bool = false,
  // when the captains' time begins, if their round's window put that off
  time_begins: Minute? = none,
}

pub fn Deadline.has_passed(self, now: Minute) -> Bool { now >= @at }

// The first or the second team of a match.
pub type Side = Int where 0 <= it <= 1

pub data Match {
  round: Round,
  sources: [Source; 2],
  status: Status,
  deadline: Deadline? = none,    // set once its captains can negotiate
  cancellations: Int = 0,        // how many of its bookings have been canceled
  lost_broadcast: Bool = false,  // because an earlier match finished late
}

// Stored rows have that field's older name.
pub Match is store.Row { cancellations as "attempt" }

// The slot of a match that's still to be played.
pub fn Match.slot(self) -> Slot? {
  match @status {
    :held(slot) => slot
    :booked(booking) => booking.slot
    :decided(_) | :not_needed => none
  }
}

pub fn Match.outcome(self) -> Outcome? {
  if @status is :decided(outcome) { outcome } else { none }
}

fn Match.is_fed_from_before(self, at: Size) -> Bool {
  @sources.all(source => source.feeder() is not some(feeder) or feeder < at)
}

pub fn Match.is_fed_by(self, feeder: Size) -> Bool {
  @sources[0].feeder() == feeder or @sources[1].feeder() == feeder
}

// A round's matches have to start and finish inside its window.
pub data RoundWindow { round: Round, span: Span }

pub type Calendar = List<RoundWindow>
  where every at, window in it {
    every earlier in 0..at { it[earlier].round != window.round }
  }

// Teams, referees and matches are referred to by their position. The teams are in seed order, and a
// match comes after those that feed it.
pub data Tournament {
  name: Name,
  zone: Text,
  period: Span,
  terms: Terms,
  teams: List<Team>,
  referees: List<Referee>,
  matches: List<Match> = [],
  rounds: Calendar = [],
} where every at, game in matches { game.is_fed_from_before(at) }

// For claims: nothing but the matches has changed, and there are as many of those.
pub spec fn Tournament.has_setup_of(self, was: Tournament) -> Bool {
  identical(self, Tournament { ..was, matches: @matches }) and @matches.size == was.matches.size
}

// For claims: nothing but this match's status has changed.
pub spec fn Tournament.differs_only_at(self, was: Tournament, at: Int) -> Bool {
  @has_setup_of(was) and every other, game in @matches {
    game
      == if other == at {
        Match { ..was.matches[at], status: game.status }
      } else {
        was.matches[other]
      }
  }
}

pub fn Tournament.window_of(self, round: Round) -> Span? {
  claim (result is none) == every window in @rounds { window.round != round }
  claim every window in @rounds {
    if window.round == round { result == window.span }
  }

  @rounds.first_where(window => window.round == round)?.span
}

// When a round may be played. One that has no window has the whole period.
pub fn Tournament.dates_of(self, round: Round) -> Span { @window_of(round) else @period }

// Returns the zone in which this member writes and reads times: their team's, or the tournament's.
pub fn Tournament.zone_for(self, member_id: Str) -> Zone {
  name = @teams.first_where(team => team.captain.id == member_id)?.zone else @zone
  tzdata.load(name) else panic("a zone was checked before it was saved")
}

pub fn Tournament.has_referee(self, member_id: Str) -> Bool {
  @referees.any(referee => referee.person.id == member_id)
}

pub fn Tournament.has_captain(self, member_id: Str) -> Bool {
  @teams.any(team => team.captain.id == member_id)
}

// Returns the position of the match that clients know by this number.
pub fn Tournament.match_numbered(self, number: Int) -> Size {
  if not (1 <= number <= @matches.size) { fail error.not_found() }
  number - 1
}

// Returns the team on one side of a match, once that's known.
pub fn Tournament.team_at(self, at: Size, side: Side) -> Size? {
  match @matches[at].sources[side] {
    :seed(team) => team
    :winner_of(feeder) => @matches[feeder].outcome()?.winner
    :loser_of(feeder) => @matches[feeder].outcome()?.loser
  }
}

pub fn Tournament.known_team(self, at: Size, side: Side) -> Size {
  @team_at(at, side) else panic("the match's teams are known")
}

// A match's teams are known once all of its feeders are decided.
pub spec fn Tournament.has_teams(self, at: Int) -> Bool {
  0 <= at < @matches.size and every source in @matches[at].sources {
    if source is :winner_of(feeder) | :loser_of(feeder) {
      feeder < at and @matches[feeder].status is :decided(_)
    }
  }
}

pub fn Tournament.knows_teams(self, at: Size) -> Bool {
  claim result == @has_teams(at)

  @team_at(at, 0) is not none and @team_at(at, 1) is not none
}

pub fn Tournament.check_teams_known(self, at: Size) {
  if not @knows_teams(at) {
    fail error.conflict("the match's teams aren't known yet", code: "teams_unknown")
  }
}

pub fn Tournament.check_unsettled(self, at: Size) {
  if @matches[at].status is not :held(_) {
    fail error.conflict("the match's time is already settled", code: "settled")
  }
}

pub spec fn Tournament.is_captain_of(self, at: Size, side: Side, member_id: Str) -> Bool {
  at < @matches.size
    and @team_at(at, side) is some(team)
    and @teams.get(team)?.captain.id == member_id
}

// Returns the side of a match that this member captains.
pub fn Tournament.side_of(self, at: Size, member_id: Str) -> Side? {
  claim if result is some(side) {
    @is_captain_of(at, side, member_id)
  } else {
    every side in 0..2 { not @is_captain_of(at, side, member_id) }
  }

  for side in 0..2 {
    if @team_at(at, side) is some(team) and @teams[team].captain.id == member_id { return side }
  }

  none
}

// The time that a match takes if it starts then.
pub fn Tournament.span_from(self, start: Minute) -> Span {
  Span { start, finish: start + @terms.match_minutes }
}

pub fn Tournament.bookings(self) -> List<Booking> {
  @matches.filter_map(game => if game.status is :booked(booking) { some(booking) } else { none })
}

pub fn Tournament.broadcasts(self) -> List<(Text, Span)> {
  @bookings().filter_map(booking => {
    :broadcast(channel) = booking.reason else return none
    (channel, booking.slot.span)
  })
}

pub fn Tournament.airtime(self, channel: Str) -> List<Span> {
  claim every game in @matches {
    if game.status is :booked(Booking { slot, reason: :broadcast(name) }) and name == channel {
      result.has(slot.span)
    }
  }

  @broadcasts().filter(((name, _)) => name == channel).map(((_, span)) => span)
}

// A time for which a referee is taken, by a hold or a booking.
pub data Duty { referee_id: Text, span: Span }

pub spec fn Tournament.is_duty_for(self, duty: Duty, slot: Slot) -> Bool {
  slot.referee < @referees.size
    and duty.referee_id == @referees[slot.referee].person.id
    and duty.span == slot.span
}

pub fn Tournament.duty(self, slot: Slot) -> Duty {
  Duty { referee_id: @referees[slot.referee].person.id, span: slot.span }
}

pub spec fn Tournament.has_duty(self, duty: Duty) -> Bool {
  any game in @matches { game.slot() is some(slot) and @is_duty_for(duty, slot) }
}

pub fn Tournament.duties(self) -> List<Duty> {
  claim every duty: Duty { result.has(duty) == @has_duty(duty) }

  @matches.filter_map(game => @duty(try game.slot()))
}

pub fn Tournament.is_referee_away(self, slot: Slot) -> Bool {
  @referees[slot.referee].away.any(span => span.overlaps(slot.span))
}

pub fn Tournament.has_slot_with_referee_away(self) -> Bool {
  @matches.any(game => game.slot() is some(slot) and @is_referee_away(slot))
}
