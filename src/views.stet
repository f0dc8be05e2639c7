// What clients are sent. Clients count matches and seeds from 1, and see times in their own zone.
import json { Json }
import zone { Zone }
import ./bracket { Source }
import ./broadcasts
import ./conduct { Conduct, Evidence, distinct_minutes, met_requirements }
import ./inputs { Period, RoundPeriod }
import ./negotiation { Negotiation }
import ./offers { Answer }
import ./results
import ./rulings { Basis }
import ./spans { Minute, Span }
import ./timetable
import ./tournament { Booking, Side, Slot, Terms, Tournament }

pub data TournamentView is Json {
  id: Text,
  name: Text,
  zone: Text,
  start: Text,
  finish: Text,
  rounds: List<RoundPeriod>,
  terms: Terms,
  teams: List<TeamView>,
  referees: List<RefereeView>,
  matches: List<MatchView>,
  champion: Text?,
}

pub data TeamView {
  seed: Int,
  name: Text,
  captain: Text,
  zone: Text,
  losses: Int,
  eliminated: Bool,
}

pub data RefereeView { name: Text, away: List<Period> }

pub data MatchView is Json {
  number: Int,
  round: Text,
  sides: List<SideView>,
  status: Text,
  deadline: Text? = none,
  rushed: Bool? = none,
  hold: SlotView? = none,
  booking: SlotView? = none,
  channel: Text? = none,
  lost_broadcast: Bool,
  winner: Text? = none,
  finish: Text? = none,
}

pub data SlotView { start: Text, finish: Text, referee: Text }

pub data SideView { from: Text, team: Text? }

pub fn tournament_view(id: Str, tournament: Tournament, home: Zone, now: Minute) -> TournamentView {
  TournamentView {
    id,
    name: tournament.name,
    zone: tournament.zone,
    start: show_time(tournament.period.start, home),
    finish: show_time(tournament.period.finish, home),
    rounds: tournament.rounds.map(window => {
      Period { start, finish } = show_span(window.span, home)
      RoundPeriod { round: window.round.title(), start, finish }
    }),
    terms: tournament.terms,
    teams: List.filled_by(tournament.teams.size, at => team_view(tournament, at)),
    referees: tournament.referees.map(referee => {
      RefereeView {
        name: referee.person.name,
        away: referee.away.map(span => show_span(span, home)),
      }
    }),
    matches: List.filled_by(tournament.matches.size, at => match_view(tournament, at, home, now)),
    champion: results.champion(tournament).map(team => tournament.teams[team].name),
  }
}

fn team_view(tournament: Tournament, at: Size) -> TeamView {
  team = tournament.teams[at]
  TeamView {
    seed: at + 1,
    name: team.name,
    captain: team.captain.name,
    zone: team.zone,
    losses: results.losses(tournament, at),
    eliminated: results.is_eliminated(tournament, at),
  }
}

pub fn match_view(tournament: Tournament, at: Size, home: Zone, now: Minute) -> MatchView {
  game = tournament.matches[at]
  var view = MatchView {
    number: at + 1,
    round: game.round.title(),
    sides: [side_view(tournament, at, 0), side_view(tournament, at, 1)],
    status: status_name(tournament, at, now),
    lost_broadcast: game.lost_broadcast,
  }

  match game.status {
    :held(slot) => {
      view.deadline = game.deadline.map(deadline => show_time(deadline.at, home))
      view.rushed = game.deadline?.is_rushed
      view.hold = slot_view(tournament, slot, home)
    }
    :booked(booking) => {
      view.booking = slot_view(tournament, booking.slot, home)
      if booking.reason is :broadcast(channel) { view.channel = channel }
    }
    :decided(outcome) => {
      view.booking = outcome.played.map(booking => slot_view(tournament, booking.slot, home))
      view.winner = tournament.teams[outcome.winner].name
      view.finish = show_time(outcome.finish, home)
    }
    :not_needed => {}
  }

  view
}

fn status_name(tournament: Tournament, at: Size, now: Minute) -> Text {
  game = tournament.matches[at]
  match game.status {
    :held(_) => match game.deadline {
      none => "awaiting_teams"
      some(deadline) => if deadline.has_passed(now) { "awaiting_ruling" } else { "negotiating" }
    }
    :booked(Booking { reason: :agreed, .. }) => "agreed"
    :booked(Booking { reason: :ruled, .. }) => "default_time"
    :booked(Booking { reason: :broadcast(_), slot }) => {
      is_at_risk = broadcasts.is_at_risk(tournament, at, slot.span.start, now)
      if is_at_risk { "at_risk" } else { "reserved" }
    }
    :decided(outcome) => if outcome.played is none { "forfeited" } else { "played" }
    :not_needed => "not_needed"
  }
}

fn side_view(tournament: Tournament, at: Size, side: Side) -> SideView {
  SideView {
    from: describe(tournament.matches[at].sources[side]),
    team: tournament.team_at(at, side).map(team => tournament.teams[team].name),
  }
}

fn slot_view(tournament: Tournament, slot: Slot, home: Zone) -> SlotView {
  SlotView {
    start: show_time(slot.span.start, home),
    finish: show_time(slot.span.finish, home),
    referee: tournament.referees[slot.referee].person.name,
  }
}

fn describe(source: Source) -> Text {
  match source {
    :seed(team) => "seed {team + 1}"
    :winner_of(feeder) => "winner of match {feeder + 1}"
    :loser_of(feeder) => "loser of match {feeder + 1}"
  }
}

pub data NegotiationView {
  game: MatchView,
  earliest_start: Text,
  latest_finish: Text,
  open_starts: List<StartsView>,
  offers: List<OfferView>,
  conduct: List<ConductView>,
  recommendation: RecommendationView?,
}

pub NegotiationView is Json { game as "match" }

// The match can start at any minute from the first to the last.
pub data StartsView { first: Text, last: Text }

pub data OfferView {
  number: Int,
  team: Text,
  times: List<Period>,
  made_at: Text,
  reply_due: Text?,
  tried_at: Text?,
  withdrawn_at: Text?,
  reply: ReplyView?,
}

pub data ReplyView { answer: Answer, made_at: Text }

pub data ConductView {
  team: Text,
  offered_minutes: Int,
  missed_replies: Int,
  meets_requirements: Bool,
}

pub data RecommendationView {
  ruling: Text,
  team: Text? = none,
  start: Text? = none,
  basis: Basis? = none,
}

pub fn negotiation_view(talks: Negotiation, home: Zone, now: Minute) -> NegotiationView {
  // **What the referee sees.** Each team is shown with the distinct minutes that it offered.
  claim if talks.deadline() is some(deadline) {
    result.conduct.size == 2 and every side in 0..2 {
      result.conduct[side].team == team_name(talks.tournament, talks.at, side)
        and result.conduct[side].offered_minutes == distinct_minutes(talks.evidence(deadline), side)
    }
  }

  // A forfeit that's shown names a team that didn't meet the requirements, and its opponent is
  // shown with the required minutes on offer.
  claim if result.recommendation is some(shown) and shown.ruling == "forfeit" {
    talks.deadline() is some(deadline) and any side in 0..2 {
      shown.team == team_name(talks.tournament, talks.at, side)
        and not met_requirements(talks.evidence(deadline), side)
        and result.conduct[1 - side].offered_minutes >= talks.tournament.terms.offer_minutes
    }
  }

  room = timetable.room_of(talks.tournament, talks.at, now)
  evidence = talks.deadline().map(deadline => talks.evidence(deadline))
  NegotiationView {
    game: match_view(talks.tournament, talks.at, home, now),
    earliest_start: show_time(room.earliest_start, home),
    latest_finish: show_time(room.latest_finish, home),
    open_starts: talks.open_starts(now).map(starts => {
      StartsView { first: show_time(starts.start, home), last: show_time(starts.finish - 1, home) }
    }),
    offers: List.filled_by(talks.offers.size, at => offer_view(talks, at, evidence, home)),
    conduct: if evidence is some(record) { conduct_views(talks, record, now) } else { [] },
    recommendation: recommendation_view(talks, home, now),
  }
}

fn recommendation_view(talks: Negotiation, home: Zone, now: Minute) -> RecommendationView? {
  match try rulings.recommend(talks, now) {
    :forfeit(side) => RecommendationView {
      ruling: "forfeit",
      team: team_name(talks.tournament, talks.at, side),
    }
    :default_time(start, basis) => RecommendationView {
      ruling: "default_time",
      start: show_time(start, home),
      basis,
    }
    :no_room => RecommendationView { ruling: "no_room" }
  }
}

fn conduct_views(talks: Negotiation, evidence: Evidence, now: Minute) -> List<ConductView> {
  sides: List<Side> = [0, 1]
  sides.map(side => {
    Conduct { offered_minutes, missed_replies, meets_requirements } = evidence.conduct(side, now)
    team = team_name(talks.tournament, talks.at, side)
    ConductView { team, offered_minutes, missed_replies, meets_requirements }
  })
}

fn offer_view(talks: Negotiation, at: Size, evidence: Evidence?, home: Zone) -> OfferView {
  offer = talks.offers[at]
  due = if offer.reply is none and offer.tried_at is none and offer.withdrawn_at is none {
    evidence?.reply_due(offer)
  } else {
    none
  }

  OfferView {
    number: at + 1,
    team: team_name(talks.tournament, talks.at, offer.side),
    times: offer.times.map(time => show_span(time, home)),
    made_at: show_time(offer.made_at, home),
    reply_due: due.map(minute => show_time(minute, home)),
    tried_at: offer.tried_at.map(minute => show_time(minute, home)),
    withdrawn_at: offer.withdrawn_at.map(minute => show_time(minute, home)),
    reply: offer.reply.map(reply => ReplyView {
      answer: reply.answer,
      made_at: show_time(reply.made_at, home),
    }),
  }
}

fn team_name(tournament: Tournament, at: Size, side: Side) -> Text {
  tournament.teams[tournament.known_team(at, side)].name
}

fn show_span(span: Span, home: Zone) -> Period {
  Period { start: show_time(span.start, home), finish: show_time(span.finish, home) }
}

fn show_time(minute: Minute, home: Zone) -> Text {
  home.format("%FT%T%:z", spans.moment_of(minute))
}
