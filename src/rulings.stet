// What happens to a match whose captains didn't agree by the deadline.
import error
import ./conduct { Conduct, Evidence, distinct_minutes, met_requirements }
import ./negotiation { Negotiation }
import ./others { Neighbors, Others }
import ./preference { favorite, is_of_kind, is_preferred, rank, suits, was_declined, was_offered }
import ./results
import ./soundness { is_on_calendar, is_sound }
import ./spans { Minute, Span, covers, fits, is_merged }
import ./timetable
import ./tournament { Deadline, Side, Tournament }

// Why a default time was chosen, from the best reason to the worst.
pub type Basis = both_offered | offered | offered_but_declined | earliest_open | short_notice

// The reason that goes with a start, for the claims.
spec fn basis_of(evidence: Evidence, favored: Side, start: Int, now: Int) -> Basis {
  if start < now + evidence.terms.reply_minutes { return :short_notice }
  match rank(evidence, favored, start) {
    0 => :both_offered
    1 | 2 => :offered
    3 | 4 => :offered_but_declined
    else => :earliest_open
  }
}

pub type Recommendation =
  | forfeit(Side)
  | default_time(start: Minute, basis: Basis)
  | no_room  // The match can't be played unless an organizer makes room.

// Returns none unless the match is waiting for a ruling.
pub fn recommend(talks: Negotiation, now: Minute) -> Recommendation? {
  claim (result is not none) == (talks.deadline() is some(deadline) and now >= deadline.at)

  // **No unfair forfeit.** It's never recommended against a team that met the requirements.
  claim if result is some(:forfeit(side)) {
    talks.deadline() is some(deadline) and not met_requirements(talks.evidence(deadline), side)
  }

  // It's recommended just when the captains had their full chance, only one of them took it, and
  // that one still has enough on offer.
  claim if talks.deadline() is some(deadline) and now >= deadline.at {
    evidence = talks.evidence(deadline)
    every side: Side {
      (result == :forfeit(side))
        == (not deadline.is_rushed
          and not met_requirements(evidence, side)
          and met_requirements(evidence, 1 - side)
          and distinct_minutes(evidence, 1 - side) >= evidence.terms.offer_minutes)
    }
  }

  // **A usable default.** It can be booked, and there's no room only if no time can.
  claim if result is some(:default_time(start, _)) { talks.can_book(start, now) }
  claim if result is some(:no_room) {
    every start: Minute { not talks.can_book(start, now) }
  }

  // It's never outside the round's window.
  claim if result is some(:default_time(start, _)) {
    is_on_calendar(talks.tournament, talks.at, start)
  }

  // No time that could be booked comes before it in the order of preference.
  claim if result is some(:default_time(start, basis)) and talks.deadline() is some(deadline) {
    evidence = talks.evidence(deadline)
    basis == basis_of(evidence, favorite(evidence), start, now) and every other: Minute {
      if talks.can_book(other, now) {
        is_preferred(evidence, favorite(evidence), start, other, now)
      }
    }
  }

  deadline = try talks.deadline()
  if not deadline.has_passed(now) { return none }
  evidence = talks.evidence(deadline)
  (first, second) = (evidence.conduct(0, now), evidence.conduct(1, now))
  if not deadline.is_rushed and first.meets_requirements != second.meets_requirements {
    (met, missed): (Conduct, Side) = if first.meets_requirements { (first, 1) } else { (second, 0) }
    if met.offered_minutes >= evidence.terms.offer_minutes { return :forfeit(missed) }
  }

  favored = favored_side(evidence, first.offered_minutes, second.offered_minutes)
  (start, basis) = default_time(evidence, favored, talks.open_starts(now), now) else return :no_room
  :default_time(start, basis)
}

// A referee may choose any time that could be booked, and not only the recommended one.
pub fn set_default_time(edit talks: Negotiation, start: Minute, now: Minute) {
  claim if (old talks).tournament.has_teams(talks.at) and (old talks).deadline() is some(deadline) {
    succeeds == (now >= deadline.at and (old talks).can_book(start, now))
  }

  claim if succeeds { talks.is_booking(old talks, start, :ruled, now) }
  claim if is_sound((old talks).tournament) { is_sound(talks.tournament) }

  _ = missed_deadline(talks, now)
  timetable.book(edit talks.tournament, talks.at, start, :ruled, talks.elsewhere, now)
}

// Returns the tournament after the forfeit. That's the one ruling that may move holds, so it adds
// the neighbors to the duties that the negotiation has already loaded.
pub fn declare_forfeit(
  take talks: Negotiation,
  side: Side,
  take neighbors: Neighbors,
  now: Minute,
) -> Tournament {
  // Not even a referee can make a team forfeit that met the requirements, or never had its time.
  claim if succeeds {
    (old talks).deadline() is some(deadline)
      and now >= deadline.at
      and not deadline.is_rushed
      and not met_requirements((old talks).evidence(deadline), side)
      and result.matches[(old talks).at].status is :decided(outcome)
      and outcome.loser == (old talks).tournament.team_at((old talks).at, side)
  }

  claim if succeeds and is_sound((old talks).tournament) { is_sound(result) }

  deadline = missed_deadline(talks, now)
  if talks.evidence(deadline).conduct(side, now).meets_requirements {
    fail error.conflict("this team met the offer and reply requirements", code: "met_requirements")
  }

  if deadline.is_rushed {
    fail error.conflict("the captains didn't have their full chance to agree", code: "rushed")
  }

  others = Others { duties: take talks.elsewhere, neighbors }
  results.forfeit(edit talks.tournament, talks.at, side, others, now)
  talks.tournament
}

fn missed_deadline(talks: Negotiation, now: Minute) -> Deadline {
  talks.check_open()
  deadline = talks.deadline() else panic("a match that's open has a deadline")
  if not deadline.has_passed(now) {
    fail error.conflict("the captains still have time to agree", code: "before_deadline")
  }

  deadline
}

// The team that offered more time gets its way. In a tie, it's the one that offered first.
fn favored_side(evidence: Evidence, first_minutes: Int, second_minutes: Int) -> Side {
  if first_minutes == second_minutes {
    return evidence.offers.first_where(offer => offer.withdrawn_at is none)?.side else 0
  }

  if first_minutes > second_minutes { 0 } else { 1 }
}

// Returns the earliest of the best times that give the teams a reply period's notice. If no open
// time gives that much, it returns the one that gives the most.
fn default_time(
  evidence: Evidence,
  favored: Side,
  open_starts: [Span],
  now: Minute,
) -> (Minute, Basis)? {
  proved require is_merged(open_starts) and every start: Minute {
    if covers(open_starts, start) {
      evidence.period.start <= start <= evidence.period.finish - evidence.terms.match_minutes
    }
  }

  claim if result is none {
    every start: Minute { not covers(open_starts, start) }
  }

  claim if result is some((start, basis)) {
    covers(open_starts, start)
      and basis == basis_of(evidence, favored, start, now)
      and every other: Minute {
        if covers(open_starts, other) { is_preferred(evidence, favored, start, other, now) }
      }
  }

  last_start = try spans.latest(open_starts)
  first_start = now + evidence.terms.reply_minutes
  if last_start < first_start { return (last_start, :short_notice) }
  with_notice = spans.common(open_starts, [Span { start: first_start, finish: last_start + 1 }])

  (offered, others) = (offered_by(evidence, favored), offered_by(evidence, 1 - favored))
  choices: List<(List<Span>, Basis)> = [
    (spans.common(offered, others), :both_offered),
    (spans.common(offered, not_declined(evidence, favored)), :offered),
    (spans.common(others, not_declined(evidence, 1 - favored)), :offered),
    (offered, :offered_but_declined),
    (others, :offered_but_declined),
  ]

  // The choices are the kinds of time in preference.stet, in order.
  prove every kind in 0..5 {
    every minute in evidence.period.start..evidence.period.finish {
      covers(choices[kind].0, minute) == is_of_kind(evidence, favored, kind, minute)
    }
  }

  for kind, (times, basis) in choices {
    invariant every start: Minute {
      if covers(with_notice, start) { rank(evidence, favored, start) >= kind }
    }

    starts = spans.starts_inside(times, evidence.terms.match_minutes)
    prove every start: Minute {
      if covers(with_notice, start) {
        covers(starts, start) == suits(evidence, favored, kind, start)
      }
    }

    if spans.earliest(spans.common(starts, with_notice)) is some(start) { return (start, basis) }
  }

  (spans.earliest(with_notice) else panic("the last start gives notice"), :earliest_open)
}

fn offered_by(evidence: Evidence, side: Side) -> List<Span> {
  claim is_merged(result)
  claim every minute: Minute {
    covers(result, minute) == was_offered(evidence, side, minute)
  }

  standing = evidence.offers.filter(offer => offer.side == side and offer.withdrawn_at is none)
  spans.merged(standing.flat_map(offer => offer.times))
}

// A time that was declined stays so, even if this side offers it again.
fn not_declined(evidence: Evidence, side: Side) -> List<Span> {
  claim is_merged(result)
  claim every minute in evidence.period.start..evidence.period.finish {
    covers(result, minute) == not was_declined(evidence, side, minute)
  }

  declined =
    evidence.offers.filter(offer => offer.side == side and offer.reply?.answer == :declined)
  spans.gaps(declined.flat_map(offer => offer.times), evidence.period)
}
