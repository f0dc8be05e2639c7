// How two captains arrive at a time for their match.
import error
import ./availability
import ./conduct { Evidence, falls_due, met_requirements, missed_reply, times_at_deadline }
import ./deadlines
import ./offers { Offer, Reply, max_offers_per_team }
import ./soundness { is_sound }
import ./spans { Minute, Span }
import ./timetable
import ./tournament { Deadline, Duty, Reason, Side, Tournament }

// One match, with all that bears on its time. `elsewhere` has the duties of the tournament's
// referees in other tournaments. It has no neighbors (others.stet), since a booking moves no hold.
pub data Negotiation {
  tournament: Tournament,
  at: Size,
  offers: List<Offer> = [],
  elsewhere: List<Duty> = [],
}

pub spec fn Negotiation.can_book(self, start: Int, now: Int) -> Bool {
  timetable.can_book(@tournament, @at, start, @elsewhere, now)
}

// Whether the only change to the tournament is this match's booking, at a start that was open.
pub spec fn Negotiation.is_booking(
  self,
  was: Negotiation,
  start: Int,
  reason: Reason,
  now: Int,
) -> Bool {
  was.can_book(start, now)
    and @tournament.differs_only_at(was.tournament, was.at)
    and @tournament.matches[was.at].status is :booked(booking)
    and booking.slot.span.start == start
    and booking.reason == reason
}

pub fn Negotiation.open_starts(self, now: Minute) -> List<Span> {
  if @tournament.matches[@at].status is not :held(_) { return [] }
  timetable.open_starts(@tournament, @at, @elsewhere, now)
}

// Returns none unless the captains are negotiating, which they may do until the referee rules.
pub fn Negotiation.deadline(self) -> Deadline? {
  claim @at < @tournament.matches.size
    and result
      == if @tournament.matches[@at].status is :held(_) {
        @tournament.matches[@at].deadline
      } else {
        none
      }

  game = @tournament.matches[@at]
  if game.status is :held(_) { game.deadline } else { none }
}

pub fn Negotiation.evidence(self, deadline: Deadline) -> Evidence {
  // The claims about forfeits call this too, so it mustn't leave anything out.
  claim result.offers == @offers and result.deadline == deadline.at
  claim result.terms == @tournament.terms and result.period == @tournament.period
  claim result.time_begins == deadline.time_begins

  Evidence {
    offers: @offers,
    terms: @tournament.terms,
    period: @tournament.period,
    deadline: deadline.at,
    time_begins: deadline.time_begins,
  }
}

// **No harder.** A change of calendar does no more than this to a deadline. No reply then falls due
// sooner, and a team that met the requirements, so far or in the end, still does.
pub proof fn asks_no_more(
  was: Negotiation,
  talks: Negotiation,
  earlier: Deadline,
  deadline: Deadline,
  side: Side,
  now: Minute,
  judged_at: Minute,
) {
  require deadlines.is_kept_or_advanced(earlier, deadline, now), talks.offers == was.offers
  require talks.tournament.terms == was.tournament.terms,
    talks.tournament.period == was.tournament.period
  claim every offer in talks.offers {
    falls_due(talks.evidence(deadline), offer) == falls_due(was.evidence(earlier), offer)
  }

  // An offer is dated after `now` only if the clock was set back.
  claim if (every offer in was.offers { offer.made_at <= now })
      and was.evidence(earlier).conduct(side, judged_at).meets_requirements {
    talks.evidence(deadline).conduct(side, judged_at).meets_requirements
  }

  // Every offer was made before both deadlines, so one that stood at the old one stands at the new.
  (before, after) = (was.evidence(earlier), talks.evidence(deadline))
  prove if (every offer in was.offers { offer.made_at <= now })
      and conduct.offered_enough(before, side) {
    conduct.offered_enough(after, side)
  } by {
    availability.covering_more_counts_more(
      times_at_deadline(before, side),
      times_at_deadline(after, side),
      before.period.start,
      before.period.finish,
    )
  }
}

pub fn Negotiation.check_open(self) {
  @tournament.check_teams_known(@at)
  @tournament.check_unsettled(@at)
}

pub fn Negotiation.offer(edit self, side: Side, times: [Span], now: Minute) {
  claim @tournament == old @tournament and @at == old @at
  claim if fails { @offers == old @offers }
  claim if succeeds {
    @offers == old @offers + [Offer { side, times, made_at: now }]
  }

  @check_open()
  if @offers.count(offer => offer.side == side) >= max_offers_per_team {
    fail error.conflict(
      "a team may make {max_offers_per_team} offers for a match",
      code: "too_many_offers",
    )
  }

  room = timetable.room_of(@tournament, @at, now)
  open_starts = @open_starts(now)
  for time in times {
    room.admit(time)
    starts = spans.starts_inside([time], @tournament.terms.match_minutes)
    if starts.is_empty() {
      fail error.conflict("a time is shorter than a match", code: "too_short")
    }

    if spans.common(starts, open_starts).is_empty() { fail timetable.no_referee() }
  }

  @offers.push(Offer { side, times, made_at: now })
}

// Whether the only change is this side's reply to an opponent's offer that was waiting for one.
spec fn adds_reply(was: [Offer], offers: [Offer], side: Side, number: Int, reply: Reply) -> Bool {
  1 <= number <= was.size
    and was[number - 1].side != side
    and was[number - 1].reply is none
    and was[number - 1].withdrawn_at is none
    and offers == was.with_item_at(number - 1, Offer { ..was[number - 1], reply })
}

// Whether the offer is waiting for this side's reply, and covers a match that starts then.
spec fn Negotiation.is_offered(self, side: Side, number: Int, start: Int) -> Bool {
  @tournament.has_teams(@at)
    and @tournament.matches[@at].status is :held(_)
    and @offers.get(number - 1) is some(offer)
    and offer.side != side
    and offer.reply is none
    and offer.withdrawn_at is none
    and spans.fits(offer.times, start, @tournament.terms.match_minutes)
}

// Whether a reply to the offer with this number would be in time.
spec fn Negotiation.is_in_time(self, number: Int, now: Int) -> Bool {
  @offers.get(number - 1) is some(offer)
    and if @deadline() is some(deadline) {
      now <= falls_due(@evidence(deadline), offer)
    } else {
      now <= offer.made_at + @tournament.terms.reply_minutes
    }
}

// Books the match. An offer holds nothing, so its time is checked again. If that fails, the offer
// records the attempt, which the caller has to save. So it does at short notice, until the reply is
// due.
pub fn Negotiation.accept(edit self, side: Side, number: Int, start: Minute, now: Minute) {
  claim if succeeds {
    adds_reply(old @offers, @offers, side, number, Reply { answer: :accepted, made_at: now })
  }

  claim if is_sound(old @tournament) { is_sound(@tournament) }

  // A refusal changes nothing, except to record an attempt at an offered start that wasn't open, or
  // one that was in time.
  claim if fails {
    @tournament == old @tournament
      and if (old self).is_offered(side, number, start)
          and (not (old self).can_book(start, now) or (old self).is_in_time(number, now)) {
            was = (old @offers)[number - 1]
            @offers == (old @offers).with_item_at(number - 1, Offer {
              ..was,
              tried_at: min(was.tried_at else now, now),
            })
          } else {
            @offers == old @offers
          }
  }

  // It's booked at the chosen start, and the opponent offered every minute of it.
  claim if succeeds {
    @is_booking(old self, start, :agreed, now)
      and spans.fits(@offers[number - 1].times, start, @tournament.terms.match_minutes)
  }

  // **Withdrawn for good.** It can't be accepted, and trying to isn't an attempt.
  claim if (old @offers).get(number - 1) is some(offer) and offer.withdrawn_at is not none {
    fails and @offers == old @offers and @tournament == old @tournament
  }

  // **No ambush.** The team that offered has a reply period's notice, unless its offer is at most
  // that old.
  claim if succeeds {
    wait = @tournament.terms.reply_minutes
    @tournament.matches[@at].slot() is some(slot)
      and (slot.span.start - now >= wait or now - @offers[number - 1].made_at <= wait)
  }

  // Nothing else keeps an offered start that's open from being booked.
  claim if (old self).is_offered(side, number, start) and (old self).can_book(start, now) {
    succeeds or start - now < @tournament.terms.reply_minutes < now - @offers[number - 1].made_at
  }

  // **Yes is a reply.** Booked or not, a team that says it in time has never missed that reply.
  claim if (old self).is_offered(side, number, start) and (old self).deadline() is some(deadline) {
    (evidence, offer) = ((old self).evidence(deadline), @offers[number - 1])
    now > falls_due(evidence, offer)
      or every until: Minute { not missed_reply(evidence, offer, side, until) }
  }

  @check_open()
  offer_at = @awaiting_reply(side, number)
  span = @tournament.span_from(start)
  if not spans.includes(@offers[offer_at].times, span) {
    fail error.conflict("the offer doesn't cover a match that starts then", code: "not_offered")
  }

  var booked = copy @tournament
  timetable.book(edit booked, @at, start, :agreed, @elsewhere, now) catch e {
    @offers[offer_at].record_attempt(now)
    fail e
  }

  notice = @tournament.terms.reply_minutes
  if now > @offers[offer_at].made_at + notice and start < now + notice {
    due = @offers[offer_at].last_timely_minute(@tournament.terms, @deadline()?.time_begins)
    if now <= due { @offers[offer_at].record_attempt(now) }
    fail error.conflict(
      "an offer this old can't be accepted for a start before {spans.moment_of(now + notice)}",
      code: "short_notice",
    )
  }

  @tournament = booked
  @offers[offer_at].reply = Reply { answer: :accepted, made_at: now }
}

pub fn Negotiation.decline(edit self, side: Side, number: Int, now: Minute) {
  claim @tournament == old @tournament and @at == old @at
  claim if succeeds {
    adds_reply(old @offers, @offers, side, number, Reply { answer: :declined, made_at: now })
  }

  // While the match is open, nothing can keep a team from meeting the reply requirement.
  claim if @tournament.has_teams(@at) and @tournament.matches[@at].status is :held(_) {
    succeeds
      == ((old @offers).get(number - 1) is some(offer)
        and offer.side != side
        and offer.reply is none
        and offer.withdrawn_at is none)
  }

  @check_open()
  @offers[@awaiting_reply(side, number)].reply = Reply { answer: :declined, made_at: now }
}

// The offer stays on record, since a reply to it may already have been missed.
pub fn Negotiation.withdraw(edit self, side: Side, number: Int, now: Minute) {
  claim @tournament == old @tournament and @at == old @at
  claim succeeds
    == (@tournament.has_teams(@at)
      and @tournament.matches[@at].status is :held(_)
      and (old @offers).get(number - 1) is some(offer)
      and offer.side == side
      and offer.reply is none
      and offer.withdrawn_at is none)

  claim if fails { @offers == old @offers }
  claim if succeeds {
    @offers == (old @offers).with_item_at(number - 1, Offer {
      ..(old @offers)[number - 1],
      withdrawn_at: now,
    })
  }

  // **No trap.** The other team has missed a reply just if it would have anyway, and this one was
  // overdue already.
  claim if succeeds and @deadline() is some(deadline) {
    (evidence, was) = (@evidence(deadline), (old @offers)[number - 1])
    every until: Minute {
      missed_reply(evidence, @offers[number - 1], 1 - side, until)
        == missed_reply(evidence, was, 1 - side, min(until, now))
    }
  }

  // It never costs the other team the requirements.
  claim if @deadline() is some(deadline)
      and met_requirements((old self).evidence(deadline), 1 - side) {
    met_requirements(@evidence(deadline), 1 - side)
  }

  // **The verdict stands.** Once the deadline has passed, it doesn't change who met them.
  claim if @deadline() is some(deadline) and now >= deadline.at {
    every team: Side {
      met_requirements(@evidence(deadline), team)
        == met_requirements((old self).evidence(deadline), team)
    }
  }

  @check_open()
  offer_at = @offer_numbered(number)
  if @offers[offer_at].side != side {
    fail error.forbidden("a team can withdraw only its own offer", code: "not_your_offer")
  }

  check_waiting(@offers[offer_at])
  @offers[offer_at].withdrawn_at = now

  // After the deadline, the times that stood at it are the same as before.
  prove every team: Side {
    if @deadline() is some(deadline) and now >= deadline.at {
      times_at_deadline(@evidence(deadline), team)
        == times_at_deadline((old self).evidence(deadline), team)
    }
  }
}

// Returns the position of the offer with this number, if it's this side's to answer.
fn Negotiation.awaiting_reply(self, side: Side, number: Int) -> Size {
  offer_at = @offer_numbered(number)
  if @offers[offer_at].side == side {
    fail error.forbidden("a team can't reply to its own offer", code: "own_offer")
  }

  check_waiting(@offers[offer_at])
  offer_at
}

fn Negotiation.offer_numbered(self, number: Int) -> Size {
  if not (1 <= number <= @offers.size) { fail error.not_found() }
  number - 1
}

fn check_waiting(offer: Offer) {
  if offer.reply is not none {
    fail error.conflict("this offer has a reply", code: "answered")
  }

  if offer.withdrawn_at is not none {
    fail error.conflict("this offer was withdrawn", code: "withdrawn")
  }
}
