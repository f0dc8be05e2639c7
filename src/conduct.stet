// Whether a team met the offer and reply requirements.
import ./availability { count_covered }
import ./offers { Offer }
import ./spans { Minute, Span, fits }
import ./tournament { Side, Terms }

// All that a team is judged on. Every offer lies inside `period`.
pub data Evidence {
  offers: List<Offer>,
  terms: Terms,
  period: Span,
  deadline: Minute,
  time_begins: Minute?,
}

// A team's availability, as the claims use it: the minutes that are in at least one of the offers
// that it made before the deadline, and hasn't withdrawn.
pub spec fn distinct_minutes(evidence: Evidence, side: Side) -> Int {
  Evidence { offers, period, deadline, .. } = evidence
  own = offers.filter(
    offer => offer.side == side and offer.made_at < deadline and offer.withdrawn_at is none
  )
  count_covered(own.flat_map(offer => offer.times), period.start, period.finish)
}

// The times that a team had on offer when the deadline came, which are what it's judged on.
pub spec fn times_at_deadline(evidence: Evidence, side: Side) -> List<Span> {
  Evidence { offers, deadline, .. } = evidence
  own = offers.filter(offer => {
    offer.side == side
      and offer.made_at < deadline
      and not (offer.withdrawn_at is some(withdrawn) and withdrawn < deadline)
  })

  own.flat_map(offer => offer.times)
}

pub spec fn offered_enough(evidence: Evidence, side: Side) -> Bool {
  count_covered(times_at_deadline(evidence, side), evidence.period.start, evidence.period.finish)
    >= evidence.terms.offer_minutes
}

// When the reply to an offer falls due, as the claims use it: a reply period after the offer, or
// after the captains' time begins if the offer came sooner.
pub spec fn falls_due(evidence: Evidence, offer: Offer) -> Int {
  if evidence.time_begins is some(begins) and offer.made_at < begins {
    begins + evidence.terms.reply_minutes
  } else {
    offer.made_at + evidence.terms.reply_minutes
  }
}

// Whether a whole match fits in one of the offer's times, starting after the reply falls due.
spec fn needs_reply(evidence: Evidence, offer: Offer) -> Bool {
  any time in offer.times {
    last_start = time.finish - evidence.terms.match_minutes
    last_start >= time.start and last_start > falls_due(evidence, offer)
  }
}

// Whether this team owed the offer a reply that fell due before `until`, and neither that, an
// attempt to accept nor a withdrawal came in time.
pub spec fn missed_reply(evidence: Evidence, offer: Offer, side: Side, until: Int) -> Bool {
  due = falls_due(evidence, offer)
  offer.side != side
    and needs_reply(evidence, offer)
    and due < until
    and not (offer.reply is some(reply) and reply.made_at <= due)
    and not (offer.tried_at is some(tried) and tried <= due)
    and not (offer.withdrawn_at is some(withdrawn) and withdrawn <= due)
}

// The requirements, as the claims use them. When the deadline came, the team had enough distinct
// minutes on offer, and it gave in time each reply that it owed and that fell due before the
// deadline.
pub spec fn met_requirements(evidence: Evidence, side: Side) -> Bool {
  offered_enough(evidence, side) and every offer in evidence.offers {
    not missed_reply(evidence, offer, side, evidence.deadline)
  }
}

pub data Conduct { offered_minutes: Int, missed_replies: Int, meets_requirements: Bool }

// Before the deadline, this is the team's conduct so far.
pub fn Evidence.conduct(self, side: Side, now: Minute) -> Conduct {
  claim result.offered_minutes == distinct_minutes(self, side)
  claim result.missed_replies
    == @offers.count(offer => missed_reply(self, offer, side, min(now, @deadline)))
  claim result.meets_requirements == (offered_enough(self, side) and result.missed_replies == 0)
  claim if now >= @deadline { result.meets_requirements == met_requirements(self, side) }

  offered_minutes = @minutes_offered(side, offer => offer.withdrawn_at is none)

  // After the deadline a team can't make up time that it withdraws, so it mustn't forfeit for that.
  minutes_at_deadline = @minutes_offered(side, offer => not offer.is_withdrawn_by(@deadline - 1))

  var missed_replies = 0
  for offer in @offers {
    due = @reply_due(offer) else continue
    is_answered = (offer.reply is some(reply) and reply.made_at <= due)
      or (offer.tried_at is some(tried) and tried <= due)
    is_owed = offer.side != side and not offer.is_withdrawn_by(due)
    if is_owed and due < now and not is_answered { missed_replies += 1 }
  }

  meets_requirements = minutes_at_deadline >= @terms.offer_minutes and missed_replies == 0
  Conduct { offered_minutes, missed_replies, meets_requirements }
}

fn Evidence.minutes_offered(self, side: Side, stands: fn(Offer) -> Bool) -> Int {
  own = @offers.filter(offer => offer.side == side and offer.made_at < @deadline and stands(offer))
  availability.covered_minutes(own.flat_map(offer => offer.times), @period)
}

// Returns the last minute in which a reply is in time. An offer needs no reply if it comes too near
// the deadline, or if its times are gone by then, so that a team can't trap its opponent with one.
pub fn Evidence.reply_due(self, offer: Offer) -> Minute? {
  claim if needs_reply(self, offer) and falls_due(self, offer) < @deadline {
    result == falls_due(self, offer)
  } else {
    result is none
  }

  // **Something to say yes to.** No reply is owed to an offer whose every start has gone by then.
  claim if result is some(due) {
    any start: Minute {
      start > due and fits(offer.times, start, @terms.match_minutes)
    }
  }

  due = offer.last_timely_minute(@terms, @time_begins)
  has_later_start =
    offer.times.any(time => max(time.start, due + 1) + @terms.match_minutes <= time.finish)

  // The last start of such a time is one that's still to come.
  prove every time in offer.times {
    last_start = time.finish - @terms.match_minutes
    if last_start >= time.start { fits(offer.times, last_start, @terms.match_minutes) }
  }

  if has_later_start and due < @deadline { due } else { none }
}
