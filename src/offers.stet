// The record of what the two captains of a match have said.
import ./spans { Minute, Span }
import ./tournament { Side, Terms }

pub const max_offers_per_team = 50
pub const max_times_per_offer = 20

pub type Answer = accepted | declined
pub data Reply { answer: Answer, made_at: Minute }

// A team is willing to play at any time inside one of these spans.
pub data Offer {
  side: Side,
  times: List<Span>,
  made_at: Minute,
  reply: Reply? = none,
  // The opponent's earliest attempt: an acceptance of an offered start that couldn't be booked, or
  // that gave too little notice and came by the time the reply was due.
  tried_at: Minute? = none,
  withdrawn_at: Minute? = none,
}

// Nobody is on call before the captains' time begins, so a sooner offer's reply period runs from
// then.
pub fn Offer.last_timely_minute(self, terms: Terms, time_begins: Minute?) -> Minute {
  max(@made_at, time_begins else @made_at) + terms.reply_minutes
}

// Even if the clock was set back, a late attempt mustn't hide a timely one.
pub fn Offer.record_attempt(edit self, now: Minute) { @tried_at = min(@tried_at else now, now) }

pub fn Offer.is_withdrawn_by(self, minute: Minute) -> Bool {
  @withdrawn_at is some(withdrawn) and withdrawn <= minute
}
