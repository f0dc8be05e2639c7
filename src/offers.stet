// The record of what the two captains of a match have said.
import ./spans { Minute, Span }
import ./tournament { Side }

pub const max_offers_per_team = 50
pub const max_times_per_offer = 20

pub type Answer = accepted | declined
pub data Reply { answer: Answer, made_at: Minute }

// A team is willing to play at any time inside one of these spans.
pub data Offer {
  side: Side,
  times: List<Span>,
  made_at: Minute,
  reply: Reply? = none,
  // the opponent's earliest acceptance of a start that couldn't be booked
  tried_at: Minute? = none,
}
