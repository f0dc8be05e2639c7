// The order of preference among default times, minute by minute, as NOTES.md words it. Only claims
// use this. A withdrawn offer counts for nothing here, and is never one that was declined.
import ./conduct { Evidence, distinct_minutes }
import ./spans { covers }
import ./tournament { Side }

// The team that offered more time, or in a tie the one that offered first.
pub spec fn favorite(evidence: Evidence) -> Side {
  lead = distinct_minutes(evidence, 0) - distinct_minutes(evidence, 1)
  if lead > 0 { return 0 }
  if lead < 0 { return 1 }
  standing = evidence.offers.filter(offer => offer.withdrawn_at is none)
  if standing.size > 0 { standing[0].side } else { 0 }
}

pub spec fn was_offered(evidence: Evidence, side: Int, minute: Int) -> Bool {
  any offer in evidence.offers {
    offer.side == side and offer.withdrawn_at is none and covers(offer.times, minute)
  }
}

pub spec fn was_declined(evidence: Evidence, side: Int, minute: Int) -> Bool {
  any offer in evidence.offers {
    offer.side == side and offer.reply?.answer == :declined and covers(offer.times, minute)
  }
}

// The kinds of time are numbered from 0, which is the best, to 5, which is any time at all.
pub spec fn is_of_kind(evidence: Evidence, favored: Side, kind: Int, minute: Int) -> Bool {
  other = 1 - favored
  match kind {
    0 => was_offered(evidence, 0, minute) and was_offered(evidence, 1, minute)
    1 => was_offered(evidence, favored, minute) and not was_declined(evidence, favored, minute)
    2 => was_offered(evidence, other, minute) and not was_declined(evidence, other, minute)
    3 => was_offered(evidence, favored, minute)
    4 => was_offered(evidence, other, minute)
    else => true
  }
}

// Whether all of a match that starts then is in time of this kind.
pub spec fn suits(evidence: Evidence, favored: Side, kind: Int, start: Int) -> Bool {
  every minute in start..start + evidence.terms.match_minutes {
    is_of_kind(evidence, favored, kind, minute)
  }
}

// The best kind of time that a start suits.
pub spec fn rank(evidence: Evidence, favored: Side, start: Int) -> Int {
  claim 0 <= result <= 5 and suits(evidence, favored, result, start)
  claim every kind in 0..result { not suits(evidence, favored, kind, start) }

  if suits(evidence, favored, 0, start) { return 0 }
  if suits(evidence, favored, 1, start) { return 1 }
  if suits(evidence, favored, 2, start) { return 2 }
  if suits(evidence, favored, 3, start) { return 3 }
  if suits(evidence, favored, 4, start) { return 4 }
  5
}

// Whether `start` is at least as good as `other`. A start that gives a reply period's notice beats
// one that doesn't. With notice, the better rank wins and then the earlier. Without, the later
// wins.
pub spec fn is_preferred(
  evidence: Evidence,
  favored: Side,
  start: Int,
  other: Int,
  now: Int,
) -> Bool {
  first_with_notice = now + evidence.terms.reply_minutes
  if other < first_with_notice { return other <= start }
  (own_rank, other_rank) = (rank(evidence, favored, start), rank(evidence, favored, other))
  start >= first_with_notice
    and (own_rank < other_rank or (own_rank == other_rank and start <= other))
}
