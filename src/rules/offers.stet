// The rules on the record of offers and replies, which a forfeit is judged on.
part of state

import /src/tournament { Side }

fn guard_offers(before: State, after: State, edit tx: Tx) {
  own_words = after.offers.all_changes(before.offers, ((id, at, _), was, saved) => {
    tournament = after.tournaments.get(id) else return saved is none
    only_adds_words_of(tournament.side_of(at, tx.user_id), was else [], saved else [])
  })

  tx.guard_rule("captains only add offers and replies of their own", own_words)

  now = spans.minute_of(tx.now)
  true_record = after.offers.all_changes(before.offers, ((id, at, cancellations), was, saved) => {
    tournament = after.tournaments.get(id) else return true
    tournament.matches[at].cancellations == cancellations
      and is_recorded_truly(tournament.period, was else [], saved else [], now)
  })

  tx.guard_rule("offers and replies are recorded where and when they're made", true_record)

  offers_stand = all_edited(before, after, counts_cancellations)
  tx.guard_rule("offers are set aside only when a booking is canceled", offers_stand)
}

fn only_adds_words_of(side: Side?, was: [Offer], saved: [Offer]) -> Bool {
  if saved.size < was.size { return false }
  for at, offer in was {
    kept = saved[at]
    if kept.side != offer.side or kept.times != offer.times or kept.made_at != offer.made_at {
      return false
    }

    is_waiting = offer.reply is none and offer.withdrawn_at is none
    if kept.withdrawn_at != offer.withdrawn_at and not (is_waiting and side == offer.side) {
      return false
    }

    may_reply = is_waiting and side == 1 - offer.side
    if kept.reply != offer.reply and not may_reply { return false }

    is_earliest_try = kept.tried_at is some(tried) and tried <= (offer.tried_at else tried)
    if kept.tried_at != offer.tried_at and not (may_reply and is_earliest_try) { return false }
  }

  saved[was.size..].all(
    offer => side == offer.side
      and offer.reply is none
      and offer.tried_at is none
      and offer.withdrawn_at is none
  )
}

// Whether each new offer is inside the period, and each new offer, reply, attempt and withdrawal is
// dated `now`.
fn is_recorded_truly(period: Span, was: [Offer], saved: [Offer], now: Minute) -> Bool {
  for at, offer in saved {
    if at >= was.size
        and not (offer.made_at == now and offer.times.all(it => period.contains(it))) {
      return false
    }

    is_new_reply = offer.reply != was.get(at)?.reply
    if is_new_reply and offer.reply?.made_at != now { return false }
    if offer.tried_at != was.get(at)?.tried_at and offer.tried_at != now { return false }
    if offer.withdrawn_at != was.get(at)?.withdrawn_at and offer.withdrawn_at != now {
      return false
    }
  }

  true
}

fn counts_cancellations(was: Tournament, saved: Tournament) -> Bool {
  for at, game in was.matches {
    later = saved.matches.get(at) else return false
    is_canceled = game.status is :booked(_) and later.status is :held(_)
    if later.cancellations != game.cancellations
        and not (is_canceled and later.cancellations == game.cancellations + 1) {
      return false
    }
  }

  true
}
