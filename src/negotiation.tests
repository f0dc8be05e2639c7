import ./samples { cup, dated, refusal, span, usual_terms }
import ./tournament { Terms }

// Its room is from 1,000 to 9,580, and the referee is held for the other match from 9,520.
fn first_of_four() -> Negotiation { Negotiation { tournament: cup(4), at: 0 } }

test "an offer has to fit the match's room, a whole match and a referee" {
  var talks = first_of_four()
  expect refusal(() => talks.offer(0, [span(999, 2_000)], 0)) == "too_early"
  expect refusal(() => talks.offer(0, [span(1_500, 2_000)], 1_500)) == "too_early"
  expect refusal(() => talks.offer(0, [span(9_000, 9_581)], 0)) == "too_late"
  expect refusal(() => talks.offer(0, [span(1_000, 2_000), span(3_000, 3_059)], 0)) == "too_short"
  expect refusal(() => talks.offer(0, [span(9_461, 9_580)], 0)) == "no_referee"
  expect talks.offers.is_empty()

  talks.offer(0, [span(1_000, 1_060), span(9_460, 9_580)], 0)
  expect talks.offers.size == 1
}

test "only the opponent replies to an offer, and only once" {
  var talks = first_of_four()
  talks.offer(0, [span(1_000, 2_000)], 0)
  expect refusal(() => talks.decline(0, 1, 5)) == "own_offer"
  expect talks.decline(1, each(Int.min_value(), 0, 2), 5) fails error.Error { status: 404, .. }

  talks.decline(1, 1, 5)
  expect refusal(() => talks.decline(1, 1, 6)) == "answered"
  expect talks.offers[0].reply == Reply { answer: :declined, made_at: 5 }
}

test "one team's offers don't use up the other's" {
  var talks = first_of_four()
  for _ in 0..50 { talks.offer(0, [span(1_000, 2_000)], 0) }
  expect refusal(() => talks.offer(0, [span(1_000, 2_000)], 0)) == "too_many_offers"
  talks.offer(1, [span(1_000, 2_000)], 0)
}

test "a team with a bye waits for its opponent" {
  var talks = Negotiation { tournament: cup(3), at: 1 }
  expect refusal(() => talks.offer(0, [span(2_000, 3_000)], 0)) == "teams_unknown"
}

test "accepting books a time inside the offer, and ends the talks" {
  var talks = first_of_four()
  talks.offer(0, [span(1_000, 2_000)], 0)
  talks.offer(0, [span(3_000, 4_000)], 0)
  expect refusal(() => talks.accept(0, 1, 1_500, 5)) == "own_offer"
  expect refusal(() => talks.accept(1, 1, 1_941, 5)) == "not_offered"

  talks.accept(1, 1, 1_940, 5)
  expect talks.tournament.bookings().map(booking => booking.slot.span) == [span(1_940, 2_000)]
  expect timetable.room_of(talks.tournament, 2, 5).earliest_start == 2_030
  expect refusal(() => talks.accept(1, 2, 3_000, 6)) == "settled"
  expect refusal(() => talks.offer(1, [span(3_000, 4_000)], 6)) == "settled"
}

test "an offer can't be accepted once its time has passed or its referee is taken" {
  var talks = first_of_four()
  talks.offer(0, [span(1_000, 2_000)], 0)
  expect refusal(() => talks.accept(1, 1, 1_200, 1_200)) == "too_early"

  timetable.book(edit talks.tournament, 1, 1_500, :agreed, [], 0)
  expect refusal(() => talks.accept(1, 1, 1_441, 5)) == "no_referee"
  expect talks.offers[0].reply is none
  talks.accept(1, 1, 1_440, 5)
}

test "an offer keeps the first attempt at an offered start, and no other refusal" {
  var talks = first_of_four()
  talks.offer(0, [span(1_000, 2_000)], 0)
  timetable.book(edit talks.tournament, 1, 1_500, :agreed, [], 0)
  expect refusal(() => talks.accept(0, 1, 1_500, 4)) == "own_offer"
  expect refusal(() => talks.accept(1, 1, 999, 4)) == "not_offered"
  expect talks.offers[0].tried_at is none

  expect refusal(() => talks.accept(1, 1, 1_500, 5)) == "no_referee"
  expect refusal(() => talks.accept(1, 1, 1_000, 1_000)) == "too_early"
  talks.accept(1, 1, 1_900, 1_000)
  expect talks.offers[0].tried_at == 5
}

test "a late attempt doesn't hide a timely one, if the clock is set back" {
  var talks = first_of_four()
  talks.offer(0, [span(1_000, 2_000)], 0)
  timetable.book(edit talks.tournament, 1, 1_500, :agreed, [], 0)
  for now in [101, 100] {
    expect refusal(() => talks.accept(1, 1, 1_500, now)) == "no_referee"
  }

  expect talks.offers[0].tried_at == 100
}

test "short notice is refused last, and also after the deadline or a timely attempt" {
  var talks = first_of_four()
  talks.offer(0, [span(1_000, 2_000)], 0)
  timetable.book(edit talks.tournament, 1, 1_500, :agreed, [], 0)
  expect refusal(() => talks.accept(1, 1, 1_500, 5)) == "no_referee"

  expect refusal(() => talks.accept(1, 1, 1_941, 1_900)) == "not_offered"
  expect refusal(() => talks.accept(1, 1, 1_400, 1_400)) == "too_early"
  expect refusal(() => talks.accept(1, 1, 1_441, 1_400)) == "no_referee"
  expect refusal(() => talks.accept(1, 1, 1_440, 1_341)) == "short_notice"
  talks.accept(1, 1, 1_440, 1_340)
}

test "an acceptance at short notice is an attempt until the reply is due" {
  // The captains' time begins at 1,850, so the reply falls due at 1,950.
  terms = Terms { ..usual_terms, agree_minutes: 50 }
  made = cup(2, terms: terms, rounds: [dated(:winners(1), 2_000, 3_000)])
  var talks = Negotiation { tournament: made, at: 0 }
  talks.offer(0, [span(2_000, 3_000)], 0)

  now = each(1_950, 1_951)
  expect refusal(() => talks.accept(1, 1, 2_000, now)) == "short_notice"
  expect talks.offers[0].tried_at == if now == 1_950 { some(now) } else { none }
}

test "a withdrawn offer takes no reply, and its times may be offered again" {
  var talks = first_of_four()
  talks.offer(0, [span(1_000, 2_000)], 0)
  talks.withdraw(0, 1, 5)
  expect refusal(() => talks.decline(0, 1, 6)) == "own_offer"
  expect refusal(() => talks.decline(1, 1, 6)) == "withdrawn"
  expect refusal(() => talks.accept(1, 1, each(999, 1_000, 1_500), 1_200)) == "withdrawn"
  expect talks.offers
    == [Offer { side: 0, times: [span(1_000, 2_000)], made_at: 0, withdrawn_at: 5 }]

  talks.offer(0, [span(1_000, 2_000)], 7)
  talks.accept(1, 2, 1_500, 8)
}

test "a withdrawal's refusals come in order, and change nothing" {
  var talks = first_of_four()
  for _ in 0..3 { talks.offer(0, [span(1_000, 2_000)], 0) }
  talks.decline(1, 1, 5)
  talks.withdraw(0, 2, 5)
  before = talks.offers
  expect talks.withdraw(0, each(Int.min_value(), 0, 4), 6) fails error.Error { status: 404, .. }
  for number in 1..=3 {
    expect refusal(() => talks.withdraw(1, number, 6)) == "not_your_offer"
  }

  expect refusal(() => talks.withdraw(0, 1, 6)) == "answered"
  expect refusal(() => talks.withdraw(0, 2, 6)) == "withdrawn"

  timetable.book(edit talks.tournament, 0, 1_500, :ruled, [], 500)
  for number in 1..=4 {
    expect refusal(() => talks.withdraw(0, number, 501)) == "settled"
  }

  expect talks.offers == before
}

test "withdrawn offers count toward a team's limit" {
  var talks = first_of_four()
  for number in 1..=50 {
    talks.offer(0, [span(1_000, 2_000)], 0)
    talks.withdraw(0, number, 0)
  }

  expect refusal(() => talks.offer(0, [span(1_000, 2_000)], 0)) == "too_many_offers"
}
