import ./offers { Reply }
import ./samples { span, usual_terms }

// 240 minutes have to be offered by minute 500, and a reply is due within 100.
fn judged(offers: List<Offer>, now: Minute = 500, time_begins: Minute? = none) -> Conduct {
  period = span(1_000, 10_000)
  Evidence { offers, terms: usual_terms, period, deadline: 500, time_begins }.conduct(0, now)
}

fn own(start: Minute, finish: Minute, made_at: Minute = 0) -> Offer {
  Offer { side: 0, times: [span(start, finish)], made_at }
}

fn theirs(made_at: Minute, replied_at: Minute?) -> Offer {
  reply = replied_at.map(at => Reply { answer: :declined, made_at: at })
  Offer { side: 1, times: [span(5_000, 6_000)], made_at, reply }
}

test "repeating an offer doesn't add to a team's availability" {
  expect judged([own(1_000, 1_200), own(1_000, 1_200), own(1_100, 1_239)])
    == Conduct { offered_minutes: 239, missed_replies: 0, meets_requirements: false }
  expect judged([own(1_000, 1_200), own(1_100, 1_240)]).meets_requirements
}

test "only the team's own offers from before the deadline count" {
  expect judged([own(1_000, 1_100, 499), own(2_000, 3_000, 500), theirs(0, 1)]).offered_minutes
    == 100
}

test "a reply is missed if it's late or never comes" {
  expect judged([theirs(10, 110)]).missed_replies == 0
  expect judged([theirs(10, 111), theirs(20, none)]).missed_replies == 2
  expect not judged([own(1_000, 2_000), theirs(10, none)]).meets_requirements
}

test "a reply isn't missed before it's due, or if it's due after the deadline" {
  expect judged([theirs(10, none)], now: 110).missed_replies == 0
  expect judged([theirs(10, none)], now: 111).missed_replies == 1
  expect judged([theirs(399, none)]).missed_replies == 1
  expect judged([theirs(400, none)], now: 9_000).missed_replies == 0
}

test "an offer from before the captains' time counts, and its reply period runs from then" {
  expect judged([own(1_000, 1_240, 10), theirs(10, 300)], time_begins: 200).meets_requirements
  expect judged([theirs(10, 301)], time_begins: 200).missed_replies == 1
  expect judged([theirs(250, 350), theirs(250, 351)], time_begins: 200).missed_replies == 1
  expect judged([theirs(10, none)], time_begins: 400).missed_replies == 0
}

test "a withdrawn offer's minutes count only where another offer covers them" {
  withdrawn = Offer { ..own(1_000, 1_240), withdrawn_at: 499 }
  expect judged([withdrawn, own(1_120, 1_300)])
    == Conduct { offered_minutes: 180, missed_replies: 0, meets_requirements: false }
  expect judged([withdrawn, own(1_000, 1_240, 499)]).meets_requirements
}

test "a team that met the requirements still does if it withdraws once the deadline has come" {
  expect judged([Offer { ..own(1_000, 1_240), withdrawn_at: each(500, 9_000) }], now: 9_000)
    == Conduct { offered_minutes: 0, missed_replies: 0, meets_requirements: true }
}

test "no reply is owed to an offer that's withdrawn by the time it's due" {
  (time_begins, due) = each((none, 110), (some(200), 300))
  for late in 0..2 {
    withdrawn = Offer { ..theirs(10, none), withdrawn_at: due + late }
    expect judged([withdrawn], time_begins: time_begins).missed_replies == late
  }
}
