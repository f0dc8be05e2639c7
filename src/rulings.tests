import ./samples { cup, refusal, span }

// The deadline is minute 500, by which each team has to offer 240 minutes. A reply is due in 100.
fn first_of_four() -> Negotiation { Negotiation { tournament: cup(4), at: 0 } }

// Makes an offer that the opponent declines at once.
fn offer_in_vain(edit talks: Negotiation, side: Side, start: Minute, finish: Minute) {
  talks.offer(side, [span(start, finish)], 10)
  talks.decline(1 - side, talks.offers.size, 10)
}

test "a team that offered too little forfeits, once the deadline has passed" {
  var talks = first_of_four()
  side: Side = each(0, 1)
  offer_in_vain(edit talks, 1 - side, 2_000, 2_240)
  for _ in 0..3 { offer_in_vain(edit talks, side, 3_000, 3_239) }
  expect recommend(talks, 499) is none
  expect recommend(talks, 500) == :forfeit(side)
}

test "a team that ignored an offer forfeits, and can't make up for it later" {
  var talks = first_of_four()
  offer_in_vain(edit talks, 1, 3_000, 4_000)
  talks.offer(0, [span(2_000, 2_240)], 10)
  talks.decline(1, 2, 600)
  expect recommend(talks, 600) == :forfeit(1)
}

test "nobody forfeits if both are at fault, or if the deadline was rushed" {
  expect recommend(first_of_four(), 500) == :default_time(1_000, :earliest_open)

  var talks = first_of_four()
  talks.tournament.matches[0].deadline = Deadline { at: 500, is_rushed: true }
  talks.offer(0, [span(2_000, 3_000)], 10)
  expect recommend(talks, 500) == :default_time(2_000, :offered)
}

test "the default is a time that both offered, or else one of the more available team's" {
  var talks = first_of_four()
  offer_in_vain(edit talks, 0, 2_000, 2_300)
  offer_in_vain(edit talks, 1, 3_000, 3_300)
  expect recommend(talks, 500) == :default_time(2_000, :offered_but_declined)

  offer_in_vain(edit talks, 1, 2_241, 2_400)  // That's a minute short of a match in common.
  expect recommend(talks, 500) == :default_time(2_241, :offered_but_declined)

  offer_in_vain(edit talks, 0, 3_240, 3_300)
  expect recommend(talks, 500) == :default_time(3_240, :both_offered)
}

test "a time that wasn't declined comes first, and offering a declined one again doesn't help" {
  var talks = first_of_four()
  offer_in_vain(edit talks, 0, 2_000, 2_900)
  offer_in_vain(edit talks, 1, 3_000, 3_300)
  talks.offer(0, [span(2_000, 2_900)], 499)
  talks.offer(1, [span(4_000, 4_060)], 499)
  expect recommend(talks, 500) == :default_time(4_000, :offered)
}

test "a time that a team tried to accept wasn't declined" {
  var talks = first_of_four()
  talks.offer(0, [span(2_000, 2_300)], 10)
  offer_in_vain(edit talks, 1, 3_000, 3_900)
  timetable.book(edit talks.tournament, 1, 2_000, :agreed, [], 10)
  expect refusal(() => talks.accept(1, 1, 2_000, 20)) == "no_referee"
  expect recommend(talks, 500) == :default_time(2_060, :offered)
}

test "a default time has a free referee, and as much notice as there's room for" {
  var talks = first_of_four()
  timetable.book(edit talks.tournament, 1, 1_030, :agreed, [], 0)
  expect recommend(talks, 500) == :default_time(1_090, :earliest_open)
  expect recommend(talks, 2_000) == :default_time(2_100, :earliest_open)
  expect recommend(talks, 9_519) == :default_time(9_520, :short_notice)
  expect recommend(talks, 9_520) == :no_room
}

fn forfeit_refusal(talks: Negotiation, side: Side, now: Minute) -> Text {
  refusal(() => { _ = declare_forfeit(talks, side, Neighbors {}, now) })
}

test "a referee rules only after the deadline, and only once" {
  var talks = first_of_four()
  expect refusal(() => set_default_time(edit talks, 2_000, 499)) == "before_deadline"
  expect forfeit_refusal(talks, 0, 499) == "before_deadline"
  expect refusal(() => set_default_time(edit talks, 9_521, 500)) == "too_late"

  set_default_time(edit talks, 2_000, 500)
  expect recommend(talks, 500) is none
  expect forfeit_refusal(talks, 0, 500) == "settled"
}

test "a forfeit is a loss, and can't be given to a team that met the requirements" {
  var talks = first_of_four()
  talks.offer(0, [span(2_000, 2_240)], 10)
  expect forfeit_refusal(talks, 0, 500) == "met_requirements"

  ruled = declare_forfeit(talks, 1, Neighbors {}, 500)
  expect results.losses(ruled, 3) == 1
  expect ruled.team_at(2, 0) == 0 and ruled.team_at(3, 0) == 3
}

test "a forfeit on a rushed deadline is refused, after the other refusals" {
  var talks = first_of_four()
  talks.tournament.matches[0].deadline = Deadline { at: 500, is_rushed: true }
  talks.offer(0, [span(2_000, 2_240)], 10)
  expect forfeit_refusal(talks, 1, 499) == "before_deadline"
  expect forfeit_refusal(talks, 0, 500) == "met_requirements"
  expect forfeit_refusal(talks, 1, 500) == "rushed"
}

test "captains may still agree until the referee has ruled" {
  var talks = first_of_four()
  talks.offer(0, [span(2_000, 2_240)], 10)
  talks.accept(1, 1, 2_000, 900)
  expect recommend(talks, 900) is none
}

test "a withdrawal costs a team the match only if it comes before the deadline" {
  var talks = first_of_four()
  talks.offer(0, [span(2_000, 2_240)], 499)
  offer_in_vain(edit talks, 1, 3_000, 3_240)
  var sooner = copy talks
  sooner.withdraw(0, 1, 499)
  expect recommend(sooner, 500) == :forfeit(0)

  talks.withdraw(0, 1, 500)
  expect recommend(talks, 500) is some(:default_time(_, _))
  expect forfeit_refusal(talks, 0, 500) == "met_requirements"
}

test "a withdrawal after the deadline ends a recommended forfeit if it leaves too little on offer" {
  var talks = first_of_four()
  (side, left): (Side, Int) = (each(0, 1), each(239, 240))
  talks.offer(side, [span(2_000, 2_240)], 10)
  talks.offer(side, [span(3_000, 3_000 + left)], 10)
  talks.withdraw(side, 1, 500)
  expect recommend(talks, 500)
    == if left == 240 { :forfeit(1 - side) } else { :default_time(3_000, :offered) }
  expect forfeit_refusal(talks, 1 - side, 500) == ""
}

test "an offer that's withdrawn after the deadline neither gives a time nor wins its team the choice" {
  var talks = first_of_four()
  talks.offer(0, [span(2_000, 2_900)], 499)
  talks.offer(0, [span(4_000, 4_100)], 499)
  talks.offer(1, [span(2_800, 3_100)], 499)
  expect recommend(talks, 500) == :default_time(2_800, :both_offered)

  talks.withdraw(0, 1, 500)
  expect recommend(talks, 500) == :default_time(2_800, :offered)
}
