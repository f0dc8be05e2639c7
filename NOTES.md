# Notes

## Open questions
These were decided here. The owner may want them otherwise.

- **May an unrelated absence give an overdue match the last time of one in another tournament?** No, though it may within one tournament. It's taken, and moves no hold. An absence here is any change that leaves one of the referees away in a minute when they weren't.
- **If a change that's always taken rescues one match, may its other holds take an overdue match's last time too?** Yes, in any tournament. The new plan is judged as a whole, and no other is looked for.

## Rules that must always hold
1. No match starts before the matches feeding it can finish and their teams can rest.
2. No booking takes the time or the referee that a later round needs.
3. No referee, and no broadcast channel, has two matches at once.
4. Overlapping offers count only once toward a team's availability.
5. A team that met the offer and reply requirements is never recommended for a forfeit.
6. A team is out after its second loss, and not before.
7. Only a team's captain speaks for it, and no offer, reply or result is rewritten afterward.
8. A captain who tried in time to accept an offered start has never missed that reply.
9. A late acceptance never books a match at less than a reply period's notice.
10. No team forfeits, by recommendation or by ruling, on a rushed deadline.
11. No match is booked or recommended outside its round's window, and a change of calendar never moves or drops a booking.
12. No change of calendar makes a reply fall due sooner, or makes a team that met the requirements miss them.
13. A withdrawn offer is never accepted, and withdrawing one never makes the other team miss a reply.
14. Withdrawing changes no booking, hold, deadline or other offer.
15. No team misses a reply to an offer whose every start had gone by when the reply was due.
16. A forfeit is recommended only while the other team still has the required minutes on offer.
17. No reservation, narrower calendar or new tournament leaves a match that had a time with none, in any tournament.

## Other rules
**Bracket**
- The best seeds get the byes. The last match is a decider, which has a slot from the start and is played only if the final leaves both teams with one loss.
- A member captains at most one team in a tournament, and can't also referee it. Teams belong to one tournament, so rest isn't tracked across tournaments.
- Across tournaments, only referees' matches and channels are shared. A captain can be booked in two at once, and a referee can be booked in one while away in another.
- Room for later rounds covers their play, their rest and a referee, but no time for their captains to negotiate. Early rounds that play as late as they may leave later ones no choice of time.
- An organizer may captain a team. Any captain who reports their own team's match gets `own_match`, whether or not they're an organizer, and not `not_the_referee`. Results are all that such an organizer is kept from.
- A tournament is refused if its holds don't fit its period and its windows. The planner is greedy, so it may refuse a tight period, a calendar, a reservation or an absence that some other plan would fit. Planning around one of the last three may also move unrelated holds earlier. Holds don't move when other matches or tournaments free a referee.
- Results are final, and captains and referees aren't removed.

**Calendar**
- A round may have one window, and without one it has the whole period. Windows may overlap, and may be in the past. Extending the tournament moves none. A new tournament's are read in its `zone`, as its period is.
- An unknown or repeated round gets a 400 for `rounds[i].round`. A window that starts before the period gets one for its `start`, and one that's empty or ends after the period for its `finish`.
- A match starts and finishes inside its round's window, and a hold outside it can't be used. A later match can't start until those before it can be played, from their windows' starts, and their teams can rest. A reported finish may overrun the window, and a forfeit may be ruled outside it.
- A change is refused with `round_booked` if a booking that has no result would lie outside its window, or would start before the windows let the matches before it finish and rest. That a match is overdue doesn't count toward this.
- After that, it's refused with `no_room` as a reservation is, if a match would lose its usable hold, or one in any tournament its last open time. Otherwise the holds are planned again. Offers stay and still count, though their times may no longer be open.
- A change that takes no time from any round that's still to be played is always taken, and moves holds as an extension does. So the window of a round that's all decided can be changed freely.

**Times**
- A clock time that daylight saving skips or repeats is refused. A date alone means the midnight that begins it. Times in error messages are in UTC.
- Each offered time has to lie between the match's earliest start and latest finish, and hold a whole match with a free referee. It then counts in full though referees cover only part of it, since a team can't control referees.
- An offer reserves nothing. It gets one reply, and its time is checked again when it's accepted.
- Accepting or declining is a reply, and a counter-offer isn't.
- An acceptance of an offered start that's refused as `too_early`, `too_late` or `no_referee` is an *attempt*. So is one that's refused as `short_notice` by the time the reply falls due, even if that's after the deadline, so that the reply isn't owed and the offer shows no `reply_due`. No other refusal is stored. The offer shows the earliest attempt, in time or not, as `tried_at`, and then no `reply_due`.
- An attempt by the time the reply was due meets the reply requirement, even if a late reply follows. The offer can still be accepted, declined or withdrawn, and an attempt isn't a decline when a default time is chosen.
- An acceptance is *late* if it comes more than a reply period after its offer, whatever the deadline is, and even if the reply isn't due yet. One that gives too little notice is refused with `short_notice`, after every other refusal. That never applies to a referee's default time.
- A booking gets the least busy referee who is free, counting each hold, booking and absence as one. A referee's time away applies to one tournament, and may move holds but not bookings.

**Withdrawals**
- The captain who made an offer may withdraw all of it while it has no reply, even after an attempt or the deadline, until the match is booked or decided. It keeps its number and any `tried_at`, shows `withdrawn_at` and no `reply_due`, and still counts toward the team's 50.
- A withdrawal is refused as a decline is for an outsider, a settled match or an unknown offer. After those come `not_your_offer`, `answered` and `withdrawn`. A refusal changes nothing.
- Accepting or declining a withdrawn offer gets `withdrawn`, where an answered one gets `answered`. That isn't an attempt.
- Its times no longer count toward the team's offered minutes, unless another of its offers covers them, and may be offered again. The requirements are judged on the offers that stood when the deadline came, so a later withdrawal doesn't change who met them.
- No reply is owed if it's withdrawn by the time the reply is due. A reply that was already missed stays missed.
- A default time is chosen as if it had never been made, and that includes which team offered more, or first.

**Deadlines and rulings**
- Each tournament sets the requirements: so many distinct minutes offered, and a reply to each of the opponent's offers within so many minutes.
- A deadline is set `agree_minutes` from when both teams are known or the booking is canceled, or a reply period before its round's window starts if that's later. A round without a window gets no later deadline, even if the period starts much later or other rounds have windows.
- The captains' time begins `agree_minutes` before the deadline as it was first set, ahead of any bringing forward, and never moves. They may offer and agree sooner, and such offers count. A reply is due a reply period after its offer, or after their time begins if that's later.
- Offers count toward the requirements only if made before the deadline, and replies are owed only if due before it. Captains may still agree until the referee rules.
- No reply is owed to an offer unless a whole match fits in one of its times, starting after the minute in which the reply is due. One that needs no reply shows no `reply_due`, but can be answered or withdrawn, and its minutes count.
- A deadline is brought forward if need be, to a reply period before the match's hold. It's never put back, even if the tournament is extended, its window is moved later or a mistaken absence is taken back.
- A deadline is *rushed* if it was brought forward, or if the time in which the match can be played after it is too small for the required offer or its hold can't be used. Wherever a match shows its `deadline`, it shows `rushed`. A forfeit on a rushed one is refused with `rushed`, after every other refusal.
- If neither team met the requirements, a default time is recommended, since a double forfeit would leave a hole in the bracket.
- If just one team met them, the other's forfeit is recommended only while the first still shows `offered_minutes` of at least `offer_minutes`. Otherwise it's as if neither had. Offers made after the deadline don't restore those minutes.
- The referee isn't bound by the recommendation, except that a team can't be made to forfeit if it met the requirements, or on a rushed deadline.
- A default time is the earliest with a reply period's notice, from the first of these that has one: times both teams offered, offered times that weren't declined, declined times, any open time. The team that offered more time comes first, or in a tie the one that offered first. If no time gives that notice, it's the latest open one.
- Offers and declines made after the deadline also count in choosing a default time, so the recommendation can change until the referee rules. The time that a team offered, which decides whose times come first, is counted only up to the deadline.
- If no time is open, the recommendation is `no_room`. An organizer then has to widen the round's window, extend the tournament, add a referee or cancel a later broadcast. Extending it to the same finish just plans the holds again.
- A forfeit is a loss. It finishes when it's ruled, and a rest follows as after any match.
- A team that doesn't turn up for a booked match is reported as its loser.

**Broadcasts and changes**
- A reserved match is played at its reserved time, with no negotiation. Reserving moves earlier rounds' holds up, and is refused if that leaves one without a usable slot.
- A match that has missed its hold can still be booked at any open time. A reservation, an absence, a narrower calendar or a new tournament that would leave it with none is refused with `no_room`, whichever tournament it's in. Agreed and default times may take those times.
- While two such matches have one time between them, an unrelated change of those kinds may be refused too. But if both are in one tournament, an unrelated absence there can be taken, and give that time to one of them.
- A change that's always taken moves no hold onto such a match's last time, in any tournament, unless it gives a usable hold to a match that had none. Where it otherwise would, its holds all stay as they are. These changes are an extension, a wider calendar, a new referee, an absence that's taken back, a canceled booking, a result and a forfeit.
- No hold is moved into the rest after a booked match, even if the hold is already overdue. A reservation or an absence that would need that is refused with `no_room`.
- An extension, a new referee, a canceled booking or a late finish moves holds only later, unless moving some earlier is what gives another match a usable hold.
- Rest counts from a match's reported finish. When that, or a forfeit's rest, rules out a later broadcast, rest wins and the broadcast is dropped. The match is marked `lost_broadcast`, even if it's reserved again, and goes back to its captains.
- A broadcast is `at_risk`, and not `reserved`, for as long as any match that leads to it can't finish, with its rest, by its start. For this, an unbooked match starts next minute at the earliest, or when its window does, a booked one finishes as booked, and referees don't matter. It keeps its slot, channel and referee, and is `reserved` again if a forfeit saves it.
- A broadcast that follows one at risk stays `reserved` at first, since the earlier one finishes as booked. It's at risk once the overdue match behind them both can't finish by its start either.
- A match that has missed its window doesn't by that alone put a later broadcast at risk, since widening the window rescues it. It does once it can't finish by the broadcast's start either.
- Only an organizer cancels a broadcast that's at risk. Until then, or until the overdue match is decided, it stays even after its start. Extending the tournament doesn't help that match.
- An organizer who captains a team may still cancel their own match's booking, which sets its offers aside. They may also reserve broadcasts, and change referees' absences or the calendar, which can rush their own deadline and so rule out a forfeit.
- After a booking is canceled, the captains begin again with a new deadline and no offers.

**Limits**
- A tournament has 2 to 256 teams and 1 to 64 referees, each with up to 100 absences. A team may make 50 offers for a match, of up to 20 times each. Each term is at most a year, and times are in the years 2000 to 2999.
- A new password has the same rules as at joining. A wrong old one gets 403 `bad_password`, and a refusal changes nothing.
- Accounts can't be renamed or deleted, since tournaments refer to them. A name that has an @ after its first character is refused, since the service can't confirm whose address it is.
