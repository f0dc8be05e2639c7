# Notes

## Rules that must always hold
1. No match starts before the matches feeding it can finish and their teams can rest.
2. Overlapping offers count only once toward a team's availability.
3. A team that met the offer and reply requirements is never recommended for a forfeit. A forfeit is recommended only while the other team still has the required minutes on offer, and none is recommended or ruled on a rushed deadline.
4. No booking takes the time or the referee that a later round needs.
5. No referee, and no broadcast channel, has two matches at once.
6. A team is out after its second loss, and not before.
7. Only a team's captain speaks for it, and no offer, reply or result is rewritten afterward.
8. No team misses a reply if its captain tried in time to accept an offered start, or if the offer's every start had gone by when the reply was due.
9. A late acceptance never books a match at less than a reply period's notice.
10. No match is booked or recommended outside its round's window.
11. A change of calendar never moves or drops a booking, makes a reply fall due sooner, or makes a team that met the requirements miss them.
12. A withdrawn offer is never accepted. Withdrawing one never makes the other team miss a reply, and changes no booking, hold, deadline or other offer.
13. No reservation, narrower calendar or new tournament leaves a match that had a time with none, in any tournament.

## Other rules
These are the ones that neither SPEC.md nor README.md gives.

**The bracket and its people**
- The best seeds get the byes. The last match is a decider, which has a slot from the start and is played only if the final leaves both teams with one loss.
- A member captains at most one team in a tournament, and can't also referee it. Teams belong to one tournament, so rest isn't tracked across tournaments.
- A captain who reports their own team's match gets `own_match`, and not `not_the_referee`, whether or not they're an organizer. A team that doesn't turn up for a booked match is reported as its loser.
- A booking gets the least busy referee who is free, counting each hold, booking and absence as one. An absence may move holds, but not bookings.
- Accounts can't be renamed or deleted, since tournaments refer to them. A name that has an @ after its first character is refused, since the service can't confirm whose address it is.
- A new password has the same rules as at joining. A wrong old one gets 403 `bad_password`, and a refusal changes nothing.

**Times and sizes**
- A clock time that daylight saving skips or repeats is refused. A date alone means the midnight that begins it. A new tournament's period and windows are read in its `zone`, and times in error messages are in UTC.
- A tournament has 2 to 256 teams and 1 to 64 referees, each with up to 100 absences. A team may make 50 offers for a match, counting those that it withdraws, of up to 20 times each. Each term is at most a year, and times are in the years 2000 to 2999.

**The calendar**
- Windows may overlap, and may be in the past. An unknown or repeated round gets a 400 for `rounds[i].round`. A window that starts before the period gets one for its `start`, and one that's empty or ends after the period for its `finish`.
- A hold outside its window can't be used. A later match can't start until those before it can be played, from their windows' starts, and their teams can rest. A reported finish may overrun the window, and a forfeit may be ruled outside it.
- `round_booked` comes before `no_room`. It means that a booking with no result would lie outside its window, or would start before the windows let the matches before it finish and rest. That a match is overdue doesn't count toward this.
- A change that takes no time from any round that's still to be played counts as a wider calendar, so the window of a round that's all decided can be changed freely. After any change, offers stay and still count, though their times may no longer be open.

**Offers and replies**
- Each offered time has to lie between the match's earliest start and latest finish, and hold a whole match with a free referee. An offer reserves nothing, so its time is checked again when it's accepted.
- An offer gets one reply, which is to accept or decline it. A counter-offer isn't a reply. Captains may go on agreeing until the referee rules.
- A reply is due a reply period after its offer, or after the captains' time begins if that's later. It's owed only if it's due before the deadline, a whole match fits in one of the offer's times starting after the minute in which it's due, and there's been no attempt or withdrawal by then. A reply that was missed stays missed. An offer shows `reply_due` only while it needs a reply and has had no reply, attempt or withdrawal. One that needs none can still be answered or withdrawn, and its minutes count.
- An *attempt* is an acceptance of an offered start that's refused as `too_early`, `too_late` or `no_referee`, or as `short_notice` by the time the reply falls due, even if that's after the deadline. No other refusal is stored. `tried_at` is the earliest attempt, in time or not. The offer can still be accepted, declined or withdrawn, and an attempt isn't a decline when a default time is chosen.
- An acceptance is *late* if it comes more than a reply period after its offer, whatever the deadline is, and even if the reply isn't due yet. `short_notice` comes after every other refusal, and never applies to a referee's default time.
- An offer is withdrawn whole, at any time until the match is booked or decided, even after the deadline. It keeps its number and any `tried_at`. Its times may be offered again, and still count where another of the team's offers covers them.
- A withdrawal is refused as a decline is for an outsider, a settled match or an unknown offer. After those come `not_your_offer`, `answered` and `withdrawn`, and a refusal changes nothing. Accepting or declining a withdrawn offer gets `withdrawn` too, where an answered one gets `answered`.

**Deadlines**
- A deadline is set `agree_minutes` from when both teams are known, or a reply period before its round's window starts if that's later. After a booking is canceled, the captains begin again with a new deadline and no offers.
- The captains' time begins `agree_minutes` before the deadline as it was first set, and never moves. Offers count toward the requirements if they're made before the deadline, even before that time begins.
- A deadline is brought forward if need be, to a reply period before the match's hold. It's *rushed* if it was brought forward, if the time in which the match can be played after it is too small for the required offer, or if its hold can't be used. Wherever a match shows its `deadline`, it shows `rushed`.

**Rulings**
- Once the deadline has passed, a forfeit is recommended if just one team met the requirements, the deadline wasn't rushed, and that team still shows `offered_minutes` of at least `offer_minutes`, which offers made after the deadline don't restore. Otherwise a default time is, even if neither team met them, since a double forfeit would leave a hole in the bracket. The referee isn't bound by this, but gets `met_requirements` for the forfeit of a team that met them, and, after every other refusal, `rushed` for one on a rushed deadline.
- A forfeit is a loss. It finishes when it's ruled, and a rest follows as after any match.
- A default time is the earliest with a reply period's notice, from the first of these that has one: times both teams offered, offered times that weren't declined, declined times, any open time. The team that offered more time before the deadline comes first, or in a tie the one that offered first. If no time gives that notice, it's the latest open one. All of this is as if withdrawn offers had never been made.
- If no time is open, the recommendation is `no_room`. An organizer then has to widen the round's window, extend the tournament, add a referee or cancel a later broadcast. Extending it to the same finish just plans the holds again.

**Moving holds**
- A new tournament is refused with `no_room` unless every match gets a hold that can be used. So is a reservation, an absence or a narrower calendar that would take a match's usable hold, or move a hold into the rest after a booked match, even one that's already overdue. Planning around those three may move unrelated holds earlier. An *absence* is any change that leaves one of the referees away in a minute when they weren't.
- An extension, a wider calendar, a new referee, an absence that's taken back, a canceled booking, a result and a forfeit are *always taken*, which means that they're never refused for lack of room. They move holds only later, unless moving some earlier is a *rescue*, which gives a usable hold to a match that had none.
- An overdue match can still be booked at any open time, and its last one is kept for it, whichever tournament a change is in:
  - A reservation, an absence, a narrower calendar or a new tournament that would leave it with none is refused with `no_room`. While two overdue matches have one time between them, an unrelated change of those kinds may be refused too.
  - An unrelated absence that's taken may give that time to one of two such matches in its own tournament. Where it would take the time from another tournament's match, it's taken and moves no hold.
  - A change that's always taken leaves all of its holds as they are if moving them would take that time, unless it's a rescue. A rescue's plan is judged as a whole, and no other is looked for, so any of its holds may take the time.

**Broadcasts**
- A reserved match is played at its reserved time, with no negotiation. Reserving it moves the earlier rounds' holds up.
- Rest counts from a match's reported finish. When that, or a forfeit's rest, rules out a later broadcast, rest wins and the broadcast is dropped. The match is marked `lost_broadcast`, even if it's reserved again, and goes back to its captains.
- A broadcast is `at_risk` for as long as any match that leads to it, directly or not, can't finish and rest by its start. For this, an unbooked match starts next minute at the earliest, or when its window does, even if it has missed that window. A booked one finishes as booked, even a broadcast that's at risk itself, and referees don't matter. The broadcast keeps its slot, channel and referee, even after its start, until it's canceled or the overdue match is decided. It's `reserved` again if a forfeit saves it, but extending the tournament doesn't help.
