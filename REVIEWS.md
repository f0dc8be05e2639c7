# Reviews

## 2027-01-09, of 31f11d0
One small bug. Nothing panicked, lost a saved change, or showed anyone what isn't theirs.

**Tried on the built server:** odd times, zones, names and numbers, strangers, paging, repeats under an idempotency key, 200 races of an acceptance, a decline and two withdrawals, a kill and restart, and a damaged journal. One with a flipped bit is refused. One that's cut short opens at its last whole line, and the store's library logs that.

**Tried on a copy whose clock could be set:** about 3,100 random runs of one or two tournaments, against a separate model of open times, conduct and recommendations, which always agreed. Removing the windows, canceling the broadcasts and extending always gave every match a usable hold. With 256 overdue teams and 100 other such tournaments sharing 64 referees, no request that was timed took over 0.15 s.

Unless a case says otherwise, times are UTC in March 2035. On the 1st at 00:00 a tournament is made for Owls and Foxes, until the 30th, with one referee, Rita. Its terms are match 60, rest 30, agree 2880, offer 240 and reply 720, so match 1's deadline is the 3rd at 00:00.

### Bug: an absence is taken though it leaves an overdue match with no time
**Input.** Use eight teams, and give `winners 1` the 10th 17:00–22:00. Matches 1 to 4 are held at 18:00, 19:00, 20:00 and 21:00. Match 4's captains agree on 17:00. On the 10th at 19:00, matches 1 and 2 have missed their holds, and each is recommended 21:00. Rita then says that she's away from the 20th to the 21st.

**Right answer.** Either 409 `no_room`, or 200 with match 1 still playable. NOTES.md says of a match that has missed its hold, "A reservation or an absence that would leave it with none is refused with `no_room`", and goes on to name this case of two matches with one time between them. README.md called that checked on every call.

**What it did.** It answered 200. Match 2's hold became 20:00 and match 3's 21:00. Match 1 has no open time, and is recommended `no_room`. The built server did the same in real time, with each hour scaled to a minute, no rest and the other terms at one minute.

It's mild, since only one of the two could have been played. But an absence ten days away chose which, and Rita wasn't told. The claim on `set_referee` allows this, so the owner may prefer to change the note.

### Gaps for the owner to decide
Each is named in a claim, README.md or NOTES.md, and each was tried.

1. **An offer that stands for a second or two meets the offer requirement.** Owls offer the 5th 18:00–22:00 in the last minute before the deadline, and withdraw it as the deadline comes. They show 0 `offered_minutes` and `meets_requirements: true`, and their forfeit gets `met_requirements`. The time can't be accepted or recommended, so the offer risks nothing. If Foxes offered 239 minutes on the 1st, it's Foxes whose forfeit is recommended, and given. This is the cost of the open question in NOTES.md.
2. **A declined offer can't be withdrawn, but can become the default time.** Each team offers an evening and declines the other's. Owls then lose a player for theirs, and their withdrawal gets `answered`. At the deadline that evening is recommended, `offered_but_declined`. The ticket asks for this refusal.
3. **A team can forfeit weeks before it could play.** If `winners 1` is moved from the 5th–7th to the 25th–27th, a forfeit is still recommended, and given, on the 4th. With no windows and a period that starts on the 25th, one is recommended on the 3rd. With five teams and only `winners 1` dated, from the 20th, the two teams with byes who meet in `winners 2` have their deadline on the 3rd.
4. **An organizer who captains a team can escape a forfeit, or award themself a win.** An hour before the deadline they narrow the window, and at once remove it. The deadline stays `rushed`, so their forfeit is refused though they offered nothing and missed a reply. They can also add a second account of theirs as a referee. As the least busy it got their booking, and reported their win.
5. **Holds have no slack.** Match 1 is played at its hold, the 29th at 20:00, and runs one minute over. The final is then `no_room` until an organizer acts.
6. **A broadcast stays `reserved` for days after its feeder has missed its window.** `winners 1` has the 10th to the 12th, and is never booked. A final that's reserved for the 18th at 18:00 becomes `at_risk` only at 16:30 that day.
7. **A calendar that fits can be refused.** With four teams, `winners 2` on the 10th 19:00–20:00 and `losers 1` 18:00–20:00 gets `no_room`. Narrowing `losers 1` to 18:00–19:00 is taken.

The owner has already settled these, and they behave as written: a mistaken absence rushes a deadline for good, an offer counts in full though referees cover only an hour of it, and across tournaments a captain can be booked twice at once, or a referee while away.

## 2027-01-09, of 0fd1fe5
A second look at the same code, where the first didn't go. Two bugs, both where tournaments share referees and a match has missed its hold. Nothing panicked or lost a saved change.

**Tried, all on the built server and the real clock:**
- Upgrading from f5e97ce, f2b85fa and ce3bde6 in the middle of a tournament, and then playing it to its end. Everything that had been shown stayed the same, and sessions and idempotency keys still worked. The old builds refuse the upgraded data, and leave it whole.
- Times around clock changes in 598 zones, in seven years from 2027 to 2998, against Python. They differed only for Morocco, Western Sahara, Cuba, Moldova and parts of Canada. Python's zone data is older (2025b against 2026f), which is the likely cause, but I couldn't confirm that.
- Other ways to write a time, misspelled and repeated fields, referees' names that need escaping in a path, logging out, and an organizer's name that a member took first.
- A second server on the same data, which is refused, and the data reached through a link. With the folder replaced while in use, writes get 503.
- Overdue matches beside other tournaments, as below.

In both bugs, times are minutes from when the tournament is made. Its terms are rest 0, and 1 for all the others.

### Bug: a change to one tournament takes the last time of another's overdue match
**Input.** Make two tournaments until minute 100, each with Rita as its only referee. A has four teams, and minutes 2–5 as the window of `winners 1`. Its match 2 is agreed for minute 2, and its match 1 is held at 3. B has two other teams and no windows. At minute 3, A's match 1 has missed its hold, and is recommended its last open time, minute 4. The organizer now reserves B's final for minute 5.

**Right answer.** 409 `no_room`. NOTES.md says of a match that has missed its hold, "A reservation or an absence that would leave it with none is refused with `no_room`", and makes an exception only for other matches' bookings. README.md says that this is checked on every call, and neither limits it to one tournament. An absence in A for minute 4 does get `no_room`.

**What it did.** It answered 201, and moved the hold of B's match 1 to minute 4. A's match 1 has no open time, and is recommended `no_room`. Nobody was told. Unlike in the last review's bug, both matches could have been played before the change.

These each did the same to A in place of the reservation, and were taken:
- Giving B's `winners 1` the window 0–5.
- With B's `winners 1` at 0–6, Rita's absence in B for 5–6.
- Making B only at minute 3, with its `winners 1` at 0–5. No note rules this one out.

### Bug: with many overdue matches and many tournaments, a result can't be reported
**Input.** Make 150 tournaments of 256 teams with the same 32 referees, all for minutes 10,000 to 400,000. Make one more with those referees, until minute 5,000, with 1–6 as the window of `winners 1`. Its match 1 is agreed for minute 1, and no other is booked. At minute 4, 95 matches have missed their holds. Report match 1's result, with a finish at minute 2.

**Right answer.** 200. The result is valid, everything is within NOTES.md's limits, and the other tournaments' matches are months away.

**What it did.** After a second it answered 422 `over_cpu`, "ask for less at once", and did so again on a retry. A referee's absence got the same. The result was taken once a referee was added and the window removed. It took 0.01 s with no other tournaments, 0.36 s with 50 and 0.65 s with 100, so a slower machine will refuse sooner. With 100 others sharing 64 referees, and all 128 first matches past their holds with every referee away for the rest of the window, an absence, a reservation and an extension each got `over_cpu`.

It takes a very large installation, and a round that has mostly gone unplayed.

### More gaps for the owner to decide
1. **A team can forfeit for not declining a time that has already gone by.** With agree 3 and reply 2, Owls offer only minute 1, at minute 0. The reply is due at 2, when nothing in the offer can be accepted. Foxes offer 55 minutes at minute 2, and don't decline. At the deadline Owls meet the requirements, and Foxes' forfeit is recommended, and given. That's as NOTES.md has it, but it lets a team meet the requirements with just the hours in which its opponent is asleep, starting at once.
2. **A password can't be changed, and an organizer can't be removed.** No route does either, and after a restart with a new `ORGANIZER_PASSWORD` the old one still works. So whoever has left, or has learned it, can go on deleting any tournament. README.md doesn't list this among its limits.
