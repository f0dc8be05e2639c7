# Reviews

## 2027-01-09, of 31f11d0
One small bug. Nothing panicked, lost a saved change, or showed anyone what isn't theirs.

**Tried on the built server:** odd times, zones, names and numbers, strangers, paging, repeats under an idempotency key, 200 races of an acceptance, a decline and two withdrawals, a kill and restart, and a damaged journal. One with a flipped bit is refused. One that's cut short opens at its last whole line, and the store's library logs that.

**Tried on a copy whose clock could be set:** about 3,100 random runs of one or two tournaments, against a separate model of open times, conduct and recommendations, which always agreed. Removing the windows, canceling the broadcasts and extending always gave every match a usable hold. With 256 overdue teams and 100 other such tournaments sharing 64 referees, no request that was timed took over 0.15 s.

Unless a case says otherwise, times are UTC in March 2035. On the 1st at 00:00 a tournament is made for Owls and Foxes, until the 30th, with one referee, Rita. Its terms are match 60, rest 30, agree 2880, offer 240 and reply 720, so match 1's deadline is the 3rd at 00:00.

### Bug: an absence is taken though it leaves an overdue match with no time
**Input.** Use eight teams, and give `winners 1` the 10th 17:00–22:00. Matches 1 to 4 are held at 18:00, 19:00, 20:00 and 21:00. Match 4's captains agree on 17:00. On the 10th at 19:00, matches 1 and 2 have missed their holds, and each is recommended 21:00. Rita then says that she's away from the 20th to the 21st.

**Right answer.** Either 409 `no_room`, or 200 with match 1 still playable. NOTES.md says of a match that has missed its hold, "A reservation or an absence that would leave it with none is refused with `no_room`", and goes on to name this case of two matches with one time between them. README.md called that checked on every call.

**What it did.** It answered 200. Match 2's hold became 20:00 and match 3's 21:00. Match 1 has no open time, and is recommended `no_room`. The built server did the same in real time, with each hour scaled to a minute, no rest and the other terms at one minute.

It's mild, since only one of the two could have been played. But an absence ten days away chose which, and Rita wasn't told. The claim on `set_referee` allows this, so the owner may prefer to change the note.

### Gaps for the owner to decide
Each is named in a claim, README.md or NOTES.md, and each was tried.

1. **An offer that stands for a second or two meets the offer requirement.** Owls offer the 5th 18:00–22:00 in the last minute before the deadline, and withdraw it as the deadline comes. They show 0 `offered_minutes` and `meets_requirements: true`, and their forfeit gets `met_requirements`. The time can't be accepted or recommended, so the offer risks nothing. If Foxes offered 239 minutes on the 1st, it's Foxes whose forfeit is recommended, and given. This is the cost of the open question in NOTES.md.
2. **A declined offer can't be withdrawn, but can become the default time.** Each team offers an evening and declines the other's. Owls then lose a player for theirs, and their withdrawal gets `answered`. At the deadline that evening is recommended, `offered_but_declined`. The ticket asks for this refusal.
3. **A team can forfeit weeks before it could play.** If `winners 1` is moved from the 5th–7th to the 25th–27th, a forfeit is still recommended, and given, on the 4th. With no windows and a period that starts on the 25th, one is recommended on the 3rd. With five teams and only `winners 1` dated, from the 20th, the two teams with byes who meet in `winners 2` have their deadline on the 3rd.
4. **An organizer who captains a team can escape a forfeit, or award themself a win.** An hour before the deadline they narrow the window, and at once remove it. The deadline stays `rushed`, so their forfeit is refused though they offered nothing and missed a reply. They can also add a second account of theirs as a referee. As the least busy it got their booking, and reported their win.
5. **Holds have no slack.** Match 1 is played at its hold, the 29th at 20:00, and runs one minute over. The final is then `no_room` until an organizer acts.
6. **A broadcast stays `reserved` for days after its feeder has missed its window.** `winners 1` has the 10th to the 12th, and is never booked. A final that's reserved for the 18th at 18:00 becomes `at_risk` only at 16:30 that day.
7. **A calendar that fits can be refused.** With four teams, `winners 2` on the 10th 19:00–20:00 and `losers 1` 18:00–20:00 gets `no_room`. Narrowing `losers 1` to 18:00–19:00 is taken.

The owner has already settled these, and they behave as written: a mistaken absence rushes a deadline for good, an offer counts in full though referees cover only an hour of it, and across tournaments a captain can be booked twice at once, or a referee while away.
