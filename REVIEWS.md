# Reviews

## 2027-01-09, at a6d32dc
One small bug, and seven gaps for the owner. No lost data, panic, wrong sum or breach of access was found.

**Tried,** on the built program with Postgres: 31 requests each as a stranger, a resident and a driver; odd text, numbers,
ids, cursors and start times; reused idempotency keys; 140 racing reports against a resident's limit; 1,500 pump-outs with
retries through two servers, one of them killed three times (each counted once); a dropped database connection; edits
to the logbook by hand; and 10,000 homes with 100 scheduled trucks (no list, outlook or dispatch took over 0.3 s).
On a simulated clock: the gaps below, and a week in which a sewage truck followed its list through 70 homes and a
blizzard, reading it again after each step. It was empty whenever it was parked.

Times are at UTC-05:00. The *usual schedule* is Monday to Saturday from 08:00 for 10 hours, at 12 minutes a home and 36
a trip. Unless a case says otherwise, trucks have it, and a home has six people, who use 25 liters an hour.

### Bug: a dispatch gives a home to a truck that can never visit it, while another could go now
- **Input:** Monday 08:00. Sewage truck S1 has a shift of 1 hour, at 25 minutes a home and 36 a trip. S2 has the usual
  schedule, and S3 has none. All are on duty and empty. A home has sewage 1,500 of 1,500. `POST /dispatch`.
- **Right answer:** the home doesn't go to S1. NOTES.md says of such a truck, "A dispatch gives it homes only if no other
  truck has a time for them", and S2 could start at once. Without S3, the home does go to S2.
- **What it did:** the home is on S1's list with no time, and the other two lists are empty. It's still there on
  Thursday. The shortfall shows it, with a null `visit_at`.
- NOTES.md also says that homes are dealt evenly if some truck has no schedule, so its two rules disagree here.

### Gaps for the owner to decide
Each follows the rules as they're written, and each was seen. The first four give no warning.

1. **Nobody is told of sewage that will freeze.** In TICKET.md's case 1, the driver records C at 17:24 and reads the list
   at 17:25. The lagoon has moved to Tuesday 08:00, with 3,915 liters aboard, and the shortfall is empty. After 18:00 the
   list starts at home D, and looks like any other. If the truck goes off duty, `/lists` leaves it out, sewage and all.
2. **Extending a blizzard can reopen the roads.** Monday 08:00, `{"hours": 72, "starts_in_hours": 0}`. A home with 600
   liters is planned for Thursday, and is in the shortfall. An hour later, `{"hours": 96}` plans it for Monday 09:00, in
   the storm, and empties the shortfall.
3. **Adding a truck can hide a home that won't be reached.** Saturday 17:50, a home has 925 liters of 3,000. The shortfall
   says that it runs out on Monday at 06:50, before its visit at 08:00. Add a water truck with no schedule, and the
   look ahead falls to 36 hours, so the home leaves the shortfall and is on no list until it's due again.
4. **An estimate can be too hopeful.** Each of these homes has four people, but for the third.
   - A driver fills a home with 100 liters of 1,000 and reports `taps_stopped`, so water wasn't what stopped them. The
     home is shown with service and 60 hours left, and is on no sewage list, shortfall or 48-hour outlook.
   - With both tanks of 1,200, a family is away unreported for two days, gets a fill of 0, and is home for 60 hours.
     After a pump-out of 1,000, it's shown 800 liters of water and has 200.
   - A fill at 08:00 that's recorded at 17:00 shows 48 hours left, where there are 39.
   - Two like homes get a fill of 400 of 1,000, one with `taps_stopped`. A day later each gets 450, not filled. The one
     that was reported shows 950 liters and more time, and the other 725. That's the exception to rule 9 in NOTES.md.
5. **A sewage truck whose shift is too short gets homes without a dispatch too.** With only S1 and S2 above, on Monday
   at 08:00, home 2 is without service and falls to S1 by its id, with no time, while S2 makes routine visits. The
   shortfall shows it, and a dispatch moves it.
6. **A dispatch outlives its visit.** On Monday a home is dispatched to a truck that works only Mondays, and is filled. It
   runs dry on Wednesday. On Thursday it's still planned for next Monday, while another truck makes routine visits. The
   shortfall shows it.
7. **Without a dispatch, the shortfall changes when a shift starts.** Two water trucks start on Monday at 08:00 and 08:30,
   and six homes have 40 to 45 liters at 07:00. The sixth is then planned for 08:24, in time. At 08:00 all six fall to
   the first truck, and the sixth is planned for 09:00, after it runs out.

## 2027-01-09, again, at 15e074a
One more bug, in an estimate, and six more gaps. No lost data, panic or wrong sum was found. The bug and the gaps above
weren't tried again, and the code hasn't changed since. Times and defaults are as above.

**Tried,** on the built program with Postgres: misspelled, doubled and null fields; a resident using the dispatcher's
cursors; a retry after a refusal, and after its token was revoked; racing dispatches, new tokens, registrations of one
address and copies of one record; a visit held up by a lock (503, and its retry counted once); a backup restored under
the running server; and 5,000 homes with 2,000,000 log entries, one short shift a week and a year of closed roads (no list,
log or dispatch took over 0.3 s, and none of 2,381 racing readings, shortfalls and dispatches failed). On a simulated
clock: both trucks at one home, estimates that wrongly have the taps stopped, and the day before a blizzard.

### Bug: just after a partial visit, use that the other truck's meter shows is mostly lost
- **Input:** four people, with water 1,500 of 1,500 and sewage 0 of 1,500. In 36 hours they use 1,400 liters, where 600
  were estimated. A pump-out of 601, not emptied, shows water 899 and the guess of 450 for sewage. A minute later
  comes a fill of 1,400.
- **Right answer:** sewage of about 1,250, and 15 hours left. The fill shows about 800 liters of missed use, and NOTES.md
  charges that to the other tank, up to 10,000 liters a person a day "since its own level was last seen". Nobody has
  seen the sewage level for 36 hours, since a partial visit only guesses it. A pump-out of 600 does give 1,250.
- **What it did:** sewage 479, and 61 hours left, with no warning. The tank really holds 799, and stops the taps in 42.
  So one more liter on the meter, which shows more use, gains the home 46 hours.
- It's the same the other way round. A delivery of 601, not filled, and a minute later a complete pump-out of 1,400
  show water 1,021, where the home has 701. With a delivery of 600, it's 250.
- README.md calls this charge proved, "up to the limit in NOTES.md". The claims don't say whether a partial visit counts
  as seeing the level.

### Gaps for the owner to decide
Each was seen, and none breaks a written rule.

8. **Before a blizzard, top-ups can crowd out the homes that a visit would save.** Monday 08:00, one full water truck of
   20,000, and `{"hours": 72, "starts_in_hours": 10}`. 25 homes have 600 liters of 1,200, and five have 1,500 of 3,000.
   The list reaches all 30 by 14:24. But a driver who reads it again after each step is sent back to the small tanks from
   13:00 until the roads close, with 126 liters each, though they can't last the storm even when full. The five, which
   a fill would get through it, are never visited and run dry on Wednesday. The shortfall has none of them until 16:00.
9. **Five minutes of open road count as a shift, and hide a home until it's too late.** Monday 08:05, a home has 2,150
   liters of 3,000, and the blizzard is `{"hours": 82, "starts_in_hours": 24}`. No visit fits on Tuesday, and the home
   runs dry on Thursday at 22:05, after the storm and before Friday's shift. The truck's list and the shortfall stay
   empty until Monday's shift has ended, and the 82-hour outlook is empty too. If the roads close an hour *sooner*,
   the home is visited at once.
10. **Taps that were wrongly thought stopped inflate the daily use, and readings don't mend that.** Four people have water
    1,000 of 1,000 and sewage 300 of 1,200. They're away unreported for two days, get a fill of 0, and then use 100 liters
    each a day for two days. True readings of both tanks, a pump-out of 1,100 and a fill of 800 make the daily use 800.
    With both tanks served daily, the home is shown as without service on each of the next five days, when it has 600
    liters, which puts it ahead of every routine visit. It takes eight fills to get back to 100.
11. **Water that's let out of a vacant home counts as used.** Four people, with sewage 0 of 1,200, leave six hours after a
    fill, report it, and drain the water tank against frost. They report their return, and get a fill of 1,000. The
    daily use becomes 1,000, and sewage 1,000, so the home is shown 72 minutes of service.
12. **One record from a server whose clock is ahead freezes a home's estimate, with no warning.** A new survey doesn't
    mend it. With a home's stored times moved 30 days ahead by hand, four people are surveyed with 1,000 liters. Ten days
    on, by the same means, they're still shown 1,000 liters and 60 hours, and aren't in the 48-hour outlook.
13. **A new tenant can read the last one's log,** including when the home was left empty. The last tenant's token also
    reaches the home until a dispatcher revokes it.
