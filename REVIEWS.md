# Reviews

## 2027-01-09, at a6d32dc
One small bug, and seven gaps for the owner. No lost data, panic, wrong sum or breach of access was found.

**Tried,** on the built program with Postgres: 31 requests each as a stranger, a resident and a driver; odd text, numbers,
ids, cursors and start times; reused idempotency keys; 140 racing reports against a resident's limit; 1,500 pump-outs with
retries through two servers, one of them killed three times (each counted once); a dropped database connection; edits
to the logbook by hand; and 10,000 homes with 100 scheduled trucks (no list, outlook or dispatch took over 0.3 s).
On a simulated clock: the gaps below, and a week in which a sewage truck followed its list through 70 homes and a
blizzard, reading it again after each step. It was empty whenever it was parked.

Times are at UTC-05:00. The *usual schedule* is Monday to Saturday from 08:00 for 10 hours, at 12 minutes a home and 36
a trip. Unless a case says otherwise, trucks have it, and a home has six people, who use 25 liters an hour.

### Bug: a dispatch gives a home to a truck that can never visit it, while another could go now
- **Input:** Monday 08:00. Sewage truck S1 has a shift of 1 hour, at 25 minutes a home and 36 a trip. S2 has the usual
  schedule, and S3 has none. All are on duty and empty. A home has sewage 1,500 of 1,500. `POST /dispatch`.
- **Right answer:** the home doesn't go to S1. NOTES.md says of such a truck, "A dispatch gives it homes only if no other
  truck has a time for them", and S2 could start at once. Without S3, the home does go to S2.
- **What it did:** the home is on S1's list with no time, and the other two lists are empty. It's still there on
  Thursday. The shortfall shows it, with a null `visit_at`.
- NOTES.md also says that homes are dealt evenly if some truck has no schedule, so its two rules disagree here.

### Gaps for the owner to decide
Each follows the rules as they're written, and each was seen. The first four give no warning.

1. **Nobody is told of sewage that will freeze.** In TICKET.md's case 1, the driver records C at 17:24 and reads the list
   at 17:25. The lagoon has moved to Tuesday 08:00, with 3,915 liters aboard, and the shortfall is empty. After 18:00 the
   list starts at home D, and looks like any other. If the truck goes off duty, `/lists` leaves it out, sewage and all.
2. **Extending a blizzard can reopen the roads.** Monday 08:00, `{"hours": 72, "starts_in_hours": 0}`. A home with 600
   liters is planned for Thursday, and is in the shortfall. An hour later, `{"hours": 96}` plans it for Monday 09:00, in
   the storm, and empties the shortfall.
3. **Adding a truck can hide a home that won't be reached.** Saturday 17:50, a home has 925 liters of 3,000. The shortfall
   says that it runs out on Monday at 06:50, before its visit at 08:00. Add a water truck with no schedule, and the
   look ahead falls to 36 hours, so the home leaves the shortfall and is on no list until it's due again.
4. **An estimate can be too hopeful.** Each of these homes has four people, but for the third.
   - A driver fills a home with 100 liters of 1,000 and reports `taps_stopped`, so water wasn't what stopped them. The
     home is shown with service and 60 hours left, and is on no sewage list, shortfall or 48-hour outlook.
   - With both tanks of 1,200, a family is away unreported for two days, gets a fill of 0, and is home for 60 hours.
     After a pump-out of 1,000, it's shown 800 liters of water and has 200.
   - A fill at 08:00 that's recorded at 17:00 shows 48 hours left, where there are 39.
   - Two like homes get a fill of 400 of 1,000, one with `taps_stopped`. A day later each gets 450, not filled. The one
     that was reported shows 950 liters and more time, and the other 725. That's the exception to rule 9 in NOTES.md.
5. **A sewage truck whose shift is too short gets homes without a dispatch too.** With only S1 and S2 above, on Monday
   at 08:00, home 2 is without service and falls to S1 by its id, with no time, while S2 makes routine visits. The
   shortfall shows it, and a dispatch moves it.
6. **A dispatch outlives its visit.** On Monday a home is dispatched to a truck that works only Mondays, and is filled. It
   runs dry on Wednesday. On Thursday it's still planned for next Monday, while another truck makes routine visits. The
   shortfall shows it.
7. **Without a dispatch, the shortfall changes when a shift starts.** Two water trucks start on Monday at 08:00 and 08:30,
   and six homes have 40 to 45 liters at 07:00. The sixth is then planned for 08:24, in time. At 08:00 all six fall to
   the first truck, and the sixth is planned for 09:00, after it runs out.
