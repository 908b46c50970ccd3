# Notes

## Open questions
None.

## Rules that must always hold
1. My home's remaining time is set by whichever tank will stop my taps first.
2. If my taps have stopped, the truck comes to me before any routine visit on its list.
3. My truck is never planned to carry more than it holds, or to deliver water that it doesn't have.
4. The liters that a truck has loaded equal those it has delivered, drained or still has aboard.
5. If my home won't last through the blizzard, the dispatcher sees it.
6. If a tank of mine is due, it's on one truck's list and only one, or the dispatcher sees that no
   truck is on duty for it.
7. My neighbors can't see or change what's recorded about my home.
8. Every liter in a truck's books is in its log, and every liter that it delivered or pumped out is in
   one home's log and has counted in that home's estimate.
9. Reporting that my taps had stopped never makes my home look better off, through the fill at which the report
   counts and until the next news of my home. (After that, the higher daily use can leave it just short of a partial
   visit's guess, or make its next stop a foreseen one.)
10. Less than 12 hours of service never costs me my place among the homes without service.
11. If a tank of mine that's due will run out before its planned visit, the dispatcher sees it.
12. My truck is never planned to work outside its shift or on closed roads.
13. My sewage truck is never planned to be parked with sewage aboard. (Rule 12 comes first, if it's already too
    late to drain what's aboard.)
14. Changing only a blizzard's end never opens its roads before that end.
15. Before the roads close, a visit that would get my tank through the blizzard is behind no other routine visit
    on its list, unless that one would too, or its tank runs out by the closing.
16. Unless stopped taps were reported, a fill never raises my daily use past what the meter shows over all the
    time between fills.

## Other rules
Levels:
- All water that's used ends up in the sewage tank. Once either tank stops the taps, both levels stand still. If both
  stop them together, the water tank is named.
- Water is shown rounded down, and sewage rounded up.
- A home with no residents uses nothing, has no remaining time, and is on no list or outlook.
- A fill, a complete pump-out or a reading sets that tank's level. A partial visit moves it by the metered liters. If
  one of at least a liter would show the tank as full (or empty, for sewage), it's guessed to be short of that by half
  of (capacity minus the metered liters), rounded up. So 700 liters from a 1,500 liter tank that was thought to hold
  600 leave (1,500 - 700) / 2 = 400, and a whole tankful leaves nothing undone.
- If a meter or a reading shows more use than was estimated, the other tank is charged that too, up to 10,000 liters
  a person a day since its own level was last seen. It's never charged for a guess. A survey, a reading or a complete
  visit sees a level, and a partial visit never does. For that limit, a vacant home counts as one person.
- A new survey (`PUT /homes/:id`) starts the levels and the count between fills afresh, and drops a report of stopped
  taps that hasn't counted yet. It keeps the daily use unless one is given, and a waiting home keeps its place in line.

Daily use:
- It starts at 100 liters a person, unless the dispatcher gives a figure.
- It's learned from the liters delivered between two fills, over at least one person's day of running taps. A fill
  that comes sooner only adds its liters, so "between fills" is since the last one that counted, or else the first.
  Each resident counts for the time that they were reported to be there.
- It rises at once, to the liters per person over all that time, rounded up, if that's more. It falls toward the
  liters per person over the time that the taps were thought to run, by at most a quarter at each fill.
- A driver's report of stopped taps counts at the next fill that revises the daily use, which may be the same visit,
  and is then used up. That fill doesn't lower the daily use. If the estimate still had the taps running when a
  report came, the fill raises it by a quarter, rounded up, unless the meter raises it more. Several reports raise it
  once, and one on a vacant home is only logged. Nothing raises it past 10,000.

What's due:
- A tank is due if it won't last 36 hours, or until the announced blizzard ends. One that runs out at the very end
  counts as not lasting, here and in the outlook. One that's within a tenth of full (or of empty, for sewage) is only
  due if a visit would get it through the blizzard.
- Each tank is judged by itself, so a home that one tank has stopped is only on the other kind of truck's list if
  that tank is due too.
- If some trucks of a kind are on duty and all of those have schedules, the 36 hours stretch to the soonest end of
  any one's second shift from now. Its first is the one under way, or else the next, leaving out any with closed
  roads throughout. Its second is the next after that whose roads are open throughout. Roads that close just as it
  ends, or open just as it starts, don't spoil it.

The order of need, on a list, in a dispatch and among the `unserved`:
- Homes that this truck's tank has stopped come first, then those that the other tank has stopped, each by longest
  wait. Routine visits follow, by how long this truck's tank lasts. Ties go to the lower id, and streets are ignored.
- While a blizzard's `starts_at` is still ahead, routine visits come in three groups: tanks that run out at or before
  `starts_at`, then others that won't last the blizzard but would if they were served now, and then the rest.
- A wait ends only once the taps have run for 12 hours on end, or the home is vacant. While they run, the home is a
  routine visit. If they stop sooner, the wait counts from when it first began, whichever tank stops them and whatever
  had restarted them.
- If a driver reports stopped taps that the estimate had running, and the wait isn't over, its 12 hours start again
  from that visit. A report doesn't begin a wait, or bring back one that's over.

Who goes:
- A dispatch takes the due homes in order of need. If all the trucks of that kind on duty have schedules, each home
  goes to the one whose step there would start soonest, after the homes that it has been given and any trip that it
  needs. A truck with no time for the home comes last, and ties go to the lower id. If some truck has no schedule,
  they're dealt evenly among all on duty, even to a truck whose shift is too short.
- A home stays with the truck that the last dispatch gave it, while that's on duty. Others are shared out by their ids
  among the trucks on duty that are within a shift or have no schedule, or if there are none, among all on duty. So
  until a dispatch, one truck may have all of the homes without service.

A list's steps:
- A list is worked out each time it's read. It plans the liters that each tank will need when its step starts, if no
  other visit comes first, or if the step has no time, those that it needs now. A tank that needs more than a whole
  truckload gets one, and is listed again if it's still due.
- A water truck tops up to its capacity, and a sewage truck drains completely, when the next home needs more than it
  has left. A sewage truck also drains if the next home has to wait until it has been parked, and at the end of its
  list. The homes keep their order.
- Only a truck with a schedule has times, or waits for closed roads. Each step starts as early as it can, from now and
  after the one before has ended. It fits wholly within one shift, even if the next follows at once, and with the
  roads open. It may end just as the shift ends or the roads close.
- A scheduled sewage truck's visit, even to a home without service, has to fit in that way together with a trip to the
  lagoon straight after it. If its shift is too short for both, only a trip with what's already aboard has a time.
- A truck with a schedule is parked when its shift ends, even if the next follows at once, and when the roads close.
  If that's this very second, it's next parked at the time after. Each counts even if the roads are already closed or
  it's between shifts. So if one comes before its first home, a truck with sewage aboard starts at the lagoon, as soon
  as it can work, even if that's too late. One that's already parked may otherwise visit homes first.

Schedules, blizzards and the shortfall:
- A shift is under way from its start until just before its end, whether or not the roads are open.
- A schedule's `start` is written `HH:MM+HH:MM` or `HH:MM-HH:MM`, each part up to 23:59. A day that's named twice has
  one shift. Deleting a schedule that a truck doesn't have gets 204.
- An announcement with `starts_in_hours` replaces the old one, so the roads count as open until its start, even if
  they were closed.
- In the shortfall, the soonest to run out come first, then the lower home id, then water. A tank that has stopped the
  taps ran out when they stopped. Any other runs out when it would with the taps running from now, even if the other
  tank would stop them first.

Records:
- Any driver may record for any truck, on duty or not, at any hour, and for any home, listed or not.
- A resident's reading is trusted. A resident may send 100 reports in any 24 hours, and then gets 429.
- A record counts from when it arrives, and can't be back-dated. So a delivery that's recorded hours late makes the
  home look better off by those hours, until its next visit or reading.
- A record gets 409 if the truck hasn't the water or the room, if the home's tank couldn't hold that much, or if it's
  a visit by the other kind of truck. Spilled water is recorded as drained.
- Nothing is edited or withdrawn. After a wrong record, what's aboard is put right by a drain or a load, which touch
  no home. A home needs a reading of each tank, or a new survey if its daily use was thrown off.
- A home's log numbers its entries from 1, so a visit has another `id` there than in the truck's log.
- Addresses and trucks' names are unique, as they're spelled.
- The most that's accepted is 1,000,000 liters in a tank or a truck, 1,000 residents, 10,000 liters a person a day,
  and 8,760 hours until a blizzard's end.
