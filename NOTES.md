# Notes

## Open questions
- **How much water does a person use?** The spec doesn't say. A home starts at 100 liters a person a
  day unless the dispatcher gives a figure, and all water that's used ends up in the sewage tank.
- **Does "ahead of routine visits" hold for the town or for each truck?** Here it holds on each
  truck's list, and a dispatch deals the homes without service evenly among the trucks.
- **Should lists follow the streets?** The spec has no map, so a list is ordered by need alone.
- **Can a report be dated earlier than it arrives?** Here it can't. A delivery that's recorded hours
  late makes the home look better off by those hours, until its next visit or reading.

## Rules that must always hold
1. My home's remaining time is set by whichever tank will stop my taps first.
2. If my taps have stopped, the truck comes to me before any routine visit.
3. My truck is never planned to carry more than it holds, or to deliver water that it doesn't have.
4. The liters that a truck has loaded equal those it has delivered, drained or still has aboard.
5. If my home won't last through the blizzard, the dispatcher sees it.
6. If a tank of mine is about to stop my taps, it's on one truck's list, and only one.
7. My neighbors can't see or change what's recorded about my home.
