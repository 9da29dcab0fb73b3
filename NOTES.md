# Notes

## Open questions about the spec
- The spec doesn't say what a level's target is. Here it's that every resident gets to work and home again by their own deadlines, with no more buses than the level gives.
- The spec doesn't ask for saved games, so the program touches no files. Timetables last until you quit, and every level is open from the start.

## Rules that must always hold
1. Residents take the earliest-arriving journey there is, and are never left stranded when there's one.
2. Nobody catches a bus that they couldn't have reached: every change and every walk takes its full time.
3. A connection across the top of the hour works like any other.
4. Holding a bus delays the rest of its run by just that much, and nothing before it.
5. A route is charged the fewest buses that can really run it.
6. A level is won only when everyone is on time with no more buses than you're given, and every level can be won.
7. What the screen says about the residents is true of the timetable that it shows.
