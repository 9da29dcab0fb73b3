# Notes

## Open questions about the spec
None.

## Rules that must always hold
1. Residents take the earliest-arriving journey there is, and are never left stranded when there's one.
2. Nobody catches a bus that they couldn't have reached: every change and every walk takes its full time.
3. A connection across the top of the hour works like any other.
4. Holding a bus delays the rest of its run by just that much, and nothing before it.
5. A route is charged the fewest buses that can really run it.
6. A level is won only when everyone is on time with no more buses than you're given, and every level can be won.
7. What the screen says about the residents is true of the timetable that it shows.
8. Nothing is cut off on a terminal of 80 by 24 or larger.
9. A number that you type after a pause is the number that you get, and one undo takes it back.
10. Nobody stands in the rain while their bus is held at their stop, and every minute of a trip is counted just once.

## Other rules
- A level's target is that every resident gets to work and home again by their own deadlines, with no more buses than the level gives.
- Nothing is saved, and the program touches no files. Timetables last until you quit, and every level is open from the start.
- A route runs out and back along the same stops. Each direction has its own departure minute, and a wait of 0 to 59 minutes at each stop between its ends.
- A bus keeps to one route, and needs 3 minutes to turn around at each end. A round trip includes any time spent standing at the far end for the run back, and needs a bus for each hour or part of an hour.
- You may edit your way over the number of buses. Journeys are still planned, but the level isn't won.
- Each stop has its own time to change buses. It applies only from one bus to another: not when setting off, staying aboard, arriving or using a footpath, which has its own time.
- A bus can be caught in the minute that it leaves, and arriving in the minute that you're due is on time.
- Of journeys that arrive together, a resident takes one with the fewest legs.
- A resident boards as soon as they're ready, after the full time for any change, and the bus that they'll take is at the stop. At the first stop of its run, a bus is there only in the minute that it leaves. Boarding early changes no journey, arrival, count of buses or award, and a leg shows the time that its bus leaves.
- Time in the rain is time standing at a stop before the bus comes, including at a trip's first stop. Minutes on the bus before it leaves count as held aboard, along with the waits later in that ride.
- After more than 30 minutes in the rain at one stop, "missed by" says how long before the resident was ready the previous bus left.
- If the followed trip has more legs than there are rows for, they go two to a row, with just their times and rain.
- A trip's minutes run from when the resident is ready until they arrive, and a level's total adds up every trip.
- The list of levels keeps each one's best award, even if later edits spoil the timetable. Hints don't affect awards, so `s` on every number earns the star.
- A typed digit takes effect at once. If the very next key is a digit too, and comes within README.md's limit, they make a two-digit number, as one edit, unless that would be 60 or more. Any other key, such as Enter, ends the number. A pause by itself changes no number and no news.
- An edit that changes nothing, such as typing the number that's already there, leaves nothing to undo.
- The news names only the trip that gained the most and the one that lost the most, and the first in the table if several tie. It puts a loss down to the rain if that grew, or else to a held bus if that did.
- `q` asks first if you've edited anything. Ctrl-C doesn't.
- In a terminal that's too small, the game just asks for a larger one, and waits. No key does anything but quit.
