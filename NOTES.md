# Notes

## Open questions about the spec
None.

## Rules that must always hold
1. Residents take the earliest-arriving journey there is, and are never left stranded when there's one.
2. Nobody catches a bus that they couldn't have reached: every change and every walk takes its full time.
3. A connection across the top of the hour works like any other.
4. Holding a bus delays the rest of its run by just that much, and nothing before it.
5. A route is charged the fewest buses that can really run it.
6. A level is won only when everyone is on time with no more buses than you're given, and every level can be won.
7. What the screen says about the residents is true of the timetable that it shows.
8. Nothing is cut off on a terminal of 80 by 24 or larger.
9. A number that you type after a pause, wherever you spent it, is the number that you get, and one undo takes it back.
10. Nobody stands in the rain while their bus is held at their stop, and every minute of a trip is counted just once.
11. However the game ends, even while it's suspended or waiting for the disk, it next opens with a whole state that you really had. Unless it said "Not saved", only your last second can be missing.
12. A level's best never gets worse by anything that you do in the game, and its mark and minutes are always those of the timetable that `b` brings back.
13. One `u` after a run of changes gives exactly the timetable from before it, and every earlier edit can still be undone.
14. During a run, the news and each trip's last number are true of the whole run.
15. However slow the disk is, each key shows at once, and gives what it would on a fast one.

## Other rules
- A level's target is that every resident gets to work and home again by their own deadlines, with no more buses than the level gives.
- Every level is open from the start.
- A route runs out and back along the same stops. Each direction has its own departure minute, and a wait of 0 to 59 minutes at each stop between its ends.
- A bus keeps to one route, and needs 3 minutes to turn around at each end. A round trip includes any time spent standing at the far end for the run back, and needs a bus for each hour or part of an hour.
- You may edit your way over the number of buses. Journeys are still planned, but the level isn't won.
- Each stop has its own time to change buses. It applies only from one bus to another: not when setting off, staying aboard, arriving or using a footpath, which has its own time.
- A bus can be caught in the minute that it leaves, and arriving in the minute that you're due is on time.
- Of journeys that arrive together, a resident takes one with the fewest legs.
- A resident boards as soon as they're ready, after the full time for any change, and the bus that they'll take is at the stop. At the first stop of its run, a bus is there only in the minute that it leaves. Boarding early changes no journey, arrival, count of buses or award, and a leg shows the time that its bus leaves.
- Time in the rain is time standing at a stop before the bus comes, including at a trip's first stop. Minutes on the bus before it leaves count as held aboard, along with the waits later in that ride.
- After more than 30 minutes in the rain at one stop, "missed by" says how long before the resident was ready the previous bus left.
- If the followed trip has more legs than there are rows for, they go two to a row, with just their times and rain.
- A trip's minutes run from when the resident is ready until they arrive, and a level's total adds up every trip.
- A level's best is the winning timetable with the fewest minutes in all that has been on its screen, even after just the first digit of a number. Of two that tie, the earlier stays, and `r` and `u` leave it alone. `b` puts it back as one edit, and only ends the run on a level that was never won. Hints don't affect awards, so `s` on every number earns the star.
- A typed digit takes effect at once. If the very next key is a digit too, and comes within README.md's limit, they make a two-digit number, unless that would be 60 or more. Any other key, such as Enter, ends the number. A pause by itself changes no number and no news.
- A run of changes to one number, by `+`, `=`, `-`, `]`, `[` or digits, is one edit. Each change shows at once, and is compared with the timetable from before the run.
- A run ends when the cursor moves to another number, on `u`, `r`, `b` or `s`, and when a level is opened, even the same one. `r`, `b` and `s` are edits of their own. A pause doesn't end it, nor does following another trip, an arrow that can't move the cursor, or opening and closing a dialog.
- A digit that comes 1.5 seconds or more after the run's latest change begins a new run, whatever other keys came between. Time for which the game was suspended counts too. `+`, `=`, `-`, `]` and `[` carry a run on after any pause.
- An edit that changes nothing, such as a run that has come back to where it began, leaves nothing to undo, and its news is that nobody arrives any sooner or later. The run can go on from there.
- The news names only the trip that gained the most and the one that lost the most, and the first in the table if several tie. It puts a loss down to the rain if that grew, or else to a held bus if that did.
- `q` tries to save, and asks first only if that fails or takes more than 5 seconds. If the write then succeeds, the box says "Everything is saved now." and stays open. With `--no-save`, it asks if you've edited anything. Ctrl-C never asks.
- `q` and Ctrl-Z wait up to 5 seconds for the disk, with the board and its notice still live. On a fast disk the game would be gone, so keys that come meanwhile are dropped, apart from Ctrl-C, a `y` after `q`, and the keys of a box that's already asking.
- After `y` or Ctrl-C, the game waits for the disk for as long as it takes. A signal ends that wait, but not until 5 seconds after the game began to end, and it ends by that signal. Another Ctrl-C in those 5 seconds does nothing.
- In a terminal that's too small, the game just asks for a larger one, says "Not saved" if that's so, and waits. No key does anything but quit.
- The save holds each level's timetable and best, and which level is open, but not undo, the news, the cursor or the followed trip. The game starts at that level's briefing, or at level 1's if the save is missing or empty.
- Unless the disk is slow or failing, each change is saved within a second, and before the game ends or is suspended. A game that's left alone writes nothing.
- Marks and minutes are worked out afresh from the saved best. If a later version changes a level, a best that no longer wins is dropped, and so is a timetable that no longer fits. A saved timetable that now wins counts toward the best.
- Levels are saved by their number. A timetable fits if it has as many routes as its level, each with as many stops.
- The game refuses to start, with exit code 1, if the save can't be read or made, isn't whole and valid, or is in use by a running game, even through a symbolic link. It leaves the file as it was. It makes the folders for the usual save, but not for `--save`.
- The usual save never depends on the folder that the game starts in. So if it would go under a `HOME` that isn't set or doesn't begin with `/`, the game refuses to start, with exit code 1.
- If a write fails, play goes on, and the title bar says "Not saved" until one succeeds. It says so too while a slow disk keeps a change waiting for most of a second. The game tries again at each change, on `q`, on Ctrl-Z and as it ends.
- The board goes away with a change unsaved only if a line on standard error says "Not saved", whether the game is ending or being suspended. If the write then succeeds, a later line says "Everything is saved now." A game that's saved in time writes nothing there.
- The game touches no files but its save, a lock beside it, and a temporary file while it writes. If there's no save yet, it makes an empty one at the start and removes it again, to see that it can.
