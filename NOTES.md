# Notes

## Open questions about the spec
None.

## Rules that must always hold
1. Residents take the earliest-arriving journey there is, and are never left stranded when there's one.
2. Nobody catches a bus that they couldn't have reached: every change and every walk takes its full time.
3. A connection across the top of the hour works like any other.
4. Holding a bus delays the rest of its run by just that much, and nothing before it.
5. A route is charged the fewest buses that can really run it.
6. A level is won only when everyone is on time with no more buses than you're given, and every level can be won.
7. What the screen says about the residents is true of the timetable that it shows.
8. Nothing is cut off on a terminal of 80 by 24 or larger.
9. A number that you type after a pause, wherever you spent it, is the number that you get, and one undo takes it back.
10. Nobody stands in the rain while their bus is held at their stop, and every minute of a trip is counted just once.
11. However the game ends, even while it's suspended or waiting for the disk, it next opens with a whole state that you really had. Unless it said "Not saved", only your last second can be missing.
12. A level's best never gets worse by anything that you do in the game, and its mark and minutes are always those of the timetable that `b` brings back.
13. One `u` after a run of changes gives exactly the timetable from before it, and every earlier edit can still be undone.
14. During a run, the news and each trip's last number are true of the whole run.
15. However slow the disk is, each key shows at once, and gives what it would on a fast one.

## Other rules
- **Routes.** A route runs out and back along the same stops. Each direction has its own departure minute, and a wait of 0 to 59 minutes at each stop between its ends.
- **Buses.** A bus keeps to one route, and needs 3 minutes to turn around at each end. A round trip includes any time spent standing at the far end for the run back, and needs a bus for each hour or part of an hour. You may edit your way over the number of buses, and journeys are still planned.
- **Catching a bus.** Each stop has its own time to change buses. It applies only from one bus to another: not when setting off, staying aboard, arriving or using a footpath, which has its own time. A bus can be caught in the minute that it leaves, and arriving in the minute that you're due is on time.
- **Rain and holds.** A resident who's ready, after the full time for any change, stands in the rain until their bus comes, even at a trip's first stop. They're then held aboard until it leaves, and during its later waits. At the first stop of its run, a bus is there only in the minute that it leaves.
- **The followed trip.** A leg shows the time that its bus leaves. After more than 30 minutes in the rain at one stop, "missed by" says how long before the resident was ready the previous bus left. If there are more legs than rows for them, they go two to a row, with just their times and rain.
- **The news** names only the trip that gained the most and the one that lost the most, and the first in the table if several tie. It puts a loss down to the rain if that grew, or else to a held bus if that did.
- **Bests.** Every level is open from the start. A trip's minutes run from when the resident is ready until they arrive, and a level's total adds up every trip. Any timetable that has been on the screen can be the best, even after just the first digit of a number, and even if it came from `s`. Of two that tie, the earlier stays.
- **Digits and runs.** Each digit, `+`, `=`, `-`, `]` or `[` takes effect at once, and is part of a run. Any key but a digit ends a number. Only what README.md lists ends a run, and that includes opening the same level again, and `b` on a level that was never won, where it does nothing else. Otherwise `r`, `b` and `s` are edits of their own. An edit that changes nothing, such as a run that's back where it began, leaves nothing to undo, and its news is that nobody arrives any sooner or later. The run can go on from there.
- **A terminal that's too small.** The game just asks for a larger one, says "Not saved" if that's so, and waits. No key does anything but quit.
- **What's saved.** Undo, the news, the cursor and the followed trip aren't saved. The game starts at the open level's briefing, or at level 1's if the save is missing or empty. Unless the disk is slow or failing, each change is saved within a second, and before the game ends or is suspended. A game that's left alone writes nothing.
- **Saves from another version.** Levels are saved by their number, and marks and minutes are worked out afresh. A best that no longer wins is dropped, and so is a timetable that hasn't as many routes as its level, each with as many stops. A saved timetable that now wins counts toward the best.
- **Refusing to start.** The game exits with 1, and leaves the file as it was. A save is in use even if the other game reached it through a symbolic link. The game also refuses if the usual save would go under a `HOME` that isn't set or doesn't begin with `/`.
- **Files.** The game touches only its save, a lock beside it, and a temporary file while it writes. It makes the folders for the usual save, but not for `--save`. If there's no save yet, it makes an empty one at the start and removes it again, to see that it can.
- **Leaving, and "Not saved".** After a failed write, play goes on, and the notice stays until one succeeds. The game tries again at each change, on `q`, on Ctrl-Z and as it ends. `q` asks only if that fails or takes more than 5 seconds, or with `--no-save` if you've edited anything, and Ctrl-C never asks. If the write then succeeds, the box says "Everything is saved now." and stays open. While `q` or Ctrl-Z waits, the board stays live, but keys are dropped, apart from Ctrl-C, a `y` after `q`, and the keys of a box that's already asking. A signal ends the wait after `y` or Ctrl-C, but not until 5 seconds after the game began to end, and the game ends by that signal. Another Ctrl-C in those 5 seconds does nothing. A game that's saved in time writes nothing on standard error.
