# Everyone Makes the Connection

A bus puzzle for the terminal, in eight levels. A small town's buses repeat every hour. Choose when each one leaves and how long it waits at its stops, so that everyone gets to work and home again on time, with no more buses than you're given. Match the level's record for minutes of travel to earn a star.

    stet build && tmp/main

It needs a terminal of at least 80 by 24. To win the first level, press Enter, Down twice, `10`, Up and `41`.

| Key | What it does |
|-|-|
| Arrows, or `h` `j` `k` `l` | choose a departure minute or a wait |
| `+` `-`, `]` `[`, digits | change it by 1 or by 5, or type it |
| Tab, Shift-Tab | follow another resident's trip, leg by leg |
| `u`, `r` | undo, or start the level again |
| `b` | bring back your best timetable for this level |
| `s` | copy this number from a winning timetable |
| Enter | go on to the next level, after a win |
| `m`, `?`, Esc, `q` | map, help, levels, quit |

Two digits make one number only if the second comes less than 1.5 seconds after the first. A later digit begins a new number, with its own undo.

A trip reads like `08:00-08:25  53 late  ☂59  +59`: when they set off and when they're due, how they did, their minutes in the rain, and what your last edit did to their arrival.

## What's proved
These hold for every level and timetable, for calls that return.
- Each resident's trip to work and home can really be made on the timetable's buses and the level's footpaths, with the whole time for each change and walk, at any minute of the hour. No other way arrives sooner, and none arrives as soon with fewer legs. The planner finds a journey if there is any.
- Every ride in a trip has its own route's line and times, out or back, including when its bus comes to the stop.
- A resident who's ready for a bus is in the rain until it comes, and aboard from then on. A ride counts as held just those minutes aboard before it leaves, and the waits at the stops that it passes.
- A trip's minutes in the rain are all those that aren't spent aboard, on a footpath or changing from one bus to another. Each minute is counted just once: as rain, as held aboard, or as changing, driving or walking.
- Given the timetables before and after an edit, the news picks a trip that gained the most and one that lost the most, among all the residents. It picks none only if no arrival changed.
- Holding a bus delays the rest of its run by just that much, and nothing before it.
- A route is charged enough buses to run it, and no fewer would do.
- The timetable being edited earns an award exactly when everyone has a way to be on time in both directions, and the routes' buses add up to no more than you're given. It's a star exactly when the trips also take no more minutes in all than on the level's stored timetable.

The proofs stop at these answers. Putting them into words and onto the screen is only tested.

## What's only tested
- The screen. Every word of the title bar, the timetable, the table of residents, the followed trip and the news is compared with a model, after random edits and random keys. The model is given where and when each leg begins and ends, and works out the rest from the timetable. The title for beating a record is tried on a level with a slower stored timetable, since no timetable is known to beat a real one.
- That nothing is cut off. Every trip of every level is followed at 80 columns and each height from 24 to 45, as are the longest journeys that a search found. Random timetables are tried at random sizes up to 120 by 50, and the dialogs at 80 by 24. The widest row fills all 80 columns, so a new level could overflow it, with a change onto a ride that's held at two stops.
- What each key in the table above does, and that it changes nothing else.
- Editing and undo, and which timetable an edit is compared with, against a model. `r`, `s`, the map and each level's best award have just examples.
- That a number typed after a pause or any other key is an edit of its own, and that the game waits unchanged while the terminal is too small, with random keys and pauses.
- Every level is won by a stored timetable, which the tests also type in from the keyboard. Its total is the best that a search found, and isn't proved to be the least.
- Arrival times match a separate minute-by-minute model of the town, and shifting the whole timetable past the top of the hour changes no journey's length. On each leg, a resident takes the first bus that they can.

That a resident's home is joined to their work is checked at run time, as are indexes and arithmetic that the compiler couldn't prove safe.
