# Everyone Makes the Connection

A bus puzzle for the terminal, in eight levels. A small town's buses repeat every hour. Choose when each one leaves and how long it waits at its stops, so that everyone gets to work and home again on time, with no more buses than you're given. Match the level's record for minutes of travel to earn a star.

    stet build && tmp/main

It needs a terminal of at least 80 by 24. To win the first level, press Enter, Down twice, `10`, Up and `41`.

| Key | What it does |
|-|-|
| Arrows, or `h` `j` `k` `l` | choose a departure minute or a wait |
| `+` `-`, `]` `[`, digits | change it by 1 or by 5, or type it |
| Tab, Shift-Tab | follow another resident's trip, leg by leg |
| `u`, `r` | undo, or start the level again |
| `s` | copy this number from a winning timetable |
| Enter | go on to the next level, after a win |
| `m`, `?`, Esc, `q` | map, help, levels, quit |

A trip reads like `08:00-08:25  53 late  ☂59  +59`: when they set off and when they're due, how they did, their minutes in the rain, and what your last edit did to their arrival.

## What's proved
These hold for every timetable, for calls that return.
- Given the town's rides and walks, the planned journey can really be made, with the whole time for each change and walk, at any minute of the hour. No other journey arrives sooner, and one is found if there is any.
- Each run of a bus offers a ride from every stop to every later one at the timetable's times, and no others. Reversing a route for its run back, and gathering the runs and footpaths into one network, are only tested.
- Holding a bus delays the rest of its run by just that much, and nothing before it.
- A route is charged enough buses to run it, and no fewer would do.
- A level counts as won exactly when every planned trip is on time and the routes' buses add up to no more than you're given.

## What's only tested
- Every level is won by a stored timetable, which the tests also type in from the keyboard. Its total is the best that a search found, and isn't proved to be the least.
- Arrival times match a separate minute-by-minute model of the town, and shifting the whole timetable past the top of the hour changes no journey's length.
- Stars, editing and undo, and all that the screen shows, including the rain and the news.

That a resident's home is joined to their work is checked at run time, as are indexes and arithmetic that the compiler couldn't prove safe.
