# Everyone Makes the Connection

A bus puzzle for the terminal, in eight levels. A small town's buses repeat every hour. Choose when each one leaves and how long it waits at its stops, so that everyone gets to work and home again on time, with no more buses than you're given. Match the level's record for minutes of travel to earn a star.

    stet build && tmp/main

It needs a terminal of at least 80 by 24. To win the first level, press Enter, Down twice, `10`, Up and `41`.

| Key | What it does |
|-|-|
| Arrows, or `h` `j` `k` `l` | choose a departure minute or a wait |
| `+` `-`, `]` `[`, digits | change it by 1 or by 5, or type it |
| Tab, Shift-Tab | follow another resident's trip, leg by leg |
| `u`, `r` | undo, or start the level again |
| `b` | bring back your best timetable for this level |
| `s` | copy this number from a winning timetable |
| Enter | go on to the next level, after a win |
| `m`, `?`, Esc, `q` | map, help, levels, quit |

A run of changes to one number is one edit: the news tells what all of it did, and one `u` takes it back. It ends when you move to another number, press `u`, `r`, `b` or `s`, or open a level.

Two digits make one number only if the second comes less than 1.5 seconds after the first. A digit that comes 1.5 seconds or more after your last change begins a new number and a new run, with its own undo. Time spent suspended by Ctrl-Z counts as a pause. A second digit that would make 60 or more begins a new number, so `75` gives :05.

A trip reads like `08:00-08:25  53 late  ☂59  +59`: when they set off and when they're due, how they did, their minutes in the rain, and what your last edit did to their arrival.

The list of levels shows the mark and minutes of each level's best, which is the winning timetable with the fewest minutes that you've had.

## Saving
The game saves itself as you play: each level's timetable and best, and which level is open. The save is `~/.local/state/connection/save.json`, or `$XDG_STATE_HOME/connection/save.json` if that begins with `/`. Any other value, such as `rel` or an unexpanded `~/state`, is ignored as if it weren't set. A save that an earlier version made under such a value still opens, but only with `--save`.

To start over, delete the save. Quit before you replace or delete it, since a running game doesn't watch its save, and writes over it at the next change. The empty `save.json.lock` beside it keeps a second game out while one is running, and never needs removing.

| Option | What it does |
|-|-|
| `--save FILE` | use this file instead, so that two people can each have a game |
| `--no-save` | read and write nothing |

The game won't start on a save that's damaged or in use, or that it can't read or make. If it can't write during play, the title bar says "Not saved", and `q` tries again before it asks.

A slow disk doesn't hold up the keys. The title bar says "Not saved" before a change has waited for a second, and until it's written. `q`, Ctrl-Z and signals such as SIGTERM wait up to five seconds for the disk, and then ask, suspend or end the game. Ctrl-C, or `y` when asked, waits for as long as it takes. If the board goes away with a change unsaved, a line on standard error says "Not saved", and another says so if the write succeeds after all.

## What's proved
These hold for every level and timetable, though they don't rule out a crash.
- Each resident's trip to work and home can really be made on the timetable's buses and the level's footpaths, with the whole time for each change and walk, at any minute of the hour. No other way arrives sooner, and none arrives as soon with fewer legs. If there's any way, one is found.
- Every ride in a trip has its own route's line and times, out or back, including when its bus comes to the stop.
- A resident who's ready for a bus is in the rain until it comes, and aboard from then on. They're held while they sit on it before it leaves, and while it waits at stops on the way.
- Each minute of a trip is counted just once: as rain, as held aboard, or as changing, driving or walking.
- Comparing two timetables, the news picks a trip that gained the most and one that lost the most, among all the residents. It picks none only if no arrival changed.
- Taps and digits in a row make one run, except that a digit after a pause begins a new one. During a run, the timetable that's kept for comparing is the one from before it.
- Undo takes back exactly the latest run or other edit, and leaves the earlier ones to undo. A run that's back where it began leaves nothing to undo.
- Holding a bus delays the rest of its route, in that direction, by just that much, and nothing before it.
- A route is charged enough buses to run it, and no fewer would do.
- A timetable wins exactly when everyone has a way to be on time in both directions, and its routes need no more buses than you're given. A win earns a star exactly when its trips take no more minutes in all than the level's record.
- A level's best always wins it. Until you quit, nothing takes a best away or makes it slower. An edit replaces it exactly when the new timetable wins, and is the first win or takes fewer minutes.
- Turning a timetable into numbers for the save, and back, gives the same timetable.

Three jobs around these rules are only tested:
- **The keys:** what number each one gives, which ones end a run, and that `r`, `b` and `s` are each one edit.
- **The screen:** putting these answers into words, and showing the right ones.
- **Saving:** that your timetables and bests are written, and are still there the next time you play, and that you're warned if they aren't.

## What's only tested
- The screen. Every word of the title bar, the timetable, the table of residents, the followed trip and the news is compared with a model, after random edits and random keys. The model is given where and when each leg begins and ends, and works out the rest from the timetable. The title for beating a record is tried on a level with a slower stored timetable, since no timetable is known to beat a real one.
- That nothing is cut off. Every trip of every level is followed at 80 columns and each height from 24 to 45, as are the longest journeys that a search found. Random timetables are tried at random sizes up to 120 by 50, and the dialogs at 80 by 24. The widest row fills all 80 columns, so a new level could overflow it, with a change onto a ride that's held at two stops.
- What each key in the table above does, and that it changes nothing else.
- Editing and undo, and which timetable an edit is compared with, against a model. On the first three levels, so are where each run ends, its news and its undo, with random keys and pauses. The numbers that `r` and `s` give, and the map, have just examples.
- That `b` and the list of levels give the first of the quickest wins that the title bar showed, after random keys on the first three levels.
- Saving. Random games are saved and restored, and odd values of `HOME` and `XDG_STATE_HOME` are tried. The whole program is run on a simulated disk that's slow, hung, full or failing at random, and is then killed, interrupted or has its power cut. It has to come back with a state that it had, and to have said "Not saved" if that's over a second old. Damaged saves, two games at once, changed levels and a game that's left alone have examples. The built program is ended by `q`, Ctrl-C, SIGTERM, SIGKILL and a closed terminal.
- Slow disks. On those simulated disks, random keys have to show at once what they do with `--no-save`. A game that's left in up to three ways in a row has to warn of what it loses, and the question on quitting has to stay true. The built program is played, suspended and ended with its renames or syncs slowed by strace, which is skipped on a machine without it.
- That a number typed after any other key is the one that you get, that after a pause it's an edit of its own, and that the game waits unchanged while the terminal is too small, with random keys and pauses. Some of those pauses are spent suspended, as are a few in the built program.
- Every level is won by a stored timetable, which the tests also type in from the keyboard. Its total is the best that a search found, and isn't proved to be the least.
- Arrival times match a separate minute-by-minute model of the town, and shifting the whole timetable past the top of the hour changes no journey's length. On each leg, a resident takes the first bus that they can.

That a resident's home is joined to their work is checked at run time, as are indexes and arithmetic that the compiler couldn't prove safe.
