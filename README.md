# Everyone Makes the Connection

This is a bus puzzle for the terminal, in eight levels. A small town's buses repeat every hour, and its residents keep missing their connections. You choose when each bus leaves and how long it waits at its stops. You win a level when everyone gets to work and home again on time, with no more buses than you're given. If you also match the level's record for minutes of travel, you earn a star.

## Your first level
The game needs a terminal of at least 80 by 24. This command starts a fresh game, and leaves any save alone:

    stet build && tmp/main --no-save

Press Enter to close the briefing. Press Down twice and type `10`, so that the Blue bus leaves Market when Ada has had time to change. Then press Up and type `41`, so that the Red bus meets her on the way home. You now have this board:

     1. The 8 O'Clock                      ★ Everyone makes it, in a record 38 min!

    Minutes between stops, and (to change buses) ───────────────────────────────────
    Mill ━━━━━8━━━━━ Market(2)
                       ┃9
                     Quay

    Timetable ─────────────────────────────────────────────────────────── Round trip
    Red   Mill   :00 ▸ Market :08                                             52 min
          Market :41 ▸ Mill   :49                                              1 bus
    Blue  Market :10 ▸ Quay   :19                                             32 min
          Quay   :30 ▸ Market :39                                              1 bus

    Residents ──────── To work ────────────────────── Home again ───────────────────
    Ada  Mill-Quay    ›08:00-08:25  6 early           17:30-17:55  6 early       -49

    Ada the baker: at Mill from 08:00, due at Quay by 08:25 ────────────────────────
    Red   Mill   08:00 ▸ Market 08:08
    Blue  Market 08:10 ▸ Quay   08:19  2 to change



    Ada gets home 49 min sooner.
    Enter next level  + - 0-9 change  Tab follow  m map  Esc levels  ? help  q quit

Below the map is the timetable, with a row for each direction of each route. The table of residents then gives each trip's times, which are when they set off and when they're due, and says how early or late they are. A number after ☂ is their minutes in the rain, and a last number such as `-49` is what your latest edit did to their arrival. The trip that's marked › is shown leg by leg, and the news at the bottom says who gained or lost by the edit.

Press `q` and then `y` to leave. To play a game that's saved, run `tmp/main` by itself.

## How to play
| Key | What it does |
|-|-|
| Arrows, or `h` `j` `k` `l` | choose a departure minute or a wait |
| `+` `-`, `]` `[`, digits | change it by 1 or by 5, or type it |
| Tab, Shift-Tab | follow another resident's trip, leg by leg |
| `u`, `r` | undo, or start the level again |
| `b` | bring back your best timetable for this level |
| `s` | copy this number from a winning timetable |
| Enter | go on to the next level, after a win |
| `m`, `?`, Esc, `q` | see the map, get help, choose a level, or quit |

A run of changes to one number is one edit: the news tells what all of it did, and one `u` takes it back. It ends when you move to another number, press `u`, `r`, `b` or `s`, or open a level.

Two digits make one number only if the second comes less than 1.5 seconds after the first. A digit that comes 1.5 seconds or more after your last change begins a new number and a new run, with its own undo. Time spent suspended by Ctrl-Z counts as a pause. A second digit that would make 60 or more begins a new number, so `75` gives :05.

A level's best is the winning timetable with the fewest minutes that you've had. The list of levels shows its minutes, with ✓ for a win or ★ for a star.

## Saving
The game saves each level's timetable and best as you play, and which level is open. The save is `~/.local/state/connection/save.json`, or `$XDG_STATE_HOME/connection/save.json` if that begins with `/`. Any other value, such as `rel` or an unexpanded `~/state`, is ignored as if it weren't set. A save that an earlier version made under such a value still opens, but only with `--save`.

With `--save FILE`, the game uses that file instead, so that two people can each have a game. With `--no-save`, it reads and writes nothing.

To start over, delete the save. Quit before you replace or delete it, since a running game doesn't watch its save, and writes over it at the next change. The empty `save.json.lock` beside it keeps a second game out while one is running, and never needs removing. The game won't start on a save that's damaged or in use, or that it can't read or make.

A slow disk doesn't hold up the keys. The title bar says "Not saved" if a write fails, or before a change has waited for a second, and goes on saying so until it's written. `q`, Ctrl-Z and signals such as SIGTERM wait up to five seconds for the disk, and then ask, suspend or end the game. Ctrl-C, or `y` when asked, waits for as long as it takes. If the board goes away with a change unsaved, a line on standard error says "Not saved", and another says "Everything is saved now." if the write succeeds after all.

## What's proved, and what's only tested
The rules of the puzzle are proved for every level and timetable:
- Each trip can really be made on the timetable's buses and the level's footpaths, with the whole time for each change and walk. No other way arrives sooner, or as soon with fewer legs, and if there's any way, one is found.
- A resident who's ready for a bus is in the rain only until it comes, and each minute of a trip is counted just once.
- Holding a bus delays the rest of its run by just that much, and nothing before it. A route is charged the fewest buses that can run it.
- A timetable wins exactly when everyone has a way to be on time and there are enough buses. A win earns a star exactly when it takes no more minutes than the record.
- A level's best always wins it, and until you quit, nothing takes it away or makes it slower.
- Undo takes back exactly the latest edit. Comparing two timetables, the news picks a trip that gained the most and one that lost the most.
- Turning a timetable into numbers for the save, and back, gives the same timetable.

The proofs don't rule out a crash. The game checks at run time that each resident's home is joined to their work, as it does the indexes and arithmetic that the compiler couldn't prove safe.

Everything else is only tested:
- **The keys** are tried with examples, and with random keys and pauses. That includes the number that each gives, which ones end a run, and that `r`, `b` and `s` are each one edit. The random tests of where a run ends and of bests use just the first three levels, and the numbers that `r` and `s` give have just examples.
- **The screen** is tested by comparing the board's words with a model, which takes each leg's places and times from the game. The map has just examples. Nothing is cut off in the boards that are tried, from 80 by 24 to 120 by 50, or in the dialogs at 80 by 24. But the widest row fills all 80 columns, so a new level could overflow it.
- **Saving and its warnings** are tried on a simulated disk that's slow, hung, full or failing, while the game is killed, interrupted or has its power cut. The built program is also played with its disk slowed by strace, which is skipped on a machine without it.
- **Every level can be won,** by a stored timetable. Its total is the record, which is the best that a search found, and isn't proved to be the least. Since no timetable is known to beat one, the title for a new record is tried on a level with a slower one.
