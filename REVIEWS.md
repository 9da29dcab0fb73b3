# Reviews

## 2027-01-09, at e1fcf5b
No bug found.

### What was tried
All of it was in the built program, on a terminal.
- About 12,000 random keys, with pauses, on all eight levels and over 24 sittings. After each, the title bar, the timetable, the residents, the followed trip and whom the news names agreed with a model written for this review. That covered runs, undo, `r`, `s`, `b`, the list's bests, and coming back after `q` or Ctrl-C.
- Every trip of 240 slow timetables with many waits of 59, at 80 by 24. The longest took 207 minutes, and nothing was cut off.
- Pastes, the mouse, the keypad, bytes that aren't text, keys inside dialogs, sizes from 1 by 1 to 200 by 70, Ctrl-Z, and six signals.
- Saves that were cut short, doubled, out of range, oddly named, not files, reached through links, in use, or unwritable during play.
- 10,000 edits to level 8 in one sitting. A key slowed from about 1 ms to 5 ms.

Outside the program, the model agreed that each stored timetable wins. A separate search matched all eight records, and beat none.

### For the owner to decide
Each of these was seen, and could cost a player something. None is counted as a bug, since NOTES.md allows it or it takes a change to the files behind the game's back.
1. **A save that's replaced during play is overwritten without a word.** Start a new game, copy in a backup with six bests, and press `+`. The save now has none. Likewise, if the save is deleted after a win, `q` quits without asking or writing it again. If its folder is deleted, a second game can start, and the first one's next change wipes out the second one's star. Should the game notice, and say so?
2. **`r` and then `q` loses an unfinished timetable.** Neither key asks, and undo isn't saved. On level 1, Enter, Down, Down, `10`, `r`, `q` leaves Blue at :00 in the next sitting, whatever `u` or `b` is pressed. Should undo be saved?
3. **What another version saved can be dropped without a word.** A best that no longer wins, or a ninth level, is gone from the file after the first change. Should the game say so, or keep it?
4. **Typing 60 or more gives just its last digit.** `75` gives :05, and nothing says that it was too large. Rule 9 says that the number you type is the number you get. Should the game say why it isn't?
5. **The question at the top of NOTES.md is still open.** On level 1, Enter, Down, Down, `]`, a pause of two seconds, `45`, `u` gives :05, as rule 9 asks. By the ticket on runs it would give :00.
