# Reviews

## 2027-01-09, at e1fcf5b
No bug found.

### What was tried
All of it was in the built program, on a terminal.
- About 12,000 random keys, with pauses, on all eight levels and over 24 sittings. After each, the title bar, the timetable, the residents, the followed trip and whom the news names agreed with a model written for this review. That covered runs, undo, `r`, `s`, `b`, the list's bests, and coming back after `q` or Ctrl-C.
- Every trip of 240 slow timetables with many waits of 59, at 80 by 24. The longest took 207 minutes, and nothing was cut off.
- Pastes, the mouse, the keypad, bytes that aren't text, keys inside dialogs, sizes from 1 by 1 to 200 by 70, Ctrl-Z, and six signals.
- Saves that were cut short, doubled, out of range, oddly named, not files, reached through links, in use, or unwritable during play.
- 10,000 edits to level 8 in one sitting. A key slowed from about 1 ms to 5 ms.

Outside the program, the model agreed that each stored timetable wins. A separate search matched all eight records, and beat none.

### For the owner to decide
Each of these was seen, and could cost a player something. None is counted as a bug, since NOTES.md allows it or it takes a change to the files behind the game's back.
1. **A save that's replaced during play is overwritten without a word.** Start a new game, copy in a backup with six bests, and press `+`. The save now has none. Likewise, if the save is deleted after a win, `q` quits without asking or writing it again. If its folder is deleted, a second game can start, and the first one's next change wipes out the second one's star. Should the game notice, and say so?
2. **`r` and then `q` loses an unfinished timetable.** Neither key asks, and undo isn't saved. On level 1, Enter, Down, Down, `10`, `r`, `q` leaves Blue at :00 in the next sitting, whatever `u` or `b` is pressed. Should undo be saved?
3. **What another version saved can be dropped without a word.** A best that no longer wins, or a ninth level, is gone from the file after the first change. Should the game say so, or keep it?
4. **Typing 60 or more gives just its last digit.** `75` gives :05, and nothing says that it was too large. Rule 9 says that the number you type is the number you get. Should the game say why it isn't?
5. **The question at the top of NOTES.md is still open.** On level 1, Enter, Down, Down, `]`, a pause of two seconds, `45`, `u` gives :05, as rule 9 asks. By the ticket on runs it would give :00.

## 2027-01-09, at 14ccc38
Three bugs found. The first two need a disk that stalls for seconds, which was imitated with `strace`, and not seen on a real one. The third needs only the keyboard.

### Bugs
Each begins with no save, at 80 by 24, after Enter has closed level 1's briefing.

1. **While the disk is slow to rename a file, the game freezes, and gives a different number from the one typed.**
   - Input: start it with `strace -f -o /dev/null -e inject=renameat:delay_enter=2s tmp/main --save s`. Press Down, Down, `1`, and 0.2 seconds later `0`.
   - Right answer: Blue leaves Market at :10, at once. Two digits within 1.5 seconds make one number, and NOTES.md says that saving doesn't hold up the keys.
   - What it did: it stayed at :01 for two seconds, and then gave :00. Likewise `41` gave :01, which was saved. With `fsync` delayed in place of `renameat`, `41` gives :41.
   - With `delay_enter=3s`, it also breaks rule 11. Press `+`, and send SIGKILL 2.5 seconds later. The screen showed :01 and never said "Not saved", but there's no save.
2. **On a slow disk, Ctrl-Z suspends the game with a change unsaved, and doesn't say so.**
   - Input: start it with `strace -D -f -o /dev/null -e inject=fsync:delay_enter=3s tmp/main --save s`. Press `+`, `+` and Ctrl-Z, 0.1 seconds apart. When the shell is back, run `kill -9 %1`, and start the game again.
   - Right answer: Red leaves Mill at :02, or else the game said "Not saved". Rule 11 asks for that, and NOTES.md says that each change is saved before the game is suspended.
   - What it did: it showed :02 for five seconds with no notice, and was suspended without a word. The next sitting had :01. `fg` in place of the kill does save it.
   - The notice is also missing for the five seconds after `q`, Ctrl-C or SIGTERM. With `delay_enter=2s`, `+`, `+` and SIGTERM lost the second change, and printed some 15 lines about cleanup and stacks, but no "Not saved".
3. **Time spent suspended doesn't count as a pause, so one `u` takes back two numbers.**
   - Input: press Down, Down, `5` and Ctrl-Z. Wait 30 seconds, run `fg`, and within a second type `10`. Press `u`.
   - Right answer: the news is "Ada gets to work 55 min sooner.", and `u` gives :05, as after the same pause in a dialog. That's rule 9, and README.md says that a digit 1.5 seconds or more after your last change has its own undo.
   - What it did: the news said 50 min, and `u` gave :00, so the :05 can't be got back by undo. It's the same with `--no-save`. It's right if the game is stopped by SIGSTOP, or if you wait two seconds after `fg`. This one falls away if the owner answers yes to the question at the top of NOTES.md.

### What else was tried
All of it was in the built program, under tmux, and showed no bug.
- All eight briefings and maps, read against the levels. A whole game by `s` and Enter, to eight stars. The cursor with `NO_COLOR`.
- 40 ways to start: `HOME` and `XDG_STATE_HOME` unset, empty, linked or not UTF-8, odd and long names for `--save`, clashing options, and pipes in place of the terminal.
- Failing syncs, renames and locks, and a limit on a file's size. Each said "Not saved", or refused to start.
- Resizing, `bg`, a second game and a closed terminal while suspended. Digits 1.3 and 1.6 seconds apart. A game left alone.
- Other JSON and a 2 GB file as the save, and a save with CRLF or a byte-order mark.

### For the owner to decide
The five questions above are still open. These were seen too:
1. **The question on quitting can outlive its reason.** If a slow write finishes while it's open, the title bar drops "Not saved", but the box still says "Your latest changes aren't saved." Should it close, or quit?
2. **A relative `XDG_STATE_HOME` is taken as it is.** With `XDG_STATE_HOME=rel`, or a `~` that the shell didn't expand, the save goes under the folder that the game starts in, so the stars would seem lost from any other. The XDG convention is to ignore such a value. Should the game?
