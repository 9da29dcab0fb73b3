// A timetable that the player is editing, with a cursor and undo.
import ./clock { Minute, hour, minute_of }
import ./timetable { Direction, Timetable }

// One of the numbers that the player chooses. `stop` counts along the run.
pub data Cell { service: Size = 0, direction: Direction = :out, stop: Size = 0 }

type Version { timetable: Timetable, cursor: Cell }

pub type Editor {
  pub readonly timetable: Timetable,
  pub readonly cursor: Cell = Cell {},
  // The timetable before the last edit or undo, to show what that changed. A run is one edit.
  pub readonly previous: Timetable? = none,
  past: List<Version> = [],
  run: EditRun? = none,
  // A digit that a second may follow.
  tens: Minute? = none,
}
  // During a run, what's shown is compared with the timetable from before all of it.
  claim if @run is some(run) { @previous == run.start }

// A run of changes to the number under the cursor, which goes into `past` only when it ends.
type EditRun { start: Timetable, changed_at: MonotonicTime }

// A digit after a pause this long begins a new number, and a new run.
const typing_pause = 1500ms

// The timetables that undo would go back through, from the last to the first.
spec fn Editor.undoable(self) -> [Timetable] {
  ended = @past.map(version => version.timetable)
  if @run is some(run) and run.start != @timetable { ended + [run.start] } else { ended }
}

// Says that `after` is in the run that `before` was in, or in a new one if there was none, and
// that all the edits before that run are still there to undo.
spec fn carries_on(before: Editor, after: Editor) -> Bool {
  after.run is some(run)
    and run.start == (if before.run is some(earlier) { earlier.start } else { before.timetable })
    and after.past == before.past
}

pub fn Editor.new(take timetable: Timetable) -> Editor { Editor { timetable } }

pub fn Editor.value(self) -> Minute {
  @timetable[@cursor.service].setting(@cursor.direction, @cursor.stop)
}

// The cursor stops at the edges of the table.
pub fn Editor.move(edit self, rows: Int = 0, stops: Int = 0) {
  claim @undoable() == (old self).undoable() and @timetable == old @timetable
  claim @run == if @cursor == old @cursor { old @run } else { none }

  row = (@cursor.service * 2 + Int(@cursor.direction) + rows).clamp(0, @timetable.size * 2 - 1)
  stop = (@cursor.stop + stops).clamp(0, @timetable[row / 2].route.drives.size - 1)
  cursor = Cell { service: row / 2, direction: Direction.all[row % 2], stop }
  if cursor == @cursor { @end_number() } else { @end_run() }
  @cursor = cursor
}

// A departure goes around the clock, and a wait stops at 0 and at 59.
pub fn Editor.nudge(edit self, minutes: Int, now: MonotonicTime) {
  claim carries_on(old self, self) and @run?.changed_at == now

  wanted = @value() + minutes
  @set_in_run(if @cursor.stop == 0 { minute_of(wanted) } else { wanted.clamp(0, hour - 1) }, now)
}

// A digit takes effect at once. A second replaces it with the two together, unless it comes after
// a pause or that would be 60 or more.
pub fn Editor.type_digit(edit self, digit: Minute, now: MonotonicTime) {
  claim @run?.changed_at == now

  // One undo has to take back a number that's typed after a pause, and no more.
  claim if (old @run) is some(earlier) and now - earlier.changed_at >= 1500ms {
    @run is some(run)
      and run.start == old @timetable
      and @past.map(version => version.timetable) == (old self).undoable()
  } else {
    carries_on(old self, self)
  }

  if @run is some(run) and now - run.changed_at >= typing_pause { @end_run() }

  if @tens is some(tens) and Minute.of(tens * 10 + digit) is some(minutes) {
    @set_in_run(minutes, now)
  } else {
    @set_in_run(digit, now)
    @tens = digit
  }
}

// Begins a run if there's none.
fn Editor.set_in_run(edit self, minutes: Minute, now: MonotonicTime) {
  run = EditRun { start: @run?.start else @timetable, changed_at: now }
  @previous = run.start
  @run = run
  @tens = none
  @timetable[@cursor.service].set(@cursor.direction, @cursor.stop, minutes)
}

// The next digit begins a new number.
pub fn Editor.end_number(edit self) { @tens = none }

// The next change begins a new edit.
pub fn Editor.end_run(edit self) {
  claim @run is none and @undoable() == (old self).undoable() and @timetable == old @timetable

  @end_number()
  if @run.take() is some(run) and run.start != @timetable {
    @past.push(Version { timetable: run.start, cursor: @cursor })
  }
}

// Sets the number under the cursor to what another timetable for the same routes has there.
pub fn Editor.copy_from(edit self, other: Timetable) {
  @set(other[@cursor.service].setting(@cursor.direction, @cursor.stop))
}

pub fn Editor.set(edit self, minutes: Minute) {
  var changed = @timetable
  changed[@cursor.service].set(@cursor.direction, @cursor.stop, minutes)
  @change_to(changed)
}

// This is an edit of its own, and never part of a run.
pub fn Editor.change_to(edit self, take timetable: Timetable) {
  claim @run is none and @timetable == old timetable and @previous == old @timetable
  claim @undoable()
    == if @timetable == old @timetable {
      (old self).undoable()
    } else {
      (old self).undoable() + [old @timetable]
    }

  @end_run()
  @previous = @timetable
  if timetable == @timetable { return }
  @past.push(Version { timetable: replace(edit @timetable, timetable), cursor: @cursor })
}

// Also moves the cursor to the number that's put back.
pub fn Editor.undo(edit self) {
  // It goes back by just one edit, and loses none of the earlier ones.
  claim @run is none
  claim if (old self).undoable().is_empty() {
    @timetable == old @timetable and @undoable().is_empty()
  } else {
    @undoable() + [@timetable] == (old self).undoable()
  }

  @end_run()
  version = @past.pop() else return
  @previous = replace(edit @timetable, version.timetable)
  @cursor = version.cursor
}
