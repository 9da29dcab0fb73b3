// A timetable that the player is editing, with a cursor and undo.
import ./clock { Minute, hour, minute_of }
import ./timetable { Direction, Timetable }

// One of the numbers that the player chooses. `stop` counts along the run.
pub data Cell { service: Size = 0, direction: Direction = :out, stop: Size = 0 }

type Version { timetable: Timetable, cursor: Cell }

pub type Editor {
  pub readonly timetable: Timetable,
  pub readonly cursor: Cell = Cell {},
  // The timetable before the last edit or undo, to show what that changed.
  pub readonly previous: Timetable? = none,
  past: List<Version> = [],
  open_edit: OpenEdit? = none,
  // A digit that a second may follow.
  tens: Minute? = none,
}
  // While an edit is open, what's shown is compared with the timetable from before all of it.
  claim if @open_edit is some(open) { @previous == open.start }

// An edit that more changes to the number under the cursor can still join, which README.md calls a
// run of changes. It goes into `past` only when it's closed.
type OpenEdit { start: Timetable, changed_at: MonotonicTime }

// A digit after a pause this long begins a new number, and a new edit.
const typing_pause = 1500ms

// The timetables that undo would go back through, from the last to the first.
spec fn Editor.undoable(self) -> [Timetable] {
  ended = @past.map(version => version.timetable)
  if @open_edit is some(open) and open.start != @timetable { ended + [open.start] } else { ended }
}

// Says that `after` has the open edit that `before` had, or a new one if there was none, and
// that all the edits before that one are still there to undo.
spec fn carries_on(before: Editor, after: Editor) -> Bool {
  after.open_edit is some(open)
    and open.start
      == (if before.open_edit is some(earlier) { earlier.start } else { before.timetable })
    and after.past == before.past
}

pub fn Editor.new(take timetable: Timetable) -> Editor { Editor { timetable } }

pub fn Editor.value(self) -> Minute {
  @timetable[@cursor.service].setting(@cursor.direction, @cursor.stop)
}

// The cursor stops at the edges of the table.
pub fn Editor.move(edit self, rows: Int = 0, stops: Int = 0) {
  claim @undoable() == (old self).undoable() and @timetable == old @timetable
  claim @open_edit == if @cursor == old @cursor { old @open_edit } else { none }

  row = (@cursor.service * 2 + Int(@cursor.direction) + rows).clamp(0, @timetable.size * 2 - 1)
  stop = (@cursor.stop + stops).clamp(0, @timetable[row / 2].route.drives.size - 1)
  cursor = Cell { service: row / 2, direction: Direction.all[row % 2], stop }
  if cursor == @cursor { @end_number() } else { @close_edit() }
  @cursor = cursor
}

// A departure goes around the clock, and a wait stops at 0 and at 59.
pub fn Editor.nudge(edit self, minutes: Int, now: MonotonicTime) {
  claim carries_on(old self, self) and @open_edit?.changed_at == now

  wanted = @value() + minutes
  allowed = if @cursor.stop == 0 { minute_of(wanted) } else { wanted.clamp(0, hour - 1) }
  @set_in_open_edit(allowed, now)
}

// A digit takes effect at once. A second replaces it with the two together, unless it comes after
// a pause or that would be 60 or more.
pub fn Editor.type_digit(edit self, digit: Minute, now: MonotonicTime) {
  claim @open_edit?.changed_at == now

  // One undo has to take back a number that's typed after a pause, and no more.
  claim if (old @open_edit) is some(earlier) and now - earlier.changed_at >= 1500ms {
    @open_edit is some(open)
      and open.start == old @timetable
      and @past.map(version => version.timetable) == (old self).undoable()
  } else {
    carries_on(old self, self)
  }

  if @open_edit is some(open) and now - open.changed_at >= typing_pause { @close_edit() }

  if @tens is some(tens) and Minute.of(tens * 10 + digit) is some(minutes) {
    @set_in_open_edit(minutes, now)
  } else {
    @set_in_open_edit(digit, now)
    @tens = digit
  }
}

// Opens an edit if none is open.
fn Editor.set_in_open_edit(edit self, minutes: Minute, now: MonotonicTime) {
  open = OpenEdit { start: @open_edit?.start else @timetable, changed_at: now }
  @previous = open.start
  @open_edit = open
  @tens = none
  @timetable[@cursor.service].set(@cursor.direction, @cursor.stop, minutes)
}

// The next digit begins a new number.
pub fn Editor.end_number(edit self) { @tens = none }

// The next change begins a new edit.
pub fn Editor.close_edit(edit self) {
  claim @open_edit is none and @undoable() == (old self).undoable() and @timetable == old @timetable

  @end_number()
  if @open_edit.take() is some(open) and open.start != @timetable {
    @past.push(Version { timetable: open.start, cursor: @cursor })
  }
}

// Sets the number under the cursor to what another timetable for the same routes has there.
pub fn Editor.copy_from(edit self, other: Timetable) {
  @set(other[@cursor.service].setting(@cursor.direction, @cursor.stop))
}

pub fn Editor.set(edit self, minutes: Minute) {
  var changed = @timetable
  changed[@cursor.service].set(@cursor.direction, @cursor.stop, minutes)
  @change_to(changed)
}

// This is an edit of its own, which no later change can join.
pub fn Editor.change_to(edit self, take timetable: Timetable) {
  claim @open_edit is none and @timetable == old timetable and @previous == old @timetable
  claim @undoable()
    == if @timetable == old @timetable {
      (old self).undoable()
    } else {
      (old self).undoable() + [old @timetable]
    }

  @close_edit()
  @previous = @timetable
  if timetable == @timetable { return }
  @past.push(Version { timetable: replace(edit @timetable, timetable), cursor: @cursor })
}

// Also moves the cursor to the number that's put back.
pub fn Editor.undo(edit self) {
  // It goes back by just one edit, and loses none of the earlier ones.
  claim @open_edit is none
  claim if (old self).undoable().is_empty() {
    @timetable == old @timetable and @undoable().is_empty()
  } else {
    @undoable() + [@timetable] == (old self).undoable()
  }

  @close_edit()
  version = @past.pop() else return
  @previous = replace(edit @timetable, version.timetable)
  @cursor = version.cursor
}
