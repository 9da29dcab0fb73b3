// A timetable that the player is editing, with a cursor and undo.
import ./clock { Minute, hour, minute_of }
import ./timetable { Direction, Timetable }

// One of the numbers that the player chooses. `stop` counts along the run.
pub data Cell { service: Size = 0, direction: Direction = :out, stop: Size = 0 }

type Version { timetable: Timetable, cursor: Cell }

pub type Editor {
  pub readonly timetable: Timetable,
  pub readonly cursor: Cell = Cell {},
  // The timetable before the last edit or undo, to show what that changed.
  pub readonly previous: Timetable? = none,
  past: List<Version> = [],
  typing: Typing? = none,
}

// A digit that a second may follow, when it was typed, and how many versions there were to undo
// before that.
type Typing { tens: Minute, typed_at: Duration, past_size: Size }

// A pause this long ends a number.
const typing_pause = 1500ms

pub fn Editor.new(take timetable: Timetable) -> Editor { Editor { timetable } }

pub fn Editor.value(self) -> Minute {
  @timetable[@cursor.service].setting(@cursor.direction, @cursor.stop)
}

// The cursor stops at the edges of the table.
pub fn Editor.move(edit self, rows: Int = 0, stops: Int = 0) {
  row = (@cursor.service * 2 + Int(@cursor.direction) + rows).clamp(0, @timetable.size * 2 - 1)
  stop = (@cursor.stop + stops).clamp(0, @timetable[row / 2].route.drives.size - 1)
  @cursor = Cell { service: row / 2, direction: Direction.all[row % 2], stop }
  @typing = none
}

// A departure goes around the clock, and a wait stops at 0 and at 59.
pub fn Editor.nudge(edit self, minutes: Int) {
  wanted = @value() + minutes
  @set(if @cursor.stop == 0 { minute_of(wanted) } else { wanted.clamp(0, hour - 1) })
}

// A digit takes effect at once. A second replaces it with the two together, as one edit, unless
// it comes after a pause or that would be 60 or more. `now` is how long the game has been running.
pub fn Editor.type_digit(edit self, digit: Minute, now: Duration) {
  if @typing is some(first)
      and now - first.typed_at < typing_pause
      and Minute.of(first.tens * 10 + digit) is some(minutes) {
    if @past.size > first.past_size { @undo() }
    @set(minutes)
  } else {
    past_size = @past.size
    @set(digit)
    @typing = Typing { tens: digit, typed_at: now, past_size }
  }
}

// The next digit begins a new number.
pub fn Editor.end_number(edit self) { @typing = none }

// Sets the number under the cursor to what another timetable for the same routes has there.
pub fn Editor.copy_from(edit self, other: Timetable) {
  @set(other[@cursor.service].setting(@cursor.direction, @cursor.stop))
}

pub fn Editor.set(edit self, minutes: Minute) {
  var changed = @timetable
  changed[@cursor.service].set(@cursor.direction, @cursor.stop, minutes)
  @change_to(changed)
}

pub fn Editor.change_to(edit self, take timetable: Timetable) {
  @typing = none
  @previous = @timetable
  if timetable == @timetable { return }
  @past.push(Version { timetable: replace(edit @timetable, timetable), cursor: @cursor })
}

// Also moves the cursor to the number that's put back.
pub fn Editor.undo(edit self) {
  @typing = none
  version = @past.pop() else return
  @previous = replace(edit @timetable, version.timetable)
  @cursor = version.cursor
}
