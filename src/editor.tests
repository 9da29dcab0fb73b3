import ./timetable { Service, Timing }
import ./town { Route }

const two_routes: Timetable = [
  Service {
    route: Route { line: :red, stops: [:farm, :market, :quay], drives: [9, 8] },
    out: Timing { departs: 58, waits: [0] },
    back: Timing { departs: 4, waits: [0] },
  },
  Service {
    route: Route { line: :blue, stops: [:market, :clinic], drives: [12] },
    out: Timing { departs: 0, waits: [] },
    back: Timing { departs: 30, waits: [] },
  },
]

const start = MonotonicTime.distant_past()

fn after_digits(digits: [Minute]) -> Editor {
  var editor = Editor(two_routes)
  for digit in digits { editor.type_digit(digit, now: start) }
  editor
}

test "a departure goes around the clock, and a wait doesn't" {
  var editor = Editor(two_routes)
  editor.nudge(5, now: start)
  expect editor.value() == 3
  editor.nudge(-4, now: start)
  expect editor.value() == 59
  editor.move(stops: 1)
  editor.nudge(-1, now: start)
  expect editor.value() == 0
}

test "two digits make one number, if it's under 60" {
  expect after_digits([4]).value() == 4
  expect after_digits([4, 5]).value() == 45
  expect after_digits([0, 7]).value() == 7
  expect after_digits([6, 1]).value() == 1
  expect after_digits([7, 5]).value() == 5
  expect after_digits([4, 5, 1, 2]).value() == 12
}

test "two digits are undone together, even if the first changed nothing" {
  var editor = after_digits([4, 5])
  editor.move(rows: 1)
  editor.type_digit(4, now: start)
  editor.type_digit(2, now: start)
  editor.undo()
  expect editor.timetable == after_digits([4, 5]).timetable
  editor.undo()
  expect editor.timetable == two_routes and editor.cursor == Cell {}
}

test "two digits are compared with the timetable from before the first" {
  expect after_digits([4, 5]).previous == two_routes
  expect after_digits([5, 8]).previous == two_routes
}

test "the cursor keeps to the numbers on a shorter route" {
  var editor = Editor(two_routes)
  editor.move(stops: 9)
  expect editor.cursor == Cell { stop: 1 }
  editor.move(rows: 9)
  expect editor.cursor == Cell { service: 1, direction: :back }
}

type Step = move(i8, i8) | nudge(i8, after: HalfSeconds) | digit(Digit, after: HalfSeconds) | undo
type Digit = Int where 0 <= it <= 9
type HalfSeconds = Int where 0 <= it <= 4

test "undo always leads back to the first timetable" (steps: List<Step>) {
  var editor = Editor(two_routes), now = start
  for step in steps {
    match step {
      :move(rows, stops) => editor.move(rows, stops)
      :nudge(minutes, after) => {
        now += 500ms * after
        editor.nudge(minutes, now)
      }
      :digit(digit, after) => {
        now += 500ms * after
        editor.type_digit(digit, now)
      }
      :undo => editor.undo()
    }
  }

  for _ in steps { editor.undo() }
  expect editor.timetable == two_routes
}

// The timetable's numbers, as the table has them.
type Numbers = List<List<Minute>>

fn numbers_in(timetable: Timetable) -> Numbers {
  timetable.flat_map(service => [
    [service.out.departs].list() + service.out.waits,
    [service.back.departs].list() + service.back.waits,
  ])
}

// A model of the editor. `past` has the numbers and the cursor from before each edit, and
// `before_open` has the numbers and the past from before an edit that's still open.
type Table {
  numbers: Numbers,
  row: Int = 0,
  column: Int = 0,
  previous: Numbers? = none,
  past: Past = [],
  before_open: (Numbers, Past)? = none,
}

type Past = List<(Numbers, Int, Int)>

// It's as if the open edit so far had never been, and this were its only change.
fn Table.write(edit self, minutes: Minute) {
  if @before_open is some((numbers, past)) { (@numbers, @past) = (numbers, past) }
  @before_open = (@numbers, @past)
  @previous = @numbers
  if @numbers[@row][@column] != minutes { @past.push((@numbers, @row, @column)) }
  @numbers[@row][@column] = minutes
}

test "an edit changes only the number under the cursor, and is compared with what it replaced" (
  steps: List<Step>,
) {
  var editor = Editor(two_routes), model = Table { numbers: numbers_in(two_routes) }, now = start

  // A digit that was just typed.
  var typed: Digit? = none
  for step in steps {
    first = typed.take()
    match step {
      :move(rows, stops) => {
        editor.move(rows, stops)
        from = (model.row, model.column)
        model.row = (model.row + rows).clamp(0, 3)
        model.column = (model.column + stops).clamp(0, model.numbers[model.row].size - 1)
        if (model.row, model.column) != from { model.before_open = none }
      }
      :nudge(minutes, after) => {
        now += 500ms * after
        editor.nudge(minutes, now)
        sum = model.numbers[model.row][model.column] + minutes
        model.write(if model.column == 0 { sum.floor_mod(60) } else { sum.clamp(0, 59) })
      }
      :digit(digit, after) => {
        now += 500ms * after
        editor.type_digit(digit, now)
        if after >= 3 { model.before_open = none }
        if first is some(tens) and tens < 6 and after < 3 {
          model.write(tens * 10 + digit)
        } else {
          typed = digit
          model.write(digit)
        }
      }
      :undo => {
        editor.undo()
        model.before_open = none
        if model.past.pop() is some((numbers, row, column)) {
          model = Table { ..model, numbers, row, column, previous: model.numbers }
        }
      }
    }

    expect numbers_in(editor.timetable) == model.numbers
    expect editor.previous.map(timetable => numbers_in(timetable)) == model.previous
    expect editor.timetable.map(service => service.route)
      == two_routes.map(service => service.route)
  }
}
