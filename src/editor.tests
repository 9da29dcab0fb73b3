import ./timetable { Service, Timing }
import ./town { Route }

const two_routes: Timetable = [
  Service {
    route: Route { line: :red, stops: [:farm, :market, :quay], drives: [9, 8] },
    out: Timing { departs: 58, waits: [0] },
    back: Timing { departs: 4, waits: [0] },
  },
  Service {
    route: Route { line: :blue, stops: [:market, :clinic], drives: [12] },
    out: Timing { departs: 0, waits: [] },
    back: Timing { departs: 30, waits: [] },
  },
]

fn after_digits(digits: [Minute]) -> Editor {
  var editor = Editor(two_routes)
  for digit in digits { editor.type_digit(digit) }
  editor
}

test "a departure goes around the clock, and a wait doesn't" {
  var editor = Editor(two_routes)
  editor.nudge(5)
  expect editor.value() == 3
  editor.nudge(-4)
  expect editor.value() == 59
  editor.move(stops: 1)
  editor.nudge(-1)
  expect editor.value() == 0
}

test "two digits make one number, if it's under 60" {
  expect after_digits([4]).value() == 4
  expect after_digits([4, 5]).value() == 45
  expect after_digits([0, 7]).value() == 7
  expect after_digits([6, 1]).value() == 1
  expect after_digits([4, 5, 1, 2]).value() == 12
}

test "two digits are undone together, even if the first changed nothing" {
  var editor = after_digits([4, 5])
  editor.move(rows: 1)
  editor.type_digit(4)
  editor.type_digit(2)
  editor.undo()
  expect editor.timetable == after_digits([4, 5]).timetable
  editor.undo()
  expect editor.timetable == two_routes and editor.cursor == Cell {}
}

test "two digits are compared with the timetable from before the first" {
  expect after_digits([4, 5]).previous == two_routes
  expect after_digits([5, 8]).previous == two_routes
}

test "the cursor keeps to the numbers on a shorter route" {
  var editor = Editor(two_routes)
  editor.move(stops: 9)
  expect editor.cursor == Cell { stop: 1 }
  editor.move(rows: 9)
  expect editor.cursor == Cell { service: 1, direction: :back }
}

type Step = move(i8, i8) | nudge(i8) | digit(Digit) | undo
type Digit = Int where 0 <= it <= 9

test "undo always leads back to the first timetable" (steps: List<Step>) {
  var editor = Editor(two_routes)
  for step in steps {
    match step {
      :move(rows, stops) => editor.move(rows, stops)
      :nudge(minutes) => editor.nudge(minutes)
      :digit(digit) => editor.type_digit(digit)
      :undo => editor.undo()
    }
  }

  for _ in steps { editor.undo() }
  expect editor.timetable == two_routes
}
