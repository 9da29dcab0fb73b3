import json
import random
import ./sample_timetables { scrambled }
import ./town { Route }

test "a level keeps its timetable and its best" {
  var game = Game()
  game.change((edit editor, _) => {
    editor.move(rows: 1)
    editor.set(41)
    editor.move(rows: 1)
    editor.set(10)
  })

  game.change((edit editor, _) => editor.set(9))
  game.open_level(1)
  game.open_level(0)
  expect game.editor().value() == 9 and game.award() == :nothing
  expect game.attempts[0].best == levels.all[0].solution and game.attempts[1].best is none
}

// Has a level's timetable be its solution with up to three numbers changed, so that some win.
fn Game.play_at_random(edit self, edit rng: random.Rng) {
  @open_level(rng.below(levels.all.size))
  timetable = scrambled(@level().solution, changes: rng.below(4), edit rng)
  @change((edit editor, _) => editor.change_to(timetable))
}

test "a saved game has every timetable and best, and its open level, and nothing else" (seed: u64) {
  var game = Game(), rng = random.new(seed)
  for _ in 0..12 {
    game.play_at_random(edit rng)
    game.change((edit editor, _) => editor.move(rows: 1))
    game.follow_next(1)
  }

  restored = Game.restore(json.decode_saved<Progress>(json.encode(game.progress())))
  expect restored.level_index == game.level_index
  expect restored.attempts
    == game.attempts.map(was => Attempt { editor: Editor(was.editor.timetable), best: was.best })
}

// Level 1's solution, but for when Red leaves Market.
fn red_back_at(minute: Int) -> Timetable {
  var timetable = levels.all[0].solution
  timetable[0].back.departs = minute
  timetable
}

fn saved(timetable: Timetable, best: Timetable?) -> LevelProgress {
  LevelProgress { timetable: times_of(timetable), best: best.map(won => times_of(won)) }
}

test "a best that a later version's level doesn't let win is dropped" {
  var level = levels.all[0]
  level.residents[0].evening.due = 17 * 60 + 50
  attempt = Attempt.restore(level, saved(red_back_at(43), best: red_back_at(43)))
  expect attempt.editor.timetable == red_back_at(43) and attempt.best is none
  expect level.trips(attempt.editor.timetable)[0].home_again.arrives() == 17 * 60 + 51
}

test "a saved timetable that a later version's level lets win is its best" {
  var level = levels.all[0]
  level.residents[0].evening.due = 18 * 60
  expect Attempt.restore(level, saved(red_back_at(48), best: none)).best == red_back_at(48)
}

test "saved times run on a later version's roads" {
  var level = levels.all[0]
  level.solution[1].route = Route { line: :blue, stops: [:market, :quay], drives: [8] }
  attempt = Attempt.restore(level, saved(red_back_at(43), best: red_back_at(43)))
  expect attempt.best.map(best => level.total_minutes(best)) == 39
}

test "a timetable that doesn't fit its level's routes is dropped, and the other levels are kept" {
  var progress = Progress {
    open_level: 1,
    levels: levels.all.map(level => saved(level.solution, best: level.solution)),
  }

  // Level 3 has two routes, of three stops each.
  var one_short = copy progress.levels[2].timetable
  one_short[1].back.waits = []
  solutions = levels.all.map(level => times_of(level.solution))
  misfit = each(solutions[0], solutions[3], solutions[2] + solutions[2], one_short, [])
  progress.levels[2] = LevelProgress { timetable: misfit, best: misfit }
  game = Game.restore(progress)
  progress.levels[2] = saved(levels.all[2].first_timetable(), best: none)
  expect game.progress() == progress
}

test "a best outlasts a timetable that doesn't fit" {
  attempt = Attempt.restore(levels.all[0], saved(levels.all[2].solution, best: red_back_at(43)))
  expect attempt.editor.timetable == levels.all[0].first_timetable()
  expect attempt.best == red_back_at(43)
}

test "a save opens in a version with more levels, or fewer" {
  first = saved(red_back_at(50), best: red_back_at(43))
  count = each(1, 9)
  var expected = Game().progress()
  expected.levels[0] = first
  progress = Progress {
    open_level: count - 1,
    levels: [first] + List.filled(count - 1, saved([], none)),
  }

  expect Game.restore(progress).progress() == expected
}
