// A sitting of the game: the player's timetable for each level, and the best that has won each.
import ./editor { Editor }
import ./level { Award, Level }
import ./levels
import ./progress { LevelProgress, Progress, fit, times_of }
import ./timetable { Timetable }

// `followed` counts through the trips, of which each resident has two.
pub data Attempt { editor: Editor, best: Timetable? = none, followed: Size = 0 }

// Returns a level's best, once this timetable has been on its screen too.
fn best_after(level: Level, best: Timetable?, timetable: Timetable) -> Timetable? {
  if not level.is_won_by(timetable) { return best }
  if best is some(earlier) and level.total_minutes(earlier) <= level.total_minutes(timetable) {
    return best
  }

  timetable
}

// A level may have changed since it was saved, so this keeps only what still fits and still wins.
fn Attempt.restore(level: Level, saved: LevelProgress) -> Attempt {
  timetable = fit(level, saved.timetable) else level.first_timetable()
  var best: Timetable? = none
  if saved.best is some(times) and fit(level, times) is some(won) and level.is_won_by(won) {
    best = won
  }

  Attempt { editor: Editor(timetable), best: best_after(level, best, timetable) }
}

pub type Game { pub readonly attempts: List<Attempt>, pub readonly level_index: Size = 0 }

pub fn Game.new() -> Game {
  Game { attempts: levels.all.map(level => Attempt { editor: Editor(level.first_timetable()) }) }
}

pub fn Game.restore(saved: Progress) -> Game {
  var game = Game()
  for at, level in levels.all {
    if saved.levels.get(at) is some(kept) { game.attempts[at] = Attempt.restore(level, kept) }
  }

  if saved.open_level < levels.all.size { game.open_level(saved.open_level) }
  game
}

pub fn Game.progress(self) -> Progress {
  Progress {
    open_level: @level_index,
    levels: @attempts.map(attempt => LevelProgress {
      timetable: times_of(attempt.editor.timetable),
      best: attempt.best.map(best => times_of(best)),
    }),
  }
}

pub fn Game.level(self) -> read Level { levels.all[@level_index] }

pub fn Game.editor(self) -> read Editor { @attempts[@level_index].editor }

// What the timetable on the screen earns.
pub fn Game.award(self) -> Award {
  claim result == levels.all[@level_index].award(@attempts[@level_index].editor.timetable)

  @level().award(@editor().timetable)
}

// Every edit goes through here, so that a win is kept even if the next edit spoils it.
pub fn Game.change(edit self, change: fn(edit Editor, Level)) {
  change(edit @attempts[@level_index].editor, levels.all[@level_index])
  edit attempt = @attempts[@level_index]
  attempt.best = best_after(levels.all[@level_index], attempt.best, attempt.editor.timetable)
}

// Puts the open level's best back as one edit, if the level has been won.
pub fn Game.bring_back_best(edit self) {
  best = @attempts[@level_index].best else return
  @change((edit editor, _) => editor.change_to(best))
}

// The resident whose trip is shown in full, and which of their two trips it is.
pub fn Game.followed(self) -> (Size, Size) {
  trip = @attempts[@level_index].followed
  (trip / 2, trip % 2)
}

pub fn Game.follow_next(edit self, step: Int) {
  trips = @level().residents.size * 2
  edit attempt = @attempts[@level_index]
  attempt.followed = (attempt.followed + step).floor_mod(trips)
}

pub fn Game.is_on_last_level(self) -> Bool { @level_index == levels.all.size - 1 }

pub fn Game.open_level(edit self, index: Size) {
  require index < levels.all.size

  @level_index = index
}
