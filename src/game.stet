// A sitting of the game: the player's timetable for each level, and the best that has won each.
import ./editor { Editor }
import ./level { Award, Level, TripId }
import ./levels
import ./progress { LevelProgress, Progress, fit, times_of }
import ./timetable { Timetable }

// `followed` is the trip that's shown in full.
pub data Attempt {
  editor: Editor,
  best: Timetable? = none,
  followed: TripId = TripId { resident: 0, commute: :to_work },
}

// Returns a level's best, once this timetable has been on its screen too.
fn best_after(level: Level, best: Timetable?, timetable: Timetable) -> Timetable? {
  // It changes exactly when this is a first win or a quicker one, so the earlier of a tie stays.
  claim result
    == if level.is_won_by(timetable) and is_quicker(level, timetable, best) {
      some(timetable)
    } else {
      best
    }

  if not level.is_won_by(timetable) { return best }
  if best is some(earlier) and level.total_minutes(earlier) <= level.total_minutes(timetable) {
    return best
  }

  timetable
}

spec fn is_quicker(level: Level, timetable: Timetable, best: Timetable?) -> Bool {
  if best is some(earlier) {
    level.total_minutes(timetable) < level.total_minutes(earlier)
  } else {
    true
  }
}

// A level may have changed since it was saved, so this keeps only what still fits and still wins.
fn Attempt.restore(level: Level, saved: LevelProgress) -> Attempt {
  claim if result.best is some(best) { level.is_won_by(best) }

  timetable = fit(level, saved.timetable) else level.first_timetable()
  var best: Timetable? = none
  if saved.best is some(times) and fit(level, times) is some(won) and level.is_won_by(won) {
    best = won
  }

  Attempt { editor: Editor(timetable), best: best_after(level, best, timetable) }
}

pub type Game { pub readonly attempts: List<Attempt>, pub readonly level_index: Size = 0 }
  claim @attempts.size == levels.all.size

  // A level's best always wins it, even one that came from a save.
  claim every at, attempt in @attempts {
    if attempt.best is some(best) { levels.all[at].is_won_by(best) }
  }

  // Nothing takes a level's best away, or makes it slower.
  claim every method {
    every at, attempt in old @attempts {
      if attempt.best is some(was) {
        @attempts[at].best is some(now)
          and levels.all[at].total_minutes(now) <= levels.all[at].total_minutes(was)
      }
    }
  }

pub fn Game.new() -> Game {
  Game { attempts: levels.all.map(level => Attempt { editor: Editor(level.first_timetable()) }) }
}

pub fn Game.restore(saved: Progress) -> Game {
  var game = Game()
  for at, level in levels.all {
    if saved.levels.get(at) is some(kept) { game.attempts[at] = Attempt.restore(level, kept) }
  }

  if saved.open_level < levels.all.size { game.open_level(saved.open_level) }
  game
}

pub fn Game.progress(self) -> Progress {
  Progress {
    open_level: @level_index,
    levels: @attempts.map(attempt => LevelProgress {
      timetable: times_of(attempt.editor.timetable),
      best: attempt.best.map(best => times_of(best)),
    }),
  }
}

pub fn Game.level(self) -> read Level { levels.all[@level_index] }

pub fn Game.editor(self) -> read Editor { @attempts[@level_index].editor }

// What the timetable on the screen earns.
pub fn Game.award(self) -> Award {
  claim result == levels.all[@level_index].award(@attempts[@level_index].editor.timetable)

  @level().award(@editor().timetable)
}

// Every edit goes through here, so that a win is kept even if the next edit spoils it.
pub fn Game.change(edit self, change: fn(edit Editor, Level)) {
  claim @attempts[@level_index].best == best_after(
    levels.all[@level_index],
    (old @attempts)[@level_index].best,
    @attempts[@level_index].editor.timetable,
  )

  change(edit @attempts[@level_index].editor, levels.all[@level_index])
  edit attempt = @attempts[@level_index]
  attempt.best = best_after(levels.all[@level_index], attempt.best, attempt.editor.timetable)
}

// Puts the open level's best back as one edit, if the level has been won. It closes any open edit
// either way.
pub fn Game.bring_back_best(edit self) {
  @attempts[@level_index].editor.close_edit()
  best = @attempts[@level_index].best else return
  @change((edit editor, _) => editor.change_to(best))
}

pub fn Game.followed(self) -> TripId { @attempts[@level_index].followed }

pub fn Game.follow_next(edit self, step: Int) {
  ids = @level().trip_ids()
  at = ids.find(@followed()) else panic("the followed trip is one of its level's")
  @attempts[@level_index].followed = ids[(at + step).floor_mod(ids.size)]
}

pub fn Game.is_on_last_level(self) -> Bool { @level_index == levels.all.size - 1 }

pub fn Game.open_level(edit self, index: Size) {
  require index < levels.all.size

  @attempts[@level_index].editor.close_edit()
  @level_index = index
}
