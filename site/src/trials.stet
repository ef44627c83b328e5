// This tab's trial and its reports.
import worker
import ./game
import ./rules/kept { Kept }
import ./rules/report { Report }
import ./rules/trial { Trial, trial_beats }

// Why the last trial gave no report.
pub table Ending | message: Str {
  cancelled      | "The trial was cancelled."
  changed        | "The trial was cancelled, since the map or the limit changed."
  unloaded       | "The trial couldn't start. Check your connection, and try again."
}

pub var latest: Report? = none
pub var is_shown = true
pub var percent_played = 0
pub var ending: Ending? = none
var tried: Kept? = none

pub live can_run = not run.running and not game.finished.plan.stops.is_empty()
pub live is_current = @latest is some(report) and report.tried.is_same_as(game.finished)

// The trial is played in a worker, so however heavy it is, it takes no time from play.
pub action run() {
  skip if running

  kept = copy game.finished
  (@tried, @percent_played, @ending) = (kept, 0, none)
  var trial = await worker.keep(() => Trial(kept)) else {
    @ending = :unloaded
    return
  }

  for percent in 1..=100 {
    found = await trial.run((edit it) => it.play_to(trial_beats * percent / 100))
    @percent_played = percent
    if found is some(report) { (@latest, @is_shown) = (report, true) }
  }
}

pub fn cancel(why: Ending) {
  run.stop()
  @ending = why
}

task cancel_on_change {
  run while run.running and @tried is some(kept) and not kept.is_same_as(game.finished)

  cancel(:changed)
}

pub fn hide_or_show() { @is_shown = not @is_shown }
