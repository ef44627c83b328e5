// This tab's trial and its reports.
import worker
import ./game
import ./rules/kept { Kept }
import ./rules/plan { Stop }
import ./rules/report { Report }
import ./rules/trial { Trial, trial_beats }

// Why the last trial gave no report.
pub table Ending | message: Str {
  cancelled      | "Trial cancelled."
  changed        | "Trial cancelled, since the map or limit changed."
  unloaded       | "The trial couldn't start. Are you offline?"
}

pub var baseline: Report? = none

// This is the latest report, unless that's the baseline.
var later: Report? = none
pub var is_shown = true
var chosen: Stop? = none
pub var percent_played = 0
pub var ending: Ending? = none
var tried: Kept? = none

pub live latest = if @later is none { @baseline } else { @later }
pub live compared_with = if @later is none { none } else { @baseline }
pub live is_at_baseline = @baseline is some(report) and report.tried.is_same_as(game.finished)
pub live can_run = not run.running and not game.finished.plan.stops.is_empty()
pub live is_current = @latest is some(report) and report.tried.is_same_as(game.finished)
pub live on_the_map = if @is_shown and @is_current { @latest } else { none }

// The chosen row's stop, as it now stands on the map.
pub live picked_out = game.world.railway.plan.stops.first_where(
  stop => @is_shown and is_chosen(stop) and @latest?.tally_for(stop) is not none
)

// The trial is played in a worker, so however heavy it is, it takes no time from play.
pub action run() {
  skip if running

  claim never uses Storage

  finished = copy game.finished
  (@tried, @percent_played, @ending) = (finished, 0, none)
  var trial = await worker.keep(() => Trial(finished)) else {
    @ending = :unloaded
    return
  }

  for percent in 1..=100 {
    found = await trial.run((edit it) => it.play_to(trial_beats * percent / 100))
    @percent_played = percent
    if found is some(report) { add(report) }
  }
}

fn add(take report: Report) {
  if @baseline is none { @baseline = report } else { @later = report }
  @is_shown = true
}

pub fn cancel(why: Ending) {
  run.stop()
  @ending = why
}

task cancel_on_change {
  run while run.running and @tried is some(tried) and not tried.is_same_as(game.finished)

  cancel(:changed)
}

pub fn hide_or_show() { @is_shown = not @is_shown }

pub fn is_chosen(stop: Stop) -> Bool { @chosen is some(other) and other.is_namesake_of(stop) }

pub fn choose(stop: Stop) {
  @chosen = if is_chosen(stop) { none } else { stop }
}

pub fn use_as_baseline() {
  if @later.take() is some(report) { @baseline = report }
}

pub fn go_back_to_baseline() {
  if @baseline is some(report) { game.restore(report.tried) }
}
