// The part of the panel that runs a trial and shows its report.
import ./figures { Unit }
import ./rules/report { Report }
import ./trials

pub view TrialPanel() {
  <section class="trial stack" aria-label="Trials">
    <div class="row">
      <button class="primary" disabled={not trials.can_run} on.click={trials.run()}>
        "Run a trial"
      </button>
      if trials.run.running {
        <progress aria-label="Trial" max="100" value={trials.percent_played}></progress>
        <button class="ghost" on.click={trials.cancel(:cancelled)}>"Cancel"</button>
      }
    </div>
    if trials.latest is some(report) { <Share report={report}/> }
    <p role="status">{trials.ending?.message else ""}</p>
    if trials.latest is some(report) { <Totals report={report}/> }
  </section>
}

view Share(report: Report) {
  <p class="share"><strong>{Unit.share.text(report.share_saved())}</strong>" saved"</p>
}

view Totals(report: Report) {
  <dl class="totals">
    for total in Total.all {
      <dt>{total.label}</dt><dd>{total.unit.text(total.of(report))}</dd>
    }
  </dl>
}

table Total    | label: Str                   | unit: Unit {
  limit        | "Limit on holds"                 | :seconds
  recovered    | "Recovered"                  | :energy
  used         | "Used by trains"             | :energy
  stored       | "Left in flywheels"          | :energy
  scorched     | "Scorched"                   | :energy
  lost         | "Lost in rails and bearings" | :energy
  bought       | "Bought from the mains"      | :energy
  holds        | "Holds"                      | :count
  seconds_held | "Time held"                  | :seconds
}

fn Total.of(self, report: Report) -> Int {
  match self {
    :limit => report.tried.limit
    :recovered => report.ledger.recovered
    :used => report.ledger.used
    :stored => report.ledger.stored()
    :scorched => report.total().scorched
    :lost => report.ledger.lost
    :bought => report.ledger.bought
    :holds => report.total().holds
    :seconds_held => report.total().seconds_held
  }
}
