// The part of the panel that runs a trial and shows its report.
import extra/data_table { Query }
import ./figures { Unit }
import ./rules/report { Report, Row }
import ./trials

pub view TrialPanel() {
  <section class="trial stack" aria-label="Trials">
    <div class="row">
      <button class="primary" disabled={not trials.can_run} on.click={trials.run()}>
        "Run a trial"
      </button>
      if trials.run.running {
        <progress aria-label="Trial" max="100" value={trials.percent_played}></progress>
        <button class="ghost" on.click={trials.cancel(:cancelled)}>"Cancel"</button>
      }
    </div>
    <p role="status">{trials.ending?.message else ""}</p>
    if trials.latest is some(report) {
      if trials.is_shown { <Share report={report}/> }
      <div class="row">
        <button class="small" aria-expanded={trials.is_shown} on.click={trials.hide_or_show()}>
          if trials.is_shown { "Hide report" } else { "Show report" }
        </button>
      </div>
      if trials.is_shown {
        <Totals report={report}/>
        <Stops report={report}/>
      }
    }
  </section>
}

view Share(report: Report) {
  <div class="row">
    <p class="share"><strong>{Unit.share.text(report.share_saved())}</strong>" saved"</p>
    if not trials.is_current { <span class="badge warning">"Out of date"</span> }
  </div>
}

view Totals(report: Report) {
  <dl class="totals">
    for total in Total.all {
      <dt>{total.label}</dt><dd>{total.unit.text(total.of(report))}</dd>
    }
  </dl>
}

table Total    | label: Str                   | unit: Unit {
  limit        | "Limit on holds"             | :seconds
  recovered    | "Recovered"                  | :energy
  used         | "Used by trains"             | :energy
  stored       | "Left in flywheels"          | :energy
  scorched     | "Scorched"                   | :energy
  lost         | "Lost in rails and bearings" | :energy
  bought       | "Bought from the mains"      | :energy
  holds        | "Holds"                      | :count
  seconds_held | "Time held"                  | :seconds
}

fn Total.of(self, report: Report) -> Int {
  match self {
    :limit => report.tried.limit
    :recovered => report.ledger.recovered
    :used => report.ledger.used
    :stored => report.ledger.stored()
    :scorched => report.total().scorched
    :lost => report.ledger.lost
    :bought => report.ledger.bought
    :holds => report.total().holds
    :seconds_held => report.total().seconds_held
  }
}

view Stops(report: Report) {
  live columns = [
    data_table.column("stop.name", "Stop", sortable: false),
    data_table.column("tally.scorched", "Scorched kWh", sortable: false),
    data_table.column("tally.holds", "Holds", sortable: false),
    data_table.column("tally.seconds_held", "Seconds held", sortable: false),
  ]
  live table = data_table.table(report.rows, row => row.stop.name, @columns, Query {
    page_size: report.rows.size,
  })

  <data_table.Table table={@table} label="Stops" cards={false}>
    view cell(row, field) {
      match field {
        "stop.name" => "{row.stop.name}"
        "tally.scorched" => "{Unit.energy.digits(row.tally.scorched)}"
        else => "{@table.cell_text(row, field)}"
      }
    }
  </data_table.Table>
}
