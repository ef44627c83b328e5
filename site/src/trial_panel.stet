// The part of the panel that runs a trial and shows its report.
import extra/data_table { Query }
import ./figures { Unit }
import ./rules/report { Report, Row }
import ./trials

pub view TrialPanel() {
  <section class="trial stack" aria-label="Trials">
    <div class="row">
      <button class="primary" disabled={not trials.can_run} on.click={trials.run()}>
        "Run a trial"
      </button>
      if trials.run.running {
        <progress aria-label="Trial" max="100" value={trials.percent_played}></progress>
        <button class="ghost" on.click={trials.cancel(:cancelled)}>"Cancel"</button>
      }
      <p role="status">{trials.ending?.message else ""}</p>
    </div>
    if trials.latest is some(report) {
      <div class="row">
        if trials.is_shown { <Share report={report} baseline={trials.compared_with}/> }
        <button
          class="small end"
          aria-label={if trials.is_shown { "Hide report" } else { "Show report" }}
          on.click={trials.hide_or_show()}
        >
          if trials.is_shown { "Hide" } else { "Show report" }
        </button>
      </div>
      if trials.is_shown {
        <Details report={report} baseline={trials.compared_with}/>
      }
    }
  </section>
}

// In these views, `baseline` is none if the report is the baseline itself.
view Share(report: Report, baseline: Report?) {
  <p class="share">
    <strong>{Unit.share.text(report.share_saved())}</strong>" saved"
    <Difference unit={:share} amount={report.share_saved()} baseline={baseline?.share_saved()}/>
  </p>
}

view Details(report: Report, baseline: Report?) {
  <div class="row">
    <span class="muted">
      if baseline is none { "This is the baseline" } else { "Against the baseline" }
    </span>
    if not trials.is_current { <span class="badge warning">"Out of date"</span> }
  </div>
  <div class="row">
    <button class="small" disabled={baseline is none} on.click={trials.use_as_baseline()}>
      "Use as baseline"
    </button>
    <button class="small" disabled={trials.is_at_baseline} on.click={trials.go_back_to_baseline()}>
      "Back to baseline"
    </button>
  </div>
  <dl class="totals">
    for total in Total.all {
      <dt>{total.label}</dt>
      <dd>
        {total.unit.text(total.of(report))}
        <Difference
          unit={total.unit}
          amount={total.of(report)}
          baseline={baseline.map(other => total.of(other))}
        />
      </dd>
    }
  </dl>
  <p class="muted">
    "A stop's disc shows by its area how much scorched there. Choose a row to find its stop."
  </p>
  <Stops report={report} baseline={baseline}/>
}

view Difference(unit: Unit, amount: Int, baseline: Int?) {
  if baseline is some(before) {
    " " <small class="difference">{unit.difference(amount, before)}</small>
  }
}

table Total    | label: Str                   | unit: Unit {
  limit        | "Limit on holds"             | :seconds
  recovered    | "Recovered"                  | :energy
  used         | "Used by trains"             | :energy
  stored       | "Left in flywheels"          | :energy
  scorched     | "Scorched"                   | :energy
  lost         | "Lost in rails and bearings" | :energy
  bought       | "Bought from the mains"      | :energy
  holds        | "Holds"                      | :count
  seconds_held | "Time held"                  | :seconds
}

fn Total.of(self, report: Report) -> Int {
  match self {
    :limit => report.tried.limit
    :recovered => report.ledger.recovered
    :used => report.ledger.used
    :stored => report.ledger.stored()
    :scorched => report.total().scorched
    :lost => report.ledger.lost
    :bought => report.ledger.bought
    :holds => report.total().holds
    :seconds_held => report.total().seconds_held
  }
}

view Stops(report: Report, baseline: Report?) {
  live columns = [
    data_table.column("stop.name", "Stop", sortable: false),
    data_table.column("tally.scorched", "Scorched kWh", sortable: false),
    data_table.column("tally.holds", "Holds", sortable: false),
    data_table.column("tally.seconds_held", "Seconds held", sortable: false),
  ]
  live table = data_table.table(report.ranked(), row => row.stop.name, @columns, Query {
    page_size: report.tried.plan.stops.size,
  })

  <data_table.Table table={@table} label="Stops" cards={false}>
    view cell(row, field) {
      before = baseline?.tally_for(row.stop)
      match field {
        "stop.name" => {
          <button
            class="plain row-link"
            aria-current={trials.is_chosen(row.stop)}
            on.click={trials.choose(row.stop)}
          >
            {row.stop.name}
          </button>
          if baseline is not none and before is none { " " <small class="badge">"new"</small> }
        }
        "tally.scorched" => <Cell
          unit={:energy}
          amount={row.tally.scorched}
          baseline={before?.scorched}
        />
        "tally.holds" => <Cell unit={:count} amount={row.tally.holds} baseline={before?.holds}/>
        else => <Cell
          unit={:seconds}
          amount={row.tally.seconds_held}
          baseline={before?.seconds_held}
        />
      }
    }
  </data_table.Table>
}

view Cell(unit: Unit, amount: Int, baseline: Int?) {
  {unit.digits(amount)}
  <Difference unit={unit} amount={amount} baseline={baseline}/>
}
