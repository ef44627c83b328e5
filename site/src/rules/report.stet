// What a trial found, in all and at each stop.
import fields
import ./kept { Kept }
import ./ledger { Ledger }
import ./plan { Stop }

// What one stop, or all of them, wasted and cost passengers.
pub data Tally { scorched: Size = 0, holds: Size = 0, seconds_held: Size = 0 }

pub data Row { stop: Stop, tally: Tally = Tally {} }

pub Row is fields.Fields

// `tried` is the map and the limit that were played.
pub type Report {
  pub readonly tried: Kept,
  pub readonly ledger: Ledger,
  pub readonly rows: List<Row>,
}

pub fn Report.new(take tried: Kept, take ledger: Ledger, rows: [Row]) -> Report {
  Report { tried, ledger, rows: rows.sorted_by(row => (-row.tally.scorched, row.stop.name)) }
}

pub fn Report.total(self) -> Tally {
  Tally {
    scorched: @ledger.scorched,
    holds: @rows.sum(row => row.tally.holds),
    seconds_held: @rows.sum(row => row.tally.seconds_held),
  }
}

// The share of the recovered energy that didn't become heat, in whole tenths of a percent.
pub fn Report.share_saved(self) -> Int {
  (@ledger.recovered - @ledger.heat()) * 1000 / @ledger.recovered
}

// This report's tally for a stop of the same line and name, wherever on the line that stood.
pub fn Report.tally_for(self, stop: Stop) -> Tally? {
  @rows.first_where(row => row.stop.is_namesake_of(stop))?.tally
}
