// What a trial found, in all and at each stop.
import fields
import ./kept { Kept }
import ./ledger { Ledger }
import ./plan { Stop }
import ./tallying { are_rows_for, count_of, counted, played, sum_of }

// What one stop, or all of them, wasted and cost passengers.
pub data Tally { scorched: Size = 0, holds: Size = 0, seconds_held: Size = 0 }

pub data Row { stop: Stop, tally: Tally = Tally {} }

pub Row is fields.Fields

// `tried` is the map and the limit that were played, and `rows` are in the order of its stops.
pub type Report { pub readonly tried: Kept, pub readonly ledger: Ledger, rows: List<Row> }
  // A report is just what 6,000 beats of play would give on its own map and limit.
  claim played(@tried, 6000) is some(railway) and identical(@ledger, railway.ledger)
  claim are_rows_for(@rows, @tried, 6000)
  // Every recovered unit is used, stored or heat, and all that scorched is in some stop's row.
  claim @ledger.recovered
    == @ledger.used + @ledger.stored() + @rows.sum(row => row.tally.scorched) + @ledger.lost

pub fn Report.new(take tried: Kept, take ledger: Ledger, take rows: List<Row>) -> Report {
  proved require played(tried, 6000) is some(railway) and identical(ledger, railway.ledger)
  proved require are_rows_for(rows, tried, 6000) and ledger.scorched == sum_of(rows).scorched

  Report { tried, ledger, rows }
}

pub fn Report.ranked(self) -> List<Row> {
  claim is_permutation(result, @rows)

  by_waste(@rows)
}

// The most scorched first, and then by name.
fn by_waste(rows: [Row]) -> List<Row> {
  claim every later in 1..result.size {
    (row, next) = (result[later - 1], result[later])
    row.tally.scorched > next.tally.scorched
      or (row.tally.scorched == next.tally.scorched and row.stop.name <= next.stop.name)
  }

  rows.sorted_by(row => (-row.tally.scorched, row.stop.name))
}

pub fn Report.total(self) -> Tally {
  // The rows add up to it, and it's all that there was.
  claim count_of(result) == sum_of(@rows) and counted(@tried, 6000, none) == count_of(result)

  Tally {
    scorched: @ledger.scorched,
    holds: @rows.sum(row => row.tally.holds),
    seconds_held: @rows.sum(row => row.tally.seconds_held),
  }
}

// The share of the recovered energy that didn't become heat, in whole tenths of a percent.
pub fn Report.share_saved(self) -> Int {
  spec saved = @ledger.used + @ledger.stored()
  claim result * @ledger.recovered <= saved * 1000 < (result + 1) * @ledger.recovered

  @ledger.share_saved()
}

// This report's tally for a stop of the same line and name, wherever on the line that stood.
pub fn Report.tally_for(self, stop: Stop) -> Tally? {
  @rows.first_where(row => row.stop.is_namesake_of(stop))?.tally
}
