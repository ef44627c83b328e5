// How the page writes its figures. Each is a whole number of its last digit, so none is rounded.
import ./rules/timetable { beats_per_second }

// Energy is counted in ten watt-hours, and a share in tenths of a percent.
pub table Unit | decimals: Int | suffix: Str {
  energy       | 2             | " kWh"
  share        | 1             | "%"
  count        | 0             | ""
  seconds      | 0             | " s"
}

pub fn Unit.digits(self, amount: Int) -> Text {
  if @decimals == 0 { return "{amount}" }
  one = Int(10).pow(@decimals)
  "{amount / one}.{(amount % one).zero_pad(@decimals)}"
}

pub fn Unit.text(self, amount: Int) -> Text { @digits(amount) + @suffix }

expect Unit.energy.text(1205) == "12.05 kWh"
expect Unit.share.text(590) == "59.0%"
expect Unit.seconds.text(0) == "0 s"

pub fn Unit.difference(self, amount: Int, baseline: Int) -> Text {
  sign = if amount > baseline { "+" } else if amount < baseline { "−" } else { "±" }
  sign + @digits((amount - baseline).abs())
}

expect Unit.share.difference(603, 579) == "+2.4"
expect Unit.energy.difference(100, 105) == "−0.05"
expect Unit.count.difference(7, 7) == "±0"

// Minutes and whole seconds, rounded down.
pub fn time_of(beats: Size) -> Text {
  seconds = beats / beats_per_second
  "{seconds / 60}:{(seconds % 60).zero_pad(2)}"
}

expect time_of(9) == "0:00"
expect time_of(599) == "0:59"
expect time_of(600) == "1:00"
expect time_of(36050) == "60:05"
