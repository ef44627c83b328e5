// The account of all the energy that braking trains have recovered. It's kept in whole units of ten
// watt-hours, and other modules can change it only through these methods.
import ./place { Place }

pub const flywheel_capacity = 1600

pub type Charge = Int where 0 <= it <= flywheel_capacity

// Energy on its way somewhere. The part that doesn't arrive warms the rails.
pub data Parcel { sent: Size, arrived: Size } where arrived <= sent

// Some of what was sent, with its share of what arrived, rounded down.
pub fn Parcel.part(self, sent: Size) -> Parcel {
  require sent <= @sent

  if sent == @sent { return self }
  Parcel { sent, arrived: @arrived * sent / @sent }
}

// There are two kinds of heat: `scorched` is what nothing took, and `lost` went in rails and
// bearings. `bought` is what trains drew from the city's mains, and so was never recovered.
pub type Ledger {
  pub readonly recovered: Size = 0,
  pub readonly used: Size = 0,
  pub readonly charges: Map<Place, Charge> = Map(),
  pub readonly scorched: Size = 0,
  pub readonly lost: Size = 0,
  pub readonly bought: Size = 0,
}
  // Every unit of recovered energy is used, stored or counted as heat.
  claim @recovered == @used + @charges.values().sum() + @scorched + @lost

pub fn Ledger.new() -> Ledger { Ledger {} }

pub fn Ledger.stored(self) -> Int { @charges.values().sum() }

pub fn Ledger.heat(self) -> Int {
  // The four figures that the page shows add up.
  claim @recovered == @used + @stored() + result

  @scorched + @lost
}

// The share of the recovered energy that didn't become heat, in whole tenths of a percent.
pub fn Ledger.share_saved(self) -> Int {
  spec saved = @used + @stored()
  claim result * @recovered <= saved * 1000 < (result + 1) * @recovered
  claim 0 <= result <= 1000

  (@recovered - @heat()) * 1000 / @recovered
}

pub fn Ledger.charge(self, flywheel: Place) -> Charge { @charges.get(flywheel) else 0 }

// A braking train feeds one that's pulling away.
pub fn Ledger.hand_over(edit self, parcel: Parcel) {
  @recovered += parcel.sent
  @used += parcel.arrived
  @lost += parcel.sent - parcel.arrived
}

// A braking train spins up a flywheel.
pub fn Ledger.store(edit self, flywheel: Place, parcel: Parcel) {
  require @charge(flywheel) + parcel.arrived <= flywheel_capacity

  @charges[flywheel] = @charge(flywheel) + parcel.arrived
  @recovered += parcel.sent
  @lost += parcel.sent - parcel.arrived
}

// A flywheel feeds a train that's pulling away.
pub fn Ledger.release(edit self, flywheel: Place, parcel: Parcel) {
  require parcel.sent <= @charge(flywheel)

  @charges[flywheel] = @charge(flywheel) - parcel.sent
  @used += parcel.arrived
  @lost += parcel.sent - parcel.arrived
}

// A flywheel turns this much into heat, or all that it has if that's less.
pub fn Ledger.run_down(edit self, flywheel: Place, units: Size) {
  charge = @charge(flywheel)
  @charges[flywheel] = charge - min(units, charge)
  @lost += min(units, charge)
}

// A flywheel is stopped before it's moved or taken away, so all that it held becomes heat.
pub fn Ledger.stop_flywheel(edit self, flywheel: Place) {
  @lost += @charges.swap_remove(flywheel) else 0
}

// Nothing takes a braking train's energy.
pub fn Ledger.scorch(edit self, units: Size) {
  @recovered += units
  @scorched += units
}

pub fn Ledger.buy(edit self, units: Size) { @bought += units }
