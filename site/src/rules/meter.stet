// A trip meter for play: the time since it was reset, and where the energy recovered since then
// went.
import ./dispatch { Flow, Outcome, friction }
import ./ledger { Charge, Ledger }
import ./place { Place }

// `earlier` is what each flywheel still has from before the reset. That's in no figure, and it
// leaves before anything that came later. `ledger` is kept as the railway's is, but leaves out the
// mains.
pub type Meter {
  pub readonly beats: Size = 0,
  pub readonly ledger: Ledger = Ledger(),
  earlier: Map<Place, Charge>,
}

// Starts from zero, beside a railway whose own ledger is this.
pub fn Meter.new(whole: Ledger) -> Meter { Meter { earlier: whole.charges } }

pub fn Meter.earlier_at(self, flywheel: Place) -> Charge { @earlier.get(flywheel) else 0 }

pub fn Meter.count_beat(edit self, outcome: Outcome, flywheels: [Place]) {
  @beats += 1
  for flow in outcome.handed_over { @ledger.hand_over(flow.parcel) }
  for flow in outcome.stored { @ledger.store(flow.to, flow.parcel) }
  for flow in outcome.released {
    counted = @draw_on(flow.from, flow.parcel.sent)
    @ledger.release(flow.from, flow.parcel.part(counted))
  }

  for place in flywheels {
    counted = @draw_on(place, friction)
    @ledger.run_down(place, counted)
  }

  @ledger.scorch(outcome.unclaimed.sum(load => load.units))
}

// Takes these units from a flywheel's earlier charge while that lasts, and returns the rest.
fn Meter.draw_on(edit self, flywheel: Place, units: Size) -> Size {
  taken = min(units, @earlier_at(flywheel))
  @earlier[flywheel] = @earlier_at(flywheel) - taken
  units - taken
}

pub fn Meter.stop_flywheel(edit self, flywheel: Place) {
  _ = @earlier.swap_remove(flywheel)
  @ledger.stop_flywheel(flywheel)
}
