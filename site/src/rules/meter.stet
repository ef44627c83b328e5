// A trip meter for play: the time since it was reset, and where the energy recovered since then
// went.
import ./dispatch { Flow, Outcome, arrived, friction, given_up }
import ./ledger { Charge, Ledger }
import ./place { Place }
import ./sharing { arrived_at, sent_from }

// `earlier` is what each flywheel still has from before the reset. That's in no figure, and it
// leaves before anything that came later. `ledger` is kept as the railway's is, but leaves out the
// mains.
pub type Meter {
  pub readonly beats: Size = 0,
  pub readonly ledger: Ledger = Ledger(),
  earlier: Map<Place, Charge>,
}

// Starts from zero, beside a railway whose own ledger is this.
pub fn Meter.new(whole: Ledger) -> Meter {
  claim result.beats == 0 and identical(result.ledger, Ledger())
  claim every place: Place { result.earlier_at(place) == whole.charge(place) }

  Meter { earlier: whole.charges }
}

pub fn Meter.earlier_at(self, flywheel: Place) -> Charge { @earlier.get(flywheel) else 0 }

// All that a flywheel holds, whether it's counted or not.
pub spec fn Meter.held_at(self, flywheel: Place) -> Int {
  @ledger.charge(flywheel) + @earlier_at(flywheel)
}

// Whether it has counted on from `before`, while this much was recovered and used in all. It gets
// all that was recovered, and all that was used unless some of that may have been earlier charge.
pub spec fn Meter.has_counted(self, before: Meter, recovered: Int, used: Int) -> Bool {
  is_all_new = every place: Place { before.earlier_at(place) == 0 }
  @ledger.recovered == before.ledger.recovered + recovered
    and before.ledger.used <= @ledger.used <= before.ledger.used + used
    and (not is_all_new or @ledger.used == before.ledger.used + used)
    and every place: Place { @earlier_at(place) <= before.earlier_at(place) }
}

pub fn Meter.count_beat(edit self, outcome: Outcome, flywheels: [Place]) {
  claim @beats == old @beats + 1
  claim @has_counted(
    old self,
    given_up(outcome),
    arrived(outcome.handed_over) + arrived(outcome.released),
  )
  claim every place: Place {
    gain = arrived_at(outcome.stored, place) - sent_from(outcome.released, place)
    run_down = flywheels.count(other => other == place) * friction
    @held_at(place) == max((old self).held_at(place) + gain - run_down, 0)
  }

  @beats += 1
  dispatch.enter_handed_over(edit @ledger, outcome.handed_over)
  dispatch.enter_stored(edit @ledger, outcome.stored)
  @count_released(outcome.released)
  @count_friction(flywheels)
  @ledger.scorch(outcome.unclaimed.sum(load => load.units))
}

fn Meter.count_released(edit self, flows: [Flow]) {
  claim @beats == old @beats and @has_counted(old self, 0, arrived(flows))
  claim every place: Place {
    @held_at(place) == (old self).held_at(place) - sent_from(flows, place)
  }

  for flow in flows {
    counted = @draw_on(flow.from, flow.parcel.sent)
    @ledger.release(flow.from, flow.parcel.part(counted))
  }
}

fn Meter.count_friction(edit self, flywheels: [Place]) {
  claim @beats == old @beats and @has_counted(old self, 0, 0)
  claim every place: Place {
    run_down = flywheels.count(other => other == place) * friction
    @held_at(place) == max((old self).held_at(place) - run_down, 0)
  }

  for place in flywheels {
    counted = @draw_on(place, friction)
    @ledger.run_down(place, counted)
  }
}

// Takes these units from a flywheel's earlier charge while that lasts, and returns the rest.
fn Meter.draw_on(edit self, flywheel: Place, units: Size) -> Size {
  taken = min(units, @earlier_at(flywheel))
  @earlier[flywheel] = @earlier_at(flywheel) - taken
  units - taken
}

// Of what these held, only the part that was counted shows as heat.
pub fn Meter.stop_flywheels(edit self, flywheels: [Place]) {
  claim @beats == old @beats and @has_counted(old self, 0, 0)
  claim every place: Place {
    @held_at(place) == (if flywheels.has(place) { 0 } else { (old self).held_at(place) })
  }

  for place in flywheels {
    _ = @earlier.swap_remove(place)
    @ledger.stop_flywheel(place)
  }
}
