import ./dispatch { Load }
import ./ledger { Parcel, flywheel_capacity }
import ./samples { azure, rose }

const wheels: List<Place> = [rose(4), azure(4)]
const quiet = Outcome { handed_over: [], stored: [], released: [], unclaimed: [] }

fn flow(from: Place, to: Place, sent: Size, arrived: Size) -> Flow {
  Flow { from, to, parcel: Parcel { sent, arrived } }
}

fn Meter.figures(self) -> (Int, Int, Int, Int) {
  (@ledger.recovered, @ledger.used, @ledger.stored(), @ledger.heat())
}

// It's reset while the first flywheel has 12 units, and then each is given 19 more.
fn charged_meter() -> Meter {
  var whole = Ledger()
  whole.store(wheels[0], Parcel { sent: 12, arrived: 12 })
  var meter = Meter(whole)
  expect meter.figures() == (0, 0, 0, 0)
  stored = wheels.map(wheel => flow(rose(9), wheel, 20, 19))
  meter.count_beat(Outcome { ..quiet, stored }, wheels)
  meter
}

test "all that's recovered after a reset is counted" {
  var meter = charged_meter()

  // Each flow lost a unit. So did each flywheel's bearings, but the first one's was from before.
  expect meter.figures() == (40, 0, 37, 3)
  handed_over = [flow(rose(9), rose(19), 100, 90)]
  meter.count_beat(
    Outcome { ..quiet, handed_over, unclaimed: [Load { place: rose(9), units: 7 }] },
    [],
  )
  expect meter.figures() == (147, 90, 37, 20) and meter.beats == 2
}

test "charge from before a reset leaves first, and is in no figure" {
  var meter = charged_meter()
  meter.count_beat(Outcome { ..quiet, released: [flow(wheels[0], rose(9), 6, 5)] }, [])
  expect meter.figures() == (40, 0, 37, 3)

  // Five of these twenty are from before, so three quarters of what arrives is counted.
  meter.count_beat(Outcome { ..quiet, released: [flow(wheels[0], rose(24), 20, 16)] }, [])
  expect meter.figures() == (40, 12, 22, 6)
}

test "a flywheel that's stopped sheds only its counted charge as heat" {
  var meter = charged_meter()
  meter.stop_flywheels([wheels[0]])
  expect meter.figures() == (40, 0, 18, 22) and meter.earlier_at(wheels[0]) == 0
}

test "even a full flywheel that feeds no train has nothing from before after 160 seconds" {
  var whole = Ledger()
  whole.store(wheels[0], Parcel { sent: flywheel_capacity, arrived: flywheel_capacity })
  var meter = Meter(whole)
  for _ in 0..1600 { meter.count_beat(quiet, wheels) }
  expect meter.earlier_at(wheels[0]) == 0 and meter.figures() == (0, 0, 0, 0)
}
