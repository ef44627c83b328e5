import ./samples { azure, rose, two_lines }

fn load(place: Place, units: Size) -> Load { Load { place, units } }

fn flow(from: Place, to: Place, units_sent: Size, units_arrived: Size) -> Flow {
  Flow { from, to, parcel: Parcel { sent: units_sent, arrived: units_arrived } }
}

test "the nearest train is fed first, and the mains make up what's missing" {
  var ledger = Ledger()
  pulling = [load(rose(30), 100), load(rose(20), 45)]
  outcome = share(edit ledger, Wiring(two_lines()), [rose(11)], [load(rose(10), 100)], pulling)
  expect outcome.handed_over == [flow(rose(10), rose(20), 50, 45), flow(rose(10), rose(30), 50, 40)]
  expect outcome.stored.is_empty() and outcome.unclaimed.is_empty()
  expect (ledger.used, ledger.lost, ledger.bought) == (85, 15, 60)
}

test "energy that no connected train wants is left to scorch" {
  var ledger = Ledger()
  (braking, pulling) = (load(rose(10), 32), load(azure(10), 40))
  outcome = share(edit ledger, Wiring(two_lines()), [azure(12)], [braking], [pulling])
  expect outcome.unclaimed == [braking]
  expect (ledger.used, ledger.stored(), ledger.scorched, ledger.bought) == (0, 0, 32, 40)
}

test "a flywheel keeps what it can for a later train" {
  var ledger = Ledger()
  (wiring, wheel) = (Wiring(two_lines()), rose(10))
  first = share(edit ledger, wiring, [wheel], [load(rose(30), 32)], [])
  expect first.stored == [flow(rose(30), wheel, 25, 20)]
  expect (ledger.stored(), ledger.scorched) == (19, 7)

  second = share(edit ledger, wiring, [wheel], [], [load(rose(20), 40)])
  expect second.released == [flow(wheel, rose(20), 19, 17)]
  expect (ledger.used, ledger.stored(), ledger.heat()) == (17, 0, 15)
}

test "a full flywheel takes only what its bearings have lost" {
  var ledger = Ledger()
  (wiring, wheel) = (Wiring(two_lines()), rose(10))
  for _ in 0..200 {
    _ = share(edit ledger, wiring, [wheel], [load(wheel, 32)], [])
  }

  expect ledger.stored() == flywheel_capacity - 1
  expect share(edit ledger, wiring, [wheel], [load(wheel, 32)], []).unclaimed == [load(wheel, 31)]
}
