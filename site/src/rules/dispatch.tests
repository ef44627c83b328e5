import ./network { Cable }
import ./samples { azure, rose, two_lines }

fn load(place: Place, units: Size) -> Load { Load { place, units } }

fn flow(from: Place, to: Place, units_sent: Size, units_arrived: Size) -> Flow {
  Flow { from, to, parcel: Parcel { sent: units_sent, arrived: units_arrived } }
}

test "the nearest train is fed first, and the mains make up what's missing" {
  var ledger = Ledger()
  pulling = [load(rose(30), 100), load(rose(20), 45)]
  outcome = share(edit ledger, Wiring(two_lines()), [rose(11)], [load(rose(10), 100)], pulling)
  expect outcome.handed_over == [flow(rose(10), rose(20), 50, 45), flow(rose(10), rose(30), 50, 40)]
  expect outcome.stored.is_empty() and outcome.unclaimed.is_empty()
  expect (ledger.used, ledger.lost, ledger.bought) == (85, 15, 60)
}

test "energy that no connected train wants is left to scorch" {
  var ledger = Ledger()
  (braking, pulling) = (load(rose(10), 32), load(azure(10), 40))
  outcome = share(edit ledger, Wiring(two_lines()), [azure(12)], [braking], [pulling])
  expect outcome.unclaimed == [braking]
  expect (ledger.used, ledger.stored(), ledger.scorched, ledger.bought) == (0, 0, 32, 40)
}

test "a flywheel keeps what it can for a later train" {
  var ledger = Ledger()
  (wiring, wheel) = (Wiring(two_lines()), rose(10))
  first = share(edit ledger, wiring, [wheel], [load(rose(30), 32)], [])
  expect first.stored == [flow(rose(30), wheel, 25, 20)]
  expect (ledger.stored(), ledger.scorched) == (19, 7)

  second = share(edit ledger, wiring, [wheel], [], [load(rose(20), 40)])
  expect second.released == [flow(wheel, rose(20), 19, 17)]
  expect (ledger.used, ledger.stored(), ledger.heat()) == (17, 0, 15)
}

test "a full flywheel takes only what its bearings have lost" {
  var ledger = Ledger()
  (wiring, wheel) = (Wiring(two_lines()), rose(10))
  for _ in 0..200 {
    _ = share(edit ledger, wiring, [wheel], [load(wheel, 32)], [])
  }

  expect ledger.stored() == flywheel_capacity - 1
  expect share(edit ledger, wiring, [wheel], [load(wheel, 32)], []).unclaimed == [load(wheel, 31)]
}

test "of flywheels that are equally near, the one on the earlier line or post comes first" {
  var network = two_lines(), ledger = Ledger()
  network.cables.push(Cable { from: rose(10), to: azure(10) })
  (wiring, earlier, later) = (Wiring(network), rose(each(8, 12)), azure(9))
  for wheels in [[earlier, later], [later, earlier]] {
    expect share(edit ledger, wiring, wheels, [load(rose(10), 10)], []).stored
      == [flow(rose(10), earlier, 10, 9)]
  }

  for post in [20, 24] { ledger.store(rose(post), Parcel { sent: 50, arrived: 50 }) }
  expect share(edit ledger, wiring, [rose(24), rose(20)], [], [load(rose(22), 9)]).released
    == [flow(rose(20), rose(22), 10, 9)]
}

// ## A plain dispatcher, written from README.md

// Spots are four spans apart, so ties are common, and some pairs are just in reach or just out.
type Spot = Int where 0 <= it < 30
type Units = Int where 0 <= it <= 40
data Demand { braking: [(Spot, Units); 4], pulling: [(Spot, Units); 3] }

fn place_of(spot: Spot) -> Place {
  if spot < 15 { rose(spot * 4) } else { azure((spot - 15) * 4) }
}

// Goes through every pair, a distance at a time, and sends the least that meets the need.
fn plain_flows(wiring: Wiring, edit givers: List<Load>, edit takers: List<Load>) -> List<Flow> {
  var flows = List<Flow>()
  for hops in 0..=32 {
    for edit giver in givers {
      for edit taker in takers {
        if wiring.distance(giver.place, taker.place) != hops { continue }
        var units = 0
        while units < giver.units and units * (100 - hops) / 100 < taker.units { units += 1 }
        if units == 0 { continue }
        flows.push(flow(giver.place, taker.place, units, units * (100 - hops) / 100))
        giver.units -= units
        taker.units -= units * (100 - hops) / 100
      }
    }
  }

  flows
}

test "the dispatcher agrees with a plain one, beat after beat" (
  demands: [Demand; 6],
  switch: Spot,
  wheels: [(Spot, Bool); 3],
) {
  var network = two_lines()
  network.switches[place_of(switch)] = :open
  network.cables.push(Cable { from: rose(28), to: azure(28) })
  wiring = Wiring(network)

  // Each flywheel begins empty, or nearly full.
  var ledger = Ledger(), charges = Map<Place, Size>()
  for (spot, is_full) in wheels {
    charges[place_of(spot)] = if is_full { 1590 } else { 0 }
  }

  for place, charge in charges {
    ledger.store(place, Parcel { sent: charge, arrived: charge })
  }

  for demand in demands {
    var offers = demand.braking.map(((spot, units)) => load(place_of(spot), units))
    var needs = demand.pulling.map(((spot, units)) => load(place_of(spot), units))
    outcome = share(edit ledger, wiring, charges.keys(), offers, needs)

    // Of trains or flywheels that are equally near, the earlier line or post comes first.
    offers.sort_by(offer => (offer.place.line == :azure, offer.place.post, offer.units))
    needs.sort_by(need => (need.place.line == :azure, need.place.post, need.units))

    var room = charges.map((place, charge) => load(place, min(1600 - charge, 20)))
    var reserves = charges.map((place, charge) => load(place, min(charge, 20)))
    room.sort_by(wheel => (wheel.place.line == :azure, wheel.place.post))
    reserves.sort_by(wheel => (wheel.place.line == :azure, wheel.place.post))
    expect outcome.handed_over == plain_flows(wiring, edit offers, edit needs)
    expect outcome.stored == plain_flows(wiring, edit offers, edit room)
    expect outcome.released == plain_flows(wiring, edit reserves, edit needs)
    expect outcome.unclaimed == offers.filter(offer => offer.units > 0)
    for place, edit charge in charges {
      gained = outcome.stored.filter(one => one.to == place).sum(one => one.parcel.arrived)
      given = outcome.released.filter(one => one.from == place).sum(one => one.parcel.sent)
      charge = max(charge + gained - given - 1, 0)
      expect ledger.charge(place) == charge
    }
  }
}
