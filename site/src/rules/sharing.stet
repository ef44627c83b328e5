// What it means to share energy out, nearest first. Only claims use this, and it shares no code
// with the dispatcher.
import ./dispatch { Flow, Load, Outcome, flywheel_power, friction, total }
import ./ledger { Ledger, flywheel_capacity }
import ./place { Place }
import ./wiring { Wiring }

// Whether this is a right outcome for one beat's loads, and the ledger was changed to match.
pub spec fn is_shared_out(
  outcome: Outcome,
  wiring: Wiring,
  flywheels: [Place],
  braking: [Load],
  pulling: [Load],
  before: Ledger,
  after: Ledger,
) -> Bool {
  Outcome { handed_over, stored, released, unclaimed } = outcome
  feeds_trains_first = is_nearest_first(
    wiring,
    handed_over,
    place => units_at(braking, place),
    place => units_at(pulling, place),
  )
  stores_what_is_spare = is_nearest_first(
    wiring,
    stored,
    place => units_at(braking, place) - sent_from(handed_over, place),
    place => room_at(before, flywheels, place),
  )
  releases_what_is_missing = is_nearest_first(
    wiring,
    released,
    place => reserve_at(before, flywheels, place),
    place => units_at(pulling, place) - arrived_at(handed_over, place),
  )
  scorches_the_rest = after.scorched == before.scorched + total(unclaimed) and every place: Place {
    units_at(unclaimed, place)
      == units_at(braking, place) - sent_from(handed_over, place) - sent_from(stored, place)
  }

  uses_what_arrived =
    after.used == before.used + (handed_over + released).sum(flow => flow.parcel.arrived)
  keeps_each_charge = every place: Place {
    charge = before.charge(place) + arrived_at(stored, place) - sent_from(released, place)
    after.charge(place) == max(charge - flywheels.count(other => other == place) * friction, 0)
  }

  feeds_trains_first
    and stores_what_is_spare
    and releases_what_is_missing
    and scorches_the_rest
    and uses_what_arrived
    and keeps_each_charge
}

// What the flywheel at a place could take in or give out in one beat, or 0 if there's none.
pub spec fn room_at(ledger: Ledger, flywheels: [Place], place: Place) -> Int {
  room = min(flywheel_capacity - ledger.charge(place), flywheel_power)
  flywheels.sum(other => if other == place { room } else { 0 })
}

pub spec fn reserve_at(ledger: Ledger, flywheels: [Place], place: Place) -> Int {
  reserve = min(ledger.charge(place), flywheel_power)
  flywheels.sum(other => if other == place { reserve } else { 0 })
}

pub spec fn units_at(loads: [Load], place: Place) -> Int {
  claim result >= 0
  claim (result > 0) == any load in loads { load.place == place and load.units > 0 }

  loads.sum(load => if load.place == place { load.units } else { 0 })
}

pub spec fn sent_from(flows: [Flow], place: Place) -> Int {
  flows.sum(flow => if flow.from == place { flow.parcel.sent } else { 0 })
}

pub spec fn arrived_at(flows: [Flow], place: Place) -> Int {
  flows.sum(flow => if flow.to == place { flow.parcel.arrived } else { 0 })
}

// No place gives more than it offered or gets more than it wanted, the flows are in turn, and
// nothing is left that could still make the 32 hops or fewer to where it's wanted.
pub spec fn is_nearest_first(
  wiring: Wiring,
  flows: [Flow],
  offered: fn(Place) -> Int,
  wanted: fn(Place) -> Int,
) -> Bool {
  is_within = every place: Place {
    sent_from(flows, place) <= offered(place) and arrived_at(flows, place) <= wanted(place)
  }

  is_within
    and is_in_turn(wiring, flows, offered, wanted)
    and is_none_nearer(wiring, flows, offered, wanted, 33)
}

// Each flow goes no further than any other could have at its turn, and loses 1% for each hop.
pub spec fn is_in_turn(
  wiring: Wiring,
  flows: [Flow],
  offered: fn(Place) -> Int,
  wanted: fn(Place) -> Int,
) -> Bool {
  every turn, flow in flows {
    wiring.distance(flow.from, flow.to) is some(hops)
      and flow.parcel.arrived == flow.parcel.sent * (100 - hops) / 100
      and is_none_nearer(wiring, flows[..turn], offered, wanted, hops)
  }
}

// After these flows, all that's still offered is at least this far from all that's still wanted.
spec fn is_none_nearer(
  wiring: Wiring,
  flows: [Flow],
  offered: fn(Place) -> Int,
  wanted: fn(Place) -> Int,
  hops: Int,
) -> Bool {
  every from: Place {
    every to: Place {
      if sent_from(flows, from) < offered(from) and arrived_at(flows, to) < wanted(to) {
        if wiring.distance(from, to) is some(distance) { distance >= hops }
      }
    }
  }
}
