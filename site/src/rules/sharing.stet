// What it means to share energy out, nearest first. Only the dispatcher's claims use this, and it
// shares no code with the dispatcher.
import ./dispatch { Flow, Load }
import ./place { Place }
import ./wiring { Wiring }

pub spec fn units_at(loads: [Load], place: Place) -> Int {
  claim result >= 0
  claim (result > 0) == any load in loads { load.place == place and load.units > 0 }

  loads.sum(load => if load.place == place { load.units } else { 0 })
}

pub spec fn sent_from(flows: [Flow], place: Place) -> Int {
  flows.sum(flow => if flow.from == place { flow.parcel.sent } else { 0 })
}

pub spec fn arrived_at(flows: [Flow], place: Place) -> Int {
  flows.sum(flow => if flow.to == place { flow.parcel.arrived } else { 0 })
}

// No place gives more than it offered or gets more than it wanted, the flows are in turn, and
// nothing is left that could still make the 32 hops or fewer to where it's wanted.
pub spec fn is_nearest_first(
  wiring: Wiring,
  flows: [Flow],
  offered: fn(Place) -> Int,
  wanted: fn(Place) -> Int,
) -> Bool {
  is_within = every place: Place {
    sent_from(flows, place) <= offered(place) and arrived_at(flows, place) <= wanted(place)
  }

  is_within
    and is_in_turn(wiring, flows, offered, wanted)
    and is_none_nearer(wiring, flows, offered, wanted, 33)
}

// Each flow goes no further than any other could have at its turn, and loses 1% for each hop.
pub spec fn is_in_turn(
  wiring: Wiring,
  flows: [Flow],
  offered: fn(Place) -> Int,
  wanted: fn(Place) -> Int,
) -> Bool {
  every turn, flow in flows {
    wiring.distance(flow.from, flow.to) is some(hops)
      and flow.parcel.arrived == flow.parcel.sent * (100 - hops) / 100
      and is_none_nearer(wiring, flows[..turn], offered, wanted, hops)
  }
}

// After these flows, all that's still offered is at least this far from all that's still wanted.
spec fn is_none_nearer(
  wiring: Wiring,
  flows: [Flow],
  offered: fn(Place) -> Int,
  wanted: fn(Place) -> Int,
  hops: Int,
) -> Bool {
  every from: Place {
    every to: Place {
      if sent_from(flows, from) < offered(from) and arrived_at(flows, to) < wanted(to) {
        if wiring.distance(from, to) is some(distance) { distance >= hops }
      }
    }
  }
}
