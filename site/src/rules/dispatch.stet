// Shares out the energy of one beat. Trains that are pulling away come first, then flywheels, and
// whatever is left scorches the ground.
import ./ledger { Ledger, Parcel, flywheel_capacity }
import ./place { Place }
import ./sharing {
  arrived_at, is_in_turn, is_nearest_first, is_shared_out, reserve_at, room_at, sent_from, units_at,
}
import ./wiring { Distance, Wiring }

// A flywheel takes in or gives out this much in a beat, which is less than one train makes.
pub const flywheel_power = 20

// A flywheel's bearings turn this much into heat in a beat.
pub const friction = 1

// Energy that's offered or wanted at a place.
pub data Load { place: Place, units: Size }

pub data Flow { from: Place, to: Place, parcel: Parcel }

pub data Outcome {
  handed_over: List<Flow>,
  stored: List<Flow>,
  released: List<Flow>,
  unclaimed: List<Load>,
}

pub spec fn total(loads: [Load]) -> Int { loads.sum(load => load.units) }

// All that braking trains gave up, wherever it went.
pub spec fn given_up(outcome: Outcome) -> Int {
  sent(outcome.handed_over) + sent(outcome.stored) + total(outcome.unclaimed)
}

pub spec fn are_connected(wiring: Wiring, flows: [Flow]) -> Bool {
  every flow in flows { wiring.distance(flow.from, flow.to) is not none }
}

pub fn share(
  edit ledger: Ledger,
  wiring: Wiring,
  flywheels: [Place],
  braking: List<Load>,
  pulling: List<Load>,
) -> Outcome {
  // All that the braking trains made goes in the ledger, and every train gets just what it needs.
  claim ledger.recovered == old ledger.recovered + total(braking)
  claim given_up(result) == total(braking)
  claim ledger.used + ledger.bought == old ledger.used + old ledger.bought + total(pulling)

  // Energy counts as used only if a flow delivered it, and flows stay in connected sections.
  claim ledger.used == old ledger.used + arrived(result.handed_over) + arrived(result.released)
  claim are_connected(wiring, result.handed_over)
  claim are_connected(wiring, result.stored) and are_connected(wiring, result.released)

  // Trains come first, then flywheels and then heat, and the nearest first each time.
  claim is_shared_out(result, wiring, flywheels, braking, pulling, old ledger, ledger)

  // Nothing scorches while a train within its reach goes short.
  claim every wasted in result.unclaimed {
    every place: Place {
      wiring.distance(wasted.place, place) is none
        or arrived_at(result.handed_over, place) == units_at(pulling, place)
    }
  }

  // Each flow is rounded down, so a flood of tiny ones could lose far more than 1% a hop.
  claim result.handed_over.size <= braking.size + pulling.size
  claim result.stored.size <= braking.size + flywheels.size
  claim result.released.size <= flywheels.size + pulling.size

  // Ties go by place, and not by how trains are listed, since a forecast lists them another way.
  var offers = braking.sorted_by(rank), needs = pulling.sorted_by(rank)
  prove every place: Place { units_at(offers, place) == units_at(braking, place) }
  prove every place: Place { units_at(needs, place) == units_at(pulling, place) }

  // Nor does it matter which flywheel was built first.
  wheels = flywheels.sorted_by(place => (Int(place.line), place.post))
  var room = wheels.map(place => at_flywheel(place, flywheel_capacity - ledger.charge(place)))
  var reserves = wheels.map(place => at_flywheel(place, ledger.charge(place)))
  prove every place: Place { units_at(room, place) == room_at(ledger, flywheels, place) }
  prove every place: Place {
    units_at(reserves, place) == reserve_at(ledger, flywheels, place)
  }

  handed_over = send(wiring, edit offers, edit needs)
  prove every from: Place {
    every to: Place {
      units_at(offers, from) == 0 or units_at(needs, to) == 0 or wiring.distance(from, to) is none
    }
  }

  stored = send(wiring, edit offers, edit room)
  released = send(wiring, edit reserves, edit needs)

  enter_handed_over(edit ledger, handed_over)
  enter_stored(edit ledger, stored)
  enter_released(edit ledger, released)
  enter_friction(edit ledger, flywheels)
  ledger.scorch(offers.sum(load => load.units))
  ledger.buy(needs.sum(load => load.units))
  unclaimed = offers.filter(offer => offer.units > 0)
  prove every wasted in unclaimed { units_at(offers, wasted.place) > 0 }
  prove every wasted in unclaimed {
    sent_from(handed_over, wasted.place) < units_at(braking, wasted.place)
  }

  Outcome { handed_over, stored, released, unclaimed }
}

// Whether just this much more has been recovered and used, with nothing more bought or scorched.
spec fn grew_by(after: Ledger, before: Ledger, recovered: Int, used: Int) -> Bool {
  after.recovered == before.recovered + recovered
    and after.used == before.used + used
    and after.bought == before.bought
    and after.scorched == before.scorched
}

pub fn enter_handed_over(edit ledger: Ledger, flows: [Flow]) {
  claim grew_by(ledger, old ledger, sent(flows), arrived(flows))
  claim every place: Place { ledger.charge(place) == (old ledger).charge(place) }

  for flow in flows { ledger.hand_over(flow.parcel) }
}

pub fn enter_stored(edit ledger: Ledger, flows: [Flow]) {
  claim grew_by(ledger, old ledger, sent(flows), 0)
  claim every place: Place {
    ledger.charge(place) == (old ledger).charge(place) + arrived_at(flows, place)
  }

  for flow in flows { ledger.store(flow.to, flow.parcel) }
}

fn enter_released(edit ledger: Ledger, flows: [Flow]) {
  claim grew_by(ledger, old ledger, 0, arrived(flows))
  claim every place: Place {
    ledger.charge(place) == (old ledger).charge(place) - sent_from(flows, place)
  }

  for flow in flows { ledger.release(flow.from, flow.parcel) }
}

fn enter_friction(edit ledger: Ledger, flywheels: [Place]) {
  claim grew_by(ledger, old ledger, 0, 0)
  claim every place: Place {
    ledger.charge(place)
      == max((old ledger).charge(place) - flywheels.count(other => other == place) * friction, 0)
  }

  for place in flywheels { ledger.run_down(place, friction) }
}

fn rank(load: Load) -> (Int, Int, Size) { (Int(load.place.line), load.place.post, load.units) }

fn at_flywheel(place: Place, units: Size) -> Load {
  Load { place, units: min(units, flywheel_power) }
}

spec fn sent(flows: [Flow]) -> Int { flows.sum(flow => flow.parcel.sent) }
pub spec fn arrived(flows: [Flow]) -> Int { flows.sum(flow => flow.parcel.arrived) }

// Moves as much as it can from givers to takers, over the shortest distances first.
fn send(wiring: Wiring, edit givers: List<Load>, edit takers: List<Load>) -> List<Flow> {
  claim are_connected(wiring, result)
  claim total(givers) + sent(result) == total(old givers)
  claim total(takers) + arrived(result) == total(old takers)
  claim every place: Place {
    units_at(givers, place) == units_at(old givers, place) - sent_from(result, place)
  }

  claim every place: Place {
    units_at(takers, place) == units_at(old takers, place) - arrived_at(result, place)
  }

  claim is_nearest_first(
    wiring,
    result,
    place => units_at(old givers, place),
    place => units_at(old takers, place),
  )
  claim result.size <= old (givers.size + takers.size)
  claim givers.size == old givers.size and takers.size == old takers.size

  var flows = List<Flow>()
  pairs = connected_pairs(wiring, givers, takers)
  for done, pair in pairs {
    invariant every place: Place {
      units_at(givers, place) == units_at(old givers, place) - sent_from(flows, place)
    }

    invariant every place: Place {
      units_at(takers, place) == units_at(old takers, place) - arrived_at(flows, place)
    }

    invariant is_in_turn(
      wiring,
      flows,
      place => units_at(old givers, place),
      place => units_at(old takers, place),
    )
    invariant flows.size
        + givers.count(load => load.units > 0)
        + takers.count(load => load.units > 0)
      <= old (givers.size + takers.size)

    // Each pair that has had its turn has nothing left to give, or needs nothing more.
    invariant is_drawn_down(givers, old givers) and is_drawn_down(takers, old takers)
    invariant every earlier in pairs[..done] {
      givers[earlier.giver].units == 0 or takers[earlier.taker].units == 0
    }

    // Whatever has gone from the givers and the takers is in a flow.
    invariant total(givers) + sent(flows) == total(old givers)
      and total(takers) + arrived(flows) == total(old takers)

    if givers[pair.giver].units == 0 or takers[pair.taker].units == 0 { continue }
    prove every offer in givers {
      every need in takers { is_no_nearer(wiring, offer, need, pair.distance) }
    }

    prove every from: Place {
      every to: Place {
        if units_at(givers, from) > 0
            and units_at(takers, to) > 0
            and wiring.distance(from, to) is some(hops) {
          hops >= pair.distance
        }
      }
    }

    parcel = parcel_for(givers[pair.giver].units, takers[pair.taker].units, pair.distance)
    flows.push(Flow { from: givers[pair.giver].place, to: takers[pair.taker].place, parcel })
    givers[pair.giver].units -= parcel.sent
    takers[pair.taker].units -= parcel.arrived
  }

  prove every offer in givers {
    every need in takers { is_no_nearer(wiring, offer, need, 33) }
  }

  prove every from: Place {
    every to: Place {
      units_at(givers, from) == 0 or units_at(takers, to) == 0 or wiring.distance(from, to) is none
    }
  }

  flows
}

spec fn is_no_nearer(wiring: Wiring, offer: Load, need: Load, hops: Int) -> Bool {
  if offer.units > 0
      and need.units > 0
      and wiring.distance(offer.place, need.place) is some(distance) {
    distance >= hops
  }
}

data Pair { giver: Size, taker: Size, distance: Distance }

// Whether these are the same loads, each with no more units than it had.
spec fn is_drawn_down(loads: [Load], before: [Load]) -> Bool {
  loads.size == before.size and every index, load in loads {
    load.place == before[index].place and load.units <= before[index].units
  }
}

// Each giver with each taker that it can reach, nearest first, unless either has no units. Looking
// up distances is most of a forecast's work, so each is looked up once.
fn connected_pairs(wiring: Wiring, givers: [Load], takers: [Load]) -> List<Pair> {
  claim every pair in result { is_connected_pair(wiring, givers, takers, pair) }
  claim every giver in 0..givers.size {
    every taker in 0..takers.size { is_listed(wiring, givers, takers, giver, taker, result) }
  }

  claim every later in 0..result.size {
    every earlier in 0..later { result[earlier].distance <= result[later].distance }
  }

  var pairs = List<Pair>()
  for giver, offer in givers {
    if offer.units == 0 { continue }
    for taker, need in takers {
      if need.units > 0 and wiring.charted_distance(offer.place, need.place) is some(distance) {
        pairs.push(Pair { giver, taker, distance })
      }
    }
  }

  pairs.sort_by_int(pair => pair.distance)
  pairs
}

spec fn is_connected_pair(wiring: Wiring, givers: [Load], takers: [Load], pair: Pair) -> Bool {
  pair.giver < givers.size
    and pair.taker < takers.size
    and wiring.distance(givers[pair.giver].place, takers[pair.taker].place) == pair.distance
}

spec fn is_listed(
  wiring: Wiring,
  givers: [Load],
  takers: [Load],
  giver: Size,
  taker: Size,
  pairs: [Pair],
) -> Bool {
  offer = givers.get(giver) else return true
  need = takers.get(taker) else return true
  if offer.units > 0
      and need.units > 0
      and wiring.distance(offer.place, need.place) is some(distance) {
    pairs.has(Pair { giver, taker, distance })
  }
}

// Each hop loses a hundredth of what's sent. A parcel uses up the offer or meets the need.
fn parcel_for(offered: Size, wanted: Size, distance: Distance) -> Parcel {
  claim result.sent <= offered and result.arrived <= wanted
  claim result.sent == offered or result.arrived == wanted
  claim result.arrived == result.sent * (100 - distance) / 100

  percent_kept = 100 - distance
  enough = (wanted * 100).ceil_div(percent_kept)
  if enough <= offered { return Parcel { sent: enough, arrived: wanted } }
  Parcel { sent: offered, arrived: offered * percent_kept / 100 }
}
