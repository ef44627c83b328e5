// A plan with trains running on it. This is all of the world that the rules are about.
import ./dispatch { Load, Outcome }
import ./fleet { Fleet, HoldLimit, Train, is_fair_to_all, runs_to }
import ./forecast { Outlook, Traffic }
import ./ledger { Ledger }
import ./place { Place }
import ./plan { Plan }
import ./running {
  are_sightings_of, beat_in, carries_on, is_timed, is_traffic_of, needed, recovered,
}
import ./sharing { is_shared_out }
import ./spacing { Sighting }
import ./timetable { Beat, Timetable, beats_per_second, timetables_for, top_speed }
import ./wiring { Wiring, is_wired_for }

const longest_journey = 15 * beats_per_second

pub type Railway {
  pub readonly plan: Plan,
  pub readonly wiring: Wiring,
  pub readonly fleet: Fleet,
  pub readonly ledger: Ledger,
  timetables: List<Timetable>,
}
  // The wiring and the timetables are always those of the plan as it stands.
  claim is_wired_for(@wiring, @plan.network)
  claim identical(@timetables, timetables_for(@plan))
  claim every train in @fleet.trains { runs_to(train, @timetables) }
  // Energy is stored only where there's a flywheel.
  claim every place: Place { @ledger.charge(place) == 0 or @plan.flywheels.has(place) }

pub fn Railway.new(take plan: Plan, limit: HoldLimit) -> Railway {
  claim identical(result.plan, plan) and result.fleet.limit == limit
  claim result.ledger.recovered == 0

  timetables = timetables_for(plan)
  fleet = Fleet(spacing.trains_for(timetables, []), limit)
  Railway { wiring: Wiring(plan.network), plan, fleet, ledger: Ledger(), timetables }
}

// Trains stay where they are. Their holds are dropped, since the forecasts were for the old plan.
pub fn Railway.replan(edit self, take plan: Plan) {
  claim identical(@plan, plan) and @fleet.limit == old @fleet.limit

  // Every hold is dropped, and no stand starts again or loses count of its beats.
  claim every train in @fleet.trains { train.hold is none }
  claim every train in @fleet.trains { carries_on(@timetables, train, old @sightings()) }

  // No energy is made or lost. All that can happen is that stored energy becomes heat.
  claim (@ledger.recovered, @ledger.used) == old (@ledger.recovered, @ledger.used)
  claim @ledger.stored() + @ledger.heat() == old (@ledger.stored() + @ledger.heat())

  // A flywheel that's moved or erased loses all its charge, and the others keep theirs.
  claim every place: Place {
    is_vacated = (old @plan).flywheels.has(place) and not plan.flywheels.has(place)
    @ledger.charge(place) == (if is_vacated { 0 } else { (old @ledger).charge(place) })
  }

  seen = @sightings()
  for done, place in @plan.flywheels {
    invariant every other: Place {
      is_stopped = @plan.flywheels[..done].has(other) and not plan.flywheels.has(other)
      @ledger.charge(other) == (if is_stopped { 0 } else { (old @ledger).charge(other) })
    }

    if not plan.flywheels.has(place) { @ledger.stop_flywheel(place) }
  }

  @timetables = timetables_for(plan)
  @fleet = Fleet(spacing.trains_for(@timetables, seen), @fleet.limit)
  if plan.network != @wiring.network { @wiring = Wiring(plan.network) }
  @plan = plan
}

fn Railway.sightings(self) -> List<Sighting> {
  claim are_sightings_of(result, @timetables, @fleet.trains)

  @fleet.trains.map(train => Sighting { beat: @beat_of(train), waited: train.waited })
}

pub fn Railway.set_hold_limit(edit self, limit: HoldLimit) {
  claim @fleet.limit == limit
  claim identical(@plan, old @plan) and identical(@ledger, old @ledger)

  // A hold that's now too long is dropped. Nothing else about any train changes.
  claim @fleet.trains == (old @fleet.trains).map(train => {
    if (train.hold?.beats else 0) > limit * beats_per_second {
      Train { ..train, hold: none }
    } else {
      train
    }
  })

  @fleet = Fleet(@fleet.trains, limit)
}

// What a train is doing now, or will be doing some beats from now if it gets no further hold.
pub fn Railway.beat_of(self, train: Train, ahead: Int = 0) -> Beat {
  claim identical(some(result), beat_in(@timetables, train, ahead))

  still_to_wait = if train.hold is some(hold) { hold.beats - train.waited } else { 0 }
  @timetables[train.timetable].beats[(train.clock + max(ahead - still_to_wait, 0)) % train.period]
}

// What all the trains recover in the current beat.
pub spec fn Railway.recovering(self) -> Int { recovered(@timetables, @fleet.trains, 0, none) }

// Runs one beat, and returns where its energy went.
pub fn Railway.step(edit self) -> ignorable Outcome {
  claim is_fair_to_all(old @fleet, @fleet) and identical(@plan, old @plan)

  claim every index, train in @fleet.trains {
    is_timed(@timetables, (old @fleet.trains)[index], train, @fleet.limit)
  }

  // The ledger gets just what the trains recover in this beat, and each gets just what it needs.
  spec before = old @ledger
  claim @ledger.recovered == before.recovered + @recovering()
  claim @ledger.used + @ledger.bought
    == before.used + before.bought + needed(@timetables, @fleet.trains, 0, none)

  // That's shared out from where the trains are, over this plan's wiring and among its flywheels.
  claim is_shared_out(
    result,
    @wiring,
    @plan.flywheels,
    before,
    @ledger,
    place => recovered(@timetables, @fleet.trains, 0, place),
    place => needed(@timetables, @fleet.trains, 0, place),
  )

  @fleet.advance()
  now = @traffic(@fleet.trains, 0)
  outcome = dispatch.share(edit @ledger, @wiring, @plan.flywheels, now.braking, now.pulling)

  // A forecast begins with the next beat, so it needs the flywheels as this one leaves them.
  for index in 0..@fleet.trains.size {
    invariant is_fair_to_all(old @fleet, @fleet)

    train = @fleet.trains[index]
    if train.waited > 0 or @beat_of(train).motion != :standing(0) { continue }
    most_beats = min(@fleet.limit * beats_per_second, spacing.slack(@fleet.trains, index))
    hold = forecast.decide(@outlook(index, most_beats), @wiring, most_beats) else continue
    @fleet.hold(index, hold)
  }

  outcome
}

fn Railway.outlook(self, index: Size, most_beats: Int) -> Outlook {
  var rest = copy @fleet.trains
  journey = @journey(rest.remove(index))
  others = List.filled_by(max(most_beats, 0) + journey.size, beat => @traffic(rest, beat + 1))
  Outlook { ledger: @ledger, flywheels: @plan.flywheels, others, journey }
}

// A train's run to its next stop. If that's too far off to forecast, it's only the pulling away.
fn Railway.journey(self, train: Train) -> List<Traffic> {
  var journey = List<Traffic>()
  for ahead in 1..=longest_journey {
    if @beat_of(train, ahead).motion is :standing(_) { return journey }
    journey.push(@traffic([train], ahead))
  }

  journey[..top_speed]
}

fn Railway.traffic(self, trains: [Train], ahead: Int) -> Traffic {
  claim is_traffic_of(result, @timetables, trains, ahead)

  var traffic = Traffic {}
  for done, train in trains {
    invariant is_traffic_of(traffic, @timetables, trains[..done], ahead)

    Beat { place, motion, .. } = @beat_of(train, ahead)
    if motion is :braking(_) {
      traffic.braking.push(Load { place, units: motion.recovers() })
    }

    if motion is :pulling(_) { traffic.pulling.push(Load { place, units: motion.needs() }) }
  }

  traffic
}
