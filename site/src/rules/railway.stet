// A plan with trains running on it. This is all of the world that the rules are about.
import ./dispatch { Load, Outcome }
import ./fleet { Fleet, HoldLimit, Train, is_fair_to_all, runs_to }
import ./forecast { Hold, Outlook, Traffic }
import ./ledger { Ledger }
import ./place { Place }
import ./plan { Plan }
import ./running {
  are_sightings_of, beat_in, carries_on, goes_as_expected, have_same_traffic, is_forecast_for,
  is_fully_served, is_future_of, is_journey_of, is_outlook_of, is_timed, is_traffic_of, needed,
  recovered, runs_for, undecided,
}
import ./sharing { is_shared_out }
import ./spacing { Sighting }
import ./timetable { Beat, Timetable, beats_per_second, timetables_for, top_speed }
import ./wiring { Wiring, is_wired_for }

const longest_journey = 15 * beats_per_second

pub type Railway {
  pub readonly plan: Plan,
  pub readonly wiring: Wiring,
  pub readonly fleet: Fleet,
  pub readonly ledger: Ledger,
  timetables: List<Timetable>,
}
  // The wiring and the timetables are always those of the plan as it stands.
  claim is_wired_for(@wiring, @plan.network)
  claim identical(@timetables, timetables_for(@plan))
  claim every train in @fleet.trains { runs_to(train, @timetables) }
  // The plan alone decides how many trains there are, however it was arrived at.
  claim is_fully_served(@timetables, @fleet.trains)
  // Energy is stored only where there's a flywheel.
  claim every place: Place { @ledger.charge(place) == 0 or @plan.flywheels.has(place) }

pub fn Railway.new(take plan: Plan, limit: HoldLimit) -> Railway {
  claim identical(result.plan, plan) and result.fleet.limit == limit
  claim result.ledger.recovered == 0

  timetables = timetables_for(plan)
  fleet = Fleet(spacing.trains_for(timetables, []), limit)
  Railway { wiring: Wiring(plan.network), plan, fleet, ledger: Ledger(), timetables }
}

// Trains stay as near as they can to where they are. Their holds are dropped, since the forecasts
// were for the old plan.
pub fn Railway.replan(edit self, take plan: Plan) {
  claim identical(@plan, plan) and @fleet.limit == old @fleet.limit

  // Every hold is dropped, and no stand starts again or loses count of its beats.
  claim every train in @fleet.trains { train.hold is none }
  claim every train in @fleet.trains { carries_on(@timetables, train, old @sightings()) }

  // No energy is made or lost. All that can happen is that stored energy becomes heat.
  claim (@ledger.recovered, @ledger.used) == old (@ledger.recovered, @ledger.used)
  claim @ledger.stored() + @ledger.heat() == old (@ledger.stored() + @ledger.heat())

  // A flywheel that's moved or erased loses all its charge, and the others keep theirs.
  claim every place: Place {
    is_vacated = (old @plan).flywheels.has(place) and not plan.flywheels.has(place)
    @ledger.charge(place) == (if is_vacated { 0 } else { (old @ledger).charge(place) })
  }

  seen = @sightings()
  for done, place in @plan.flywheels {
    invariant every other: Place {
      is_stopped = @plan.flywheels[..done].has(other) and not plan.flywheels.has(other)
      @ledger.charge(other) == (if is_stopped { 0 } else { (old @ledger).charge(other) })
    }

    if not plan.flywheels.has(place) { @ledger.stop_flywheel(place) }
  }

  @timetables = timetables_for(plan)
  @fleet = Fleet(spacing.trains_for(@timetables, seen), @fleet.limit)
  if plan.network != @wiring.network { @wiring = Wiring(plan.network) }
  @plan = plan
}

fn Railway.sightings(self) -> List<Sighting> {
  claim are_sightings_of(result, @timetables, @fleet.trains)

  @fleet.trains.map(train => Sighting { beat: @beat_of(train), waited: train.waited })
}

pub fn Railway.set_hold_limit(edit self, limit: HoldLimit) {
  claim @fleet.limit == limit
  claim identical(@plan, old @plan) and identical(@ledger, old @ledger)

  // No train is left waiting on a forecast that the new limit has made untrue.
  claim @fleet.trains == old @fleet.trains or every train in @fleet.trains { train.hold is none }

  // Holds are dropped only if one is too long, and nothing else about any train changes.
  spec before = old @fleet.trains
  claim if any train in before { (train.hold?.beats else 0) > limit * beats_per_second } {
    @fleet.trains == before.map(train => Train { ..train, hold: none })
  } else {
    @fleet.trains == before
  }

  @fleet = Fleet(@fleet.trains, limit)
}

// What a train is doing now, or will be doing some beats from now if it gets no further hold.
pub fn Railway.beat_of(self, train: Train, ahead: Int = 0) -> Beat {
  claim identical(some(result), beat_in(@timetables, train, ahead))

  still_to_wait = if train.hold is some(hold) { hold.beats - train.waited } else { 0 }
  @timetables[train.timetable].beats[(train.clock + max(ahead - still_to_wait, 0)) % train.period]
}

// What all the trains recover in the current beat.
pub spec fn Railway.recovering(self) -> Int { recovered(@timetables, @fleet.trains, 0, none) }

// Runs one beat, and returns where its energy went.
pub fn Railway.step(edit self) -> ignorable Outcome {
  claim is_fair_to_all(old @fleet, @fleet) and identical(@plan, old @plan)

  // No stand outlasts the usual one by more than the limit, counting from the train's arrival.
  claim every index, train in @fleet.trains {
    is_timed(@timetables, (old @fleet.trains)[index], train, @fleet.limit)
  }

  // A train has either the hold that it had before, or one that was forecast for it just now.
  claim every index, train in @fleet.trains {
    if train.waited > 0 {
      train.hold == (old @fleet.trains)[index].hold
    } else {
      @is_forecast(index, @fleet.trains.map(undecided))
    }
  }

  // But for new holds, each train does just what any forecast expected of it.
  claim every index, train in @fleet.trains {
    goes_as_expected((old @fleet.trains)[index], undecided(train))
  }

  // The ledger gets just what the trains recover in this beat, and each gets just what it needs.
  spec before = old @ledger
  claim @ledger.recovered == before.recovered + @recovering()
  claim dispatch.given_up(result) == @recovering()
  claim @ledger.used + @ledger.bought
    == before.used + before.bought + needed(@timetables, @fleet.trains, 0, none)

  // That's shared out from where the trains are, over this plan's wiring and among its flywheels.
  claim any now: Traffic {
    is_traffic_of(now, @timetables, @fleet.trains, 0)
      and is_shared_out(result, @wiring, @plan.flywheels, now.braking, now.pulling, before, @ledger)
  }

  @fleet.advance()
  spec moved = @fleet.trains
  prove every index, train in moved {
    is_timed(@timetables, (old @fleet.trains)[index], train, @fleet.limit)
  }

  now = @traffic(@fleet.trains, 0)
  outcome = dispatch.share(edit @ledger, @wiring, @plan.flywheels, now.braking, now.pulling)

  // A forecast begins with the next beat, so it needs the flywheels as this one leaves them.
  @decide_holds()
  outcome
}

// Each train that has just come to the end of its stand is considered once, in turn.
fn Railway.decide_holds(edit self) {
  proved require every train in @fleet.trains { train.waited > 0 or train.hold is none }
  spec before = old @fleet.trains
  claim identical(self, Railway { ..old self, fleet: @fleet }) and @fleet.limit == old @fleet.limit
  claim @fleet.trains.map(undecided) == before
  claim every index in 0..before.size { @is_forecast(index, before) }
  claim have_same_traffic(@timetables, @fleet.trains, before)

  for index in 0..@fleet.trains.size {
    invariant @fleet.limit == old @fleet.limit and @fleet.trains.map(undecided) == before
    invariant @fleet.trains[index..] == before[index..]
    invariant every other in 0..index { @is_forecast(other, before) }
    invariant have_same_traffic(@timetables, @fleet.trains, before)

    train = @fleet.trains[index]
    if train.waited > 0 or @beat_of(train).motion != :standing(0) { continue }
    spec earlier = @fleet.trains
    prove earlier.without(index) == earlier[..index] + before[index + 1..]
    @fleet.hold(index, @best_hold(index) else continue)
    prove every other in 0..=index { @fleet.trains[..other] == earlier[..other] }
  }
}

// Whether a train's hold, if it's new in this beat, was forecast for that train at this moment. The
// trains after it in the list were still as they were `before` any of this beat's holds.
spec fn Railway.is_forecast(self, index: Size, before: [Train]) -> Bool {
  train = @fleet.trains.get(index) else return false
  if train.waited == 0 and train.hold is some(hold) {
    index < before.size
      and is_forecast_for(
        hold,
        before[index],
        @fleet.trains[..index] + before[index + 1..],
        @timetables,
        @wiring,
        @plan.flywheels,
        @ledger,
      )
  }
}

fn Railway.best_hold(self, index: Size) -> Hold? {
  claim if result is some(hold) {
    hold.beats <= @fleet.limit * beats_per_second
      and is_forecast_for(
        hold,
        @fleet.trains[index],
        @fleet.trains.without(index),
        @timetables,
        @wiring,
        @plan.flywheels,
        @ledger,
      )
  }

  most_beats = min(@fleet.limit * beats_per_second, spacing.slack(@fleet.trains, index))
  forecast.decide(@outlook(index, most_beats), @wiring, most_beats)
}

fn Railway.outlook(self, index: Size, most_beats: Int) -> Outlook {
  claim identical(result.ledger, @ledger) and result.flywheels == @plan.flywheels
  claim is_outlook_of(result, @timetables, @fleet.trains[index], @fleet.trains.without(index))
  claim result.others.size - result.journey.size >= most_beats

  var rest = copy @fleet.trains
  train = rest.remove(index)
  journey = @journey(train)
  others = List.filled_by(max(most_beats, 0) + journey.size, beat => @traffic(rest, beat + 1))
  timetable = List.filled_by(others.size, beat => @traffic([train], beat + 1))
  Outlook { ledger: @ledger, flywheels: @plan.flywheels, others, journey, timetable }
}

// A train's run to its next stop. If that's too far off to forecast, it's only the pulling away.
fn Railway.journey(self, train: Train) -> List<Traffic> {
  claim is_journey_of(result, @timetables, train)

  var journey = List<Traffic>()
  for ahead in 1..longest_journey + 1 {
    invariant journey.size == ahead - 1 and runs_for(@timetables, train, journey.size)
    invariant is_future_of(journey, @timetables, [train])

    if @beat_of(train, ahead).motion is :standing(_) { return journey }
    journey.push(@traffic([train], ahead))
  }

  journey[..top_speed]
}

fn Railway.traffic(self, trains: [Train], ahead: Int) -> Traffic {
  claim is_traffic_of(result, @timetables, trains, ahead)

  var traffic = Traffic {}
  for done, train in trains {
    invariant is_traffic_of(traffic, @timetables, trains[..done], ahead)

    Beat { place, motion, .. } = @beat_of(train, ahead)
    if motion is :braking(_) {
      traffic.braking.push(Load { place, units: motion.recovers() })
    }

    if motion is :pulling(_) { traffic.pulling.push(Load { place, units: motion.needs() }) }
  }

  traffic
}
