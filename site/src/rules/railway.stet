// A plan with trains running on it. This is all of the world that the rules are about.
import ./dispatch { Load, Outcome }
import ./fleet { Fleet, HoldLimit, Train, is_fair_to_all }
import ./forecast { Outlook, Traffic }
import ./ledger { Ledger }
import ./place { Place }
import ./plan { Plan }
import ./spacing
import ./timetable { Beat, Timetable, beats_per_second, timetables_for, top_speed }
import ./wiring { Wiring }

const longest_journey = 15 * beats_per_second

pub type Railway {
  pub readonly plan: Plan,
  pub readonly wiring: Wiring,
  pub readonly fleet: Fleet,
  pub readonly ledger: Ledger,
  timetables: List<Timetable>,
}

pub fn Railway.new(take plan: Plan, limit: HoldLimit) -> Railway {
  timetables = timetables_for(plan)
  fleet = Fleet(spacing.trains_for(timetables, []), limit)
  Railway { wiring: Wiring(plan.network), plan, fleet, ledger: Ledger(), timetables }
}

// Trains stay where they are. Their holds are dropped, since the forecasts were for the old plan.
pub fn Railway.replan(edit self, take plan: Plan) {
  // No energy is made or lost. All that can happen is that stored energy becomes heat.
  claim (@ledger.recovered, @ledger.used) == old (@ledger.recovered, @ledger.used)
  claim @ledger.stored() + @ledger.heat() == old (@ledger.stored() + @ledger.heat())

  // A flywheel that's moved or erased loses all its charge, and the others keep theirs.
  claim every place: Place {
    is_vacated = (old @plan).flywheels.has(place) and not plan.flywheels.has(place)
    @ledger.charge(place) == (if is_vacated { 0 } else { (old @ledger).charge(place) })
  }

  for done, place in @plan.flywheels {
    invariant every other: Place {
      is_stopped = @plan.flywheels[..done].has(other) and not plan.flywheels.has(other)
      @ledger.charge(other) == (if is_stopped { 0 } else { (old @ledger).charge(other) })
    }

    if not plan.flywheels.has(place) { @ledger.stop_flywheel(place) }
  }

  seen = @fleet.trains.map(train => @beat_of(train))
  @timetables = timetables_for(plan)
  @fleet = Fleet(spacing.trains_for(@timetables, seen), @fleet.limit)
  if plan.network != @wiring.network { @wiring = Wiring(plan.network) }
  @plan = plan
}

pub fn Railway.set_hold_limit(edit self, limit: HoldLimit) {
  claim @fleet.limit == limit

  @fleet = Fleet(@fleet.trains, limit)
}

// What a train is doing now, or will be doing some beats from now if it gets no further hold.
pub fn Railway.beat_of(self, train: Train, ahead: Int = 0) -> Beat {
  still_to_wait = if train.hold is some(hold) { hold.beats - train.waited } else { 0 }
  @timetables[train.timetable].beats[(train.clock + max(ahead - still_to_wait, 0)) % train.period]
}

// Runs one beat, and returns where its energy went.
pub fn Railway.step(edit self) -> ignorable Outcome {
  claim is_fair_to_all(old @fleet, @fleet)

  @fleet.advance()
  for index in 0..@fleet.trains.size {
    invariant is_fair_to_all(old @fleet, @fleet)

    train = @fleet.trains[index]
    if train.waited > 0 or @beat_of(train).motion != :standing(0) { continue }
    most_beats = min(@fleet.limit * beats_per_second, spacing.slack(@fleet.trains, index))
    hold = forecast.decide(@outlook(index, most_beats), @wiring, most_beats) else continue
    @fleet.hold(index, hold)
  }

  now = @traffic(0, none)
  dispatch.share(edit @ledger, @wiring, @plan.flywheels, now.braking, now.pulling)
}

fn Railway.outlook(self, index: Size, most_beats: Int) -> Outlook {
  journey = @journey(@fleet.trains[index])
  others = List.filled_by(max(most_beats, 0) + journey.size, beat => @traffic(beat + 1, index))
  Outlook { ledger: @ledger, flywheels: @plan.flywheels, others, journey }
}

// A train's run to its next stop. If that's too far off to forecast, it's only the pulling away.
fn Railway.journey(self, train: Train) -> List<Traffic> {
  var journey = List<Traffic>()
  for ahead in 1..=longest_journey {
    beat = @beat_of(train, ahead)
    if beat.motion is :standing(_) { return journey }
    var traffic = Traffic {}
    add_load(edit traffic, beat)
    journey.push(traffic)
  }

  journey[..top_speed]
}

fn Railway.traffic(self, ahead: Int, left_out: Size?) -> Traffic {
  var traffic = Traffic {}
  for index, train in @fleet.trains {
    if left_out != index { add_load(edit traffic, @beat_of(train, ahead)) }
  }

  traffic
}

fn add_load(edit traffic: Traffic, beat: Beat) {
  Beat { place, motion, .. } = beat
  if motion is :braking(_) {
    traffic.braking.push(Load { place, units: motion.recovers() })
  }

  if motion is :pulling(_) { traffic.pulling.push(Load { place, units: motion.needs() }) }
}
