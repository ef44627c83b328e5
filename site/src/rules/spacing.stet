// Keeps the trains of one timetable apart, so that none ever has to wait for another.
import ./fleet { Train, runs_to }
import ./running { carries_on, takes_over_from }
import ./timetable { Beat, Timetable }

// These are the times between one train and the next, in beats.
pub const least_headway = 90
const usual_headway = 180

// How long a train could be held before the one behind came too close.
pub fn slack(trains: [Train], index: Size) -> Int {
  train = trains[index]
  var headway: Int = train.period
  for other_index, other in trains {
    if other_index == index or other.timetable != train.timetable { continue }
    headway = min(headway, (train.clock - other.clock).floor_mod(train.period))
  }

  headway - least_headway
}

// What a train was doing when the map changed, and for how many beats it had been held.
pub data Sighting { beat: Beat, waited: Size } where waited == 0 or beat.motion == :standing(0)

// Trains for new timetables, as near as can be to where the old ones were `seen`.
pub fn trains_for(timetables: [Timetable], seen: [Sighting]) -> List<Train> {
  claim every train in result { runs_to(train, timetables) and train.hold is none }
  claim every train in result { carries_on(timetables, train, seen) }

  var trains = List<Train>()
  for number, timetable in timetables {
    invariant every train in trains { carries_on(timetables, train, seen) }

    for clock in clocks_for(timetable, seen) {
      waited = waited_by(timetable.beats[clock], seen)
      trains.push(Train { timetable: number, period: timetable.beats.size, clock, waited })
    }
  }

  trains
}

// A train that's let go by an edit keeps its count of the beats for which it was held.
fn waited_by(beat: Beat, seen: [Sighting]) -> Size {
  claim result == 0 or beat.motion == :standing(0)
  claim if beat.motion == :standing(0) {
    every was in seen {
      if takes_over_from(beat, was, seen) { was.waited <= result }
    }
  }

  if beat.motion != :standing(0) { return 0 }
  at_platform(beat, seen).map(was => was.waited).max() else 0
}

// A line is spaced out afresh if it's new, or if its trains would now be too close together.
fn clocks_for(timetable: Timetable, seen: [Sighting]) -> List<Size> {
  claim every clock in result { repeats_nothing(timetable, clock, seen) }

  period = timetable.beats.size
  kept = seen
    .filter(was => timetable.could_have(was.beat))
    .map(was => resumed(timetable, timetable.clock_nearest(was.beat), seen))
    .sorted()
  if not kept.is_empty() and are_apart(kept, period) { return kept }

  // Each line starts at its own time, or all of their first trains would pull away together.
  first = kept.first() else (Int(timetable.line) * 27)
  count = max(period / usual_headway, 1)
  List.filled_by(count, train => resumed(timetable, first + train * period / count, seen))
}

// The first time from `clock` on that doesn't repeat any of a call that was seen. Without this, a
// train that's put a hair short of its platform would stand there, and could be held, all over
// again.
fn resumed(timetable: Timetable, clock: Size, seen: [Sighting]) -> Size {
  claim repeats_nothing(timetable, result, seen)

  period = timetable.beats.size
  for later in clock..clock + period {
    beat = timetable.beats[later % period]
    if at_platform(beat, seen).all(was => was.beat.stage() <= beat.stage()) {
      return later % period
    }
  }

  panic("a train that's pulling away repeats nothing")
}

spec fn repeats_nothing(timetable: Timetable, clock: Size, seen: [Sighting]) -> Bool {
  beat = timetable.beats.get(clock) else return false
  every was in seen {
    if takes_over_from(beat, was, seen) { was.beat.stage() <= beat.stage() }
  }
}

// The trains that were at this beat's place and facing its way. If none was, it may be one that has
// been turned round, so it's any that were there.
fn at_platform(beat: Beat, seen: [Sighting]) -> List<Sighting> {
  here = seen.filter(was => was.beat.place == beat.place)
  facing = here.filter(was => was.beat.direction == beat.direction)
  if facing.is_empty() { here } else { facing }
}

fn are_apart(clocks: [Size], period: Size) -> Bool {
  var behind = clocks[clocks.size - 1] - period
  for clock in clocks {
    if clock - behind < least_headway { return false }
    behind = clock
  }

  true
}
