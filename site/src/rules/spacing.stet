// Keeps the trains of one timetable apart, so that none ever has to wait for another.
import ./fleet { Train, runs_to }
import ./running { carries_on, is_fully_served, takes_over_from }
import ./timetable { Beat, Timetable }

// These are the times between one train and the next, in beats.
pub const least_headway = 90
const usual_headway = 180

// How long a train could be held before the one behind came too close.
pub fn slack(trains: [Train], index: Size) -> Int {
  train = trains[index]
  var headway: Int = train.period
  for other_index, other in trains {
    if other_index == index or other.timetable != train.timetable { continue }
    headway = min(headway, (train.clock - other.clock).floor_mod(train.period))
  }

  headway - least_headway
}

// What a train was doing when the map changed, and for how many beats it had been held.
pub data Sighting { beat: Beat, waited: Size } where waited == 0 or beat.motion == :standing(0)

// Trains for new timetables, as near as can be to where the old ones were `seen`.
pub fn trains_for(timetables: [Timetable], seen: [Sighting]) -> List<Train> {
  claim every train in result { runs_to(train, timetables) and train.hold is none }
  claim every train in result { carries_on(timetables, train, seen) }
  claim is_fully_served(timetables, result)

  var trains = List<Train>()
  for number, timetable in timetables {
    invariant every train in trains { carries_on(timetables, train, seen) }
    invariant every train in trains { train.timetable < number }

    for done, clock in clocks_for(timetable, seen) {
      invariant trains.count(train => train.timetable == number) == done

      waited = waited_by(timetable.beats[clock], seen)
      trains.push(Train { timetable: number, period: timetable.beats.size, clock, waited })
    }
  }

  trains
}

// A train that's let go by an edit keeps its count of the beats for which it was held.
fn waited_by(beat: Beat, seen: [Sighting]) -> Size {
  claim result == 0 or beat.motion == :standing(0)
  claim if beat.motion == :standing(0) {
    every was in seen {
      if takes_over_from(beat, was, seen) { was.waited <= result }
    }
  }

  if beat.motion != :standing(0) { return 0 }
  at_platform(beat, seen).map(was => was.waited).max() else 0
}

// A line keeps the trains that it had, with more or fewer if its round trip now calls for that.
// It's spaced out afresh if it's new, or if they'd be too close together.
fn clocks_for(timetable: Timetable, seen: [Sighting]) -> List<Size> {
  claim every clock in result { repeats_nothing(timetable, clock, seen) }
  claim result.size == max(timetable.beats.size / usual_headway, 1)

  period = timetable.beats.size
  count = max(period / usual_headway, 1)
  var kept = seen
    .filter(was => timetable.could_have(was.beat))
    .map(was => resumed(timetable, timetable.clock_nearest(was.beat), seen))
    .sorted()

  // The train that follows most closely is withdrawn, and a new one goes in the widest gap.
  while kept.size > count {
    closest = gaps_in(kept, period).min_by(gap => gap.beats) else panic("there are trains")
    _ = kept.remove(closest.after)
  }

  while kept.size < count and gaps_in(kept, period).max_by(gap => gap.beats) is some(widest) {
    kept.push(resumed(timetable, kept[widest.after] + widest.beats / 2, seen))
    kept.sort()
  }

  if not kept.is_empty() and gaps_in(kept, period).all(gap => gap.beats >= least_headway) {
    return kept
  }

  // Each line starts at its own time, or all of their first trains would pull away together.
  first = kept.first() else (Int(timetable.line) * 27)
  List.filled_by(count, train => resumed(timetable, first + train * period / count, seen))
}

// The time from one of a sorted list of clocks to the next, or from the last round to the first.
data Gap { after: Size, beats: Int }

fn gaps_in(clocks: [Size], period: Size) -> List<Gap> {
  List.filled_by(clocks.size, after => {
    Gap { after, beats: (clocks.get(after + 1) else (clocks[0] + period)) - clocks[after] }
  })
}

// The first time from `clock` on that doesn't repeat any of a call that was seen. Without this, a
// train that's put a hair short of its platform would stand there, and could be held, all over
// again.
fn resumed(timetable: Timetable, clock: Size, seen: [Sighting]) -> Size {
  claim repeats_nothing(timetable, result, seen)

  period = timetable.beats.size
  for later in clock..clock + period {
    beat = timetable.beats[later % period]
    if at_platform(beat, seen).all(was => was.beat.stage() <= beat.stage()) {
      return later % period
    }
  }

  panic("a train that's pulling away repeats nothing")
}

spec fn repeats_nothing(timetable: Timetable, clock: Size, seen: [Sighting]) -> Bool {
  beat = timetable.beats.get(clock) else return false
  every was in seen {
    if takes_over_from(beat, was, seen) { was.beat.stage() <= beat.stage() }
  }
}

// The trains that were at this beat's place and facing its way. If none was, it may be one that has
// been turned round, so it's any that were there.
fn at_platform(beat: Beat, seen: [Sighting]) -> List<Sighting> {
  here = seen.filter(was => was.beat.place == beat.place)
  facing = here.filter(was => was.beat.direction == beat.direction)
  if facing.is_empty() { here } else { facing }
}
