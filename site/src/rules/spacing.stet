// Keeps the trains of one timetable apart, so that none ever has to wait for another.
import ./fleet { Train, runs_to }
import ./timetable { Beat, Timetable }

// These are the times between one train and the next, in beats.
pub const least_headway = 90
const usual_headway = 180

// How long a train could be held before the one behind came too close.
pub fn slack(trains: [Train], index: Size) -> Int {
  train = trains[index]
  var headway: Int = train.period
  for other_index, other in trains {
    if other_index == index or other.timetable != train.timetable { continue }
    headway = min(headway, (train.clock - other.clock).floor_mod(train.period))
  }

  headway - least_headway
}

// Trains for new timetables, as near as can be to where the old ones were `seen`.
pub fn trains_for(timetables: [Timetable], seen: [Beat]) -> List<Train> {
  claim every train in result { runs_to(train, timetables) }

  var trains = List<Train>()
  for number, timetable in timetables {
    for clock in clocks_for(timetable, seen.filter(beat => timetable.could_have(beat))) {
      trains.push(Train { timetable: number, period: timetable.beats.size, clock })
    }
  }

  trains
}

// A line is spaced out afresh if it's new, or if its trains would now be too close together.
fn clocks_for(timetable: Timetable, seen: [Beat]) -> List<Size> {
  period = timetable.beats.size
  kept = seen.map(beat => timetable.clock_nearest(beat)).sorted()
  if not kept.is_empty() and are_apart(kept, period) { return kept }

  // Each line starts at its own time, or all of their first trains would pull away together.
  first = kept.first() else (Int(timetable.line) * 27)
  count = max(period / usual_headway, 1)
  List.filled_by(count, train => (first + train * period / count) % period)
}

fn are_apart(clocks: [Size], period: Size) -> Bool {
  var behind = clocks[clocks.size - 1] - period
  for clock in clocks {
    if clock - behind < least_headway { return false }
    behind = clock
  }

  true
}
