// The trains, and the limit on how long a station may hold one.
import ./forecast { Hold }
import ./running { goes_as_expected }
import ./timetable { Timetable, beats_per_second }

pub type HoldLimit = Int where 0 <= it <= 8  // This is in seconds.

// `clock` is the train's beat in its timetable, which has `period` beats in all. `waited` counts
// the beats for which that clock has stood still.
pub data Train { timetable: Size, period: Size, clock: Size, waited: Size = 0, hold: Hold? = none }
  where clock < period

// A train is on one of these timetables, and is held or has waited only at the very end of a stand.
pub spec fn runs_to(train: Train, timetables: [Timetable]) -> Bool {
  Timetable { beats, .. } = timetables.get(train.timetable) else return false
  train.period == beats.size
    and ((train.hold is none and train.waited == 0) or beats[train.clock].motion == :standing(0))
    and if train.hold is some(hold) { train.waited <= hold.beats }
}

fn Train.advanced(self) -> Train {
  claim if @hold is none or @waited <= (@hold?.beats else 0) { goes_as_expected(self, result) }

  if @hold is some(hold) and @waited < hold.beats { return Train { ..self, waited: @waited + 1 } }
  Train { timetable: @timetable, period: @period, clock: (@clock + 1) % @period }
}

pub type Fleet { pub readonly trains: List<Train>, pub readonly limit: HoldLimit }
  claim every train in @trains {
    if train.hold is some(hold) { hold.beats <= @limit * beats_per_second }
  }

// If any hold is too long, they're all dropped. A shorter one might save nothing, and the forecasts
// for the others counted on it.
pub fn Fleet.new(trains: [Train], limit: HoldLimit) -> Fleet {
  claim result.limit == limit

  if trains.all(train => (train.hold?.beats else 0) <= limit * beats_per_second) {
    return Fleet { trains, limit }
  }

  Fleet { trains: trains.map(train => Train { ..train, hold: none }), limit }
}

// In one beat a train either moves on, or it's held for a saving and is still within the limit.
pub spec fn is_fair_beat(before: Train, after: Train, limit: Int) -> Bool {
  has_moved = after.clock == (before.clock + 1) % before.period and after.waited == 0
  has_waited = after.clock == before.clock and after.waited == before.waited + 1
  has_saving = before.hold is some(hold) and hold.saving > 0
  has_moved or (has_waited and has_saving and after.waited <= limit * beats_per_second)
}

pub spec fn is_fair_to_all(before: Fleet, after: Fleet) -> Bool {
  after.limit == before.limit
    and after.trains.size == before.trains.size
    and every index in 0..after.trains.size {
      is_fair_beat(before.trains[index], after.trains[index], before.limit)
    }
}

pub fn Fleet.advance(edit self) {
  claim is_fair_to_all(old self, self)

  @trains = @trains.map(train => train.advanced())
}

pub fn Fleet.hold(edit self, index: Size, hold: Hold) {
  proved require hold.beats <= @limit * beats_per_second

  @trains[index].hold = hold
}
