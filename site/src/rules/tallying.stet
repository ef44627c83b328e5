// What play would give on a map and a limit, and which stop each part of that counts for. Only
// claims use this, and it shares only the railway with a trial.
import ./dispatch { Load, Outcome }
import ./fleet { Train }
import ./kept { Kept }
import ./place { Place }
import ./plan { Plan }
import ./railway { Railway }
import ./report { Row, Tally }
import ./running { beat_in }
import ./timetable { timetables_for }

// The railway after this many beats from a reload.
pub spec fn played(tried: Kept, beats: Int) -> Railway? {
  if beats <= 0 { return started(tried) }
  (try stepped(try played(tried, beats - 1))).0
}

// To a proof, these two are none if the railway doesn't return.
fn started(tried: Kept) -> Railway? { Railway(tried.plan, tried.limit) }

pub fn stepped(take railway: Railway) -> (Railway, Outcome)? {
  outcome = railway.step()
  (railway, outcome)
}

pub spec data Count { scorched: Int = 0, holds: Int = 0, seconds_held: Int = 0 }

pub spec fn count_of(tally: Tally) -> Count {
  Count { scorched: tally.scorched, holds: tally.holds, seconds_held: tally.seconds_held }
}

pub spec fn sum_of(rows: [Row]) -> Count {
  Count {
    scorched: rows.sum(row => row.tally.scorched),
    holds: rows.sum(row => row.tally.holds),
    seconds_held: rows.sum(row => row.tally.seconds_held),
  }
}

// Whether each stop has a row with just what counts for it, and nothing is left out of them all.
pub spec fn are_rows_for(rows: [Row], tried: Kept, beats: Int) -> Bool {
  rows.size == tried.plan.stops.size
    and counted(tried, beats, none) == sum_of(rows)
    and every index, row in rows {
      row.stop == tried.plan.stops[index] and counted(tried, beats, index) == count_of(row.tally)
    }
}

// What one stop's row says, or with none, what they all add up to.
pub spec fn listed(rows: [Row], stop: Int?) -> Count {
  index = stop else return sum_of(rows)
  count_of(rows.get(index)?.tally else Tally {})
}

pub spec fn have_same_stops(rows: [Row], others: [Row]) -> Bool {
  rows.size == others.size and every index, row in rows { row.stop == others[index].stop }
}

// All that counts for one of the plan's stops in this many beats, or with none, all that there is.
pub spec fn counted(tried: Kept, beats: Int, stop: Int?) -> Count? {
  if beats <= 0 { return Count {} }
  before = try counted(tried, beats - 1, stop)
  (railway, outcome) = try stepped(try played(tried, beats - 1))
  Count {
    scorched: before.scorched + scorched_by(railway.plan, outcome.unclaimed, stop),
    holds: before.holds + holds_at(railway, railway.fleet.trains, stop),
    seconds_held: before.seconds_held + seconds_at(railway, railway.fleet.trains, stop),
  }
}

pub spec fn scorched_by(plan: Plan, unclaimed: [Load], stop: Int?) -> Int {
  unclaimed.sum(load => if counts_for(plan, load.place, stop) { load.units } else { 0 })
}

pub spec fn holds_at(railway: Railway, trains: [Train], stop: Int?) -> Int {
  trains.count(train => is_newly_held(railway, train, stop))
}

pub spec fn seconds_at(railway: Railway, trains: [Train], stop: Int?) -> Int {
  trains.sum(train => if is_newly_held(railway, train, stop) {
    (train.hold?.beats else 0) / 10
  } else {
    0
  })
}

spec fn is_newly_held(railway: Railway, train: Train, stop: Int?) -> Bool {
  beat = beat_in(timetables_for(railway.plan), train, 0) else return false
  train.waited == 0 and train.hold is not none and counts_for(railway.plan, beat.place, stop)
}

// Whether this is the nearest stop along the place's own line, with a tie going to the earlier
// post.
pub spec fn counts_for(plan: Plan, place: Place, stop: Int?) -> Bool {
  index = stop else return true
  own = plan.stops.get(index)?.place else return false
  own.line == place.line and every other_index, other in plan.stops {
    if other.place.line == place.line {
      (near, far) = (spans(plan, place, own.post), spans(plan, place, other.place.post))
      near < far
        or (near == far
          and (own.post < other.place.post
            or (own.post == other.place.post and index <= other_index)))
    }
  }
}

spec fn spans(plan: Plan, from: Place, to: Int) -> Int {
  direct = (from.post - to).abs()
  track = plan.network.tracks.get(from.line) else return direct
  if track.is_ring { min(direct, track.posts.size - direct) } else { direct }
}
