// Plays a map for ten minutes on a railway of its own, and keeps a tally for each stop.
import ./dispatch { Load }
import ./kept { Kept }
import ./place { Place }
import ./plan { Plan }
import ./railway { Railway }
import ./report { Report, Row }
import ./tallying {
  Count, are_rows_for, counts_for, have_same_stops, holds_at, listed, played, scorched_by,
  seconds_at, sum_of,
}
import ./timetable { beats_per_second }

pub const trial_beats = 6000

// `rows` are in the order of the plan's stops.
pub type Trial { tried: Kept, railway: Railway, beats: Size = 0, rows: List<Row> }
  claim identical(played(@tried, @beats), some(@railway)) and identical(@railway.plan, @tried.plan)
  claim are_rows_for(@rows, @tried, @beats) and @railway.ledger.scorched == sum_of(@rows).scorched

pub fn Trial.new(tried: Kept) -> Trial {
  require not tried.plan.stops.is_empty()
  claim identical(result.tried, tried)

  Trial {
    tried,
    railway: Railway(tried.plan, tried.limit),
    rows: tried.plan.stops.map(stop => Row { stop }),
  }
}

// Plays on to this beat, and gives the report if that's the last.
pub fn Trial.play_to(edit self, beat: Int) -> Report? {
  require @beats <= beat <= trial_beats
  claim identical(@tried, old @tried) and (result is none) == (beat < 6000)
  claim if result is some(report) { identical(report.tried, @tried) }

  while @beats < beat { @beat() }
  if beat < trial_beats { return none }
  Report(@tried, @railway.ledger, @rows)
}

fn Trial.beat(edit self) {
  outcome = @railway.step()
  prove @railway.ledger.scorched
    == old @railway.ledger.scorched + scorched_by(@railway.plan, outcome.unclaimed, none)
  @beats += 1
  count_scorches(edit @rows, @railway.plan, outcome.unclaimed)
  count_holds(edit @rows, @railway)
}

fn count_scorches(edit rows: List<Row>, plan: Plan, unclaimed: [Load]) {
  claim have_same_stops(rows, old rows)
  claim every stop: Int? {
    before = listed(old rows, stop)
    listed(rows, stop)
      == Count { ..before, scorched: before.scorched + scorched_by(plan, unclaimed, stop) }
  }

  for load in unclaimed {
    rows[nearest_stop(plan, load.place)].tally.scorched += load.units
  }
}

// A hold is counted whole, in the beat that it's given.
fn count_holds(edit rows: List<Row>, railway: Railway) {
  spec trains = railway.fleet.trains
  claim have_same_stops(rows, old rows)
  claim every stop: Int? {
    before = listed(old rows, stop)
    listed(rows, stop) == Count {
      ..before,
      holds: before.holds + holds_at(railway, trains, stop),
      seconds_held: before.seconds_held + seconds_at(railway, trains, stop),
    }
  }

  for train in railway.fleet.trains {
    if train.waited == 0 and train.hold is some(hold) {
      edit tally = rows[nearest_stop(railway.plan, railway.beat_of(train).place)].tally
      tally.holds += 1
      tally.seconds_held += hold.beats / beats_per_second
    }
  }
}

// The nearest stop along a place's own line. A tie goes to the earlier post.
fn nearest_stop(plan: Plan, place: Place) -> Size {
  claim every index: Int { counts_for(plan, place, index) == (index == result) }

  track = plan.network.track(place.line)
  post = plan.stop_posts(place.line).min_by(post => track.spans_between(post, place.post))
    else panic("a line has stops")
  plan.stops.find_where(stop => stop.place == Place { ..place, post })
    else panic("it's a stop's post")
}
