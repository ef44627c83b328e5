// What trains do, read straight from their timetables. Only claims use this.
import ./dispatch { total }
import ./fleet { Train }
import ./forecast { Hold, Outlook, Traffic, is_justified }
import ./ledger { Ledger }
import ./place { Place }
import ./sharing { units_at }
import ./spacing { Sighting }
import ./timetable { Beat, Timetable, beats_per_second, dwell_beats }
import ./wiring { Wiring }

// A train's clock, some beats from now, if it waits out any hold that it has and gets no other.
spec fn clock_in(train: Train, ahead: Int) -> Int {
  held_for = if train.hold is some(hold) { hold.beats - train.waited } else { 0 }
  (if ahead <= held_for { train.clock } else { train.clock + ahead - held_for }) % train.period
}

pub spec fn beat_in(timetables: [Timetable], train: Train, ahead: Int) -> Beat? {
  (try timetables.get(train.timetable)).beats.get(clock_in(train, ahead))
}

// Whether a train's future, after one beat, is the rest of the future that it had before.
pub spec fn goes_as_expected(before: Train, after: Train) -> Bool {
  after.timetable == before.timetable
    and every ahead: Size { clock_in(after, ahead) == clock_in(before, ahead + 1) }
}

// What these trains recover in one beat, either at one place or at all of them.
pub spec fn recovered(timetables: [Timetable], trains: [Train], ahead: Int, place: Place?) -> Int {
  trains.sum(train => {
    if beat_in(timetables, train, ahead) is some(beat) and (place is none or place == beat.place) {
      beat.motion.recovers()
    } else {
      0
    }
  })
}

pub spec fn needed(timetables: [Timetable], trains: [Train], ahead: Int, place: Place?) -> Int {
  trains.sum(train => {
    if beat_in(timetables, train, ahead) is some(beat) and (place is none or place == beat.place) {
      beat.motion.needs()
    } else {
      0
    }
  })
}

// Whether this is all that these trains offer and need in one beat, each where it is.
pub spec fn is_traffic_of(
  traffic: Traffic,
  timetables: [Timetable],
  trains: [Train],
  ahead: Int,
) -> Bool {
  total(traffic.braking) == recovered(timetables, trains, ahead, none)
    and total(traffic.pulling) == needed(timetables, trains, ahead, none)
    and every place: Place {
      units_at(traffic.braking, place) == recovered(timetables, trains, ahead, place)
        and units_at(traffic.pulling, place) == needed(timetables, trains, ahead, place)
    }
}

pub spec fn have_same_traffic(timetables: [Timetable], trains: [Train], others: [Train]) -> Bool {
  every place: Place? {
    recovered(timetables, trains, 0, place) == recovered(timetables, others, 0, place)
      and needed(timetables, trains, 0, place) == needed(timetables, others, 0, place)
  }
}

// Whether each timetable has a train for every 18 whole seconds of its round trip, and at least
// one.
pub spec fn is_fully_served(timetables: [Timetable], trains: [Train]) -> Bool {
  every number, timetable in timetables {
    trains.count(train => train.timetable == number) == max(timetable.beats.size / 180, 1)
  }
}

// ## Outlooks

// A train as it was before this beat's holds were decided.
pub spec fn undecided(train: Train) -> Train {
  if train.waited == 0 { Train { ..train, hold: none } } else { train }
}

// Whether an outlook for this train among the rest, from this ledger on, justifies the hold.
pub spec fn is_forecast_for(
  hold: Hold,
  train: Train,
  rest: [Train],
  timetables: [Timetable],
  wiring: Wiring,
  flywheels: [Place],
  ledger: Ledger,
) -> Bool {
  opaque

  any outlook: Outlook {
    identical(outlook.ledger, ledger)
      and outlook.flywheels == flywheels
      and is_outlook_of(outlook, timetables, train, rest)
      and is_justified(hold, outlook, wiring, outlook.others.size - outlook.journey.size)
  }
}

pub spec fn is_outlook_of(
  outlook: Outlook,
  timetables: [Timetable],
  train: Train,
  rest: [Train],
) -> Bool {
  is_journey_of(outlook.journey, timetables, train)
    and is_future_of(outlook.others, timetables, rest)
    and is_future_of(outlook.timetable, timetables, [train])
    and outlook.timetable.size == outlook.others.size
}

// Whether this is what these trains do in each beat, from the next one on.
pub spec fn is_future_of(future: [Traffic], timetables: [Timetable], trains: [Train]) -> Bool {
  every beat, traffic in future { is_traffic_of(traffic, timetables, trains, beat + 1) }
}

// A journey is the whole run to the next stop, or 3 seconds of a run that takes 15 or more.
pub spec fn is_journey_of(journey: [Traffic], timetables: [Timetable], train: Train) -> Bool {
  is_whole_run =
    runs_for(timetables, train, journey.size) and is_standing(timetables, train, journey.size + 1)
  is_start_of_long_run = journey.size == 30 and runs_for(timetables, train, 150)
  is_future_of(journey, timetables, [train]) and (is_whole_run or is_start_of_long_run)
}

pub spec fn runs_for(timetables: [Timetable], train: Train, beats: Int) -> Bool {
  every ahead in 1..=beats { not is_standing(timetables, train, ahead) }
}

spec fn is_standing(timetables: [Timetable], train: Train, ahead: Int) -> Bool {
  beat_in(timetables, train, ahead)?.motion is some(:standing(_))
}

// ## Stands

// For how many beats a train has stood at its platform, or 0 if it's moving.
pub spec fn stood(timetables: [Timetable], train: Train) -> Int {
  if beat_in(timetables, train, 0)?.motion is some(:standing(left)) {
    dwell_beats - left + train.waited
  } else {
    0
  }
}

// In one beat, `stood` goes up by just one for a train that stands, so it times the whole stand.
// That never outlasts the usual stand by more than the limit.
pub spec fn is_timed(timetables: [Timetable], before: Train, after: Train, limit: Int) -> Bool {
  if is_standing(timetables, after, 0) {
    stood(timetables, after) == stood(timetables, before) + 1
      and stood(timetables, after) <= dwell_beats + limit * beats_per_second
  }
}

// Whether a train at this beat could be the one that was seen: it's at the same post and faces the
// same way, or else no train there did and it may have been turned round.
pub spec fn takes_over_from(beat: Beat, was: Sighting, seen: [Sighting]) -> Bool {
  was.beat.place == beat.place
    and (was.beat.direction == beat.direction or not any other in seen {
      other.beat.place == beat.place and other.beat.direction == beat.direction
    })
}

// After an edit, a train is no earlier in its call than the one that it takes over from. If it's
// standing, it has stood for at least as long.
pub spec fn carries_on(timetables: [Timetable], train: Train, seen: [Sighting]) -> Bool {
  beat = beat_in(timetables, train, 0) else return false
  every was in seen {
    if takes_over_from(beat, was, seen) {
      beat.stage() >= was.beat.stage()
        and if beat.motion is :standing(_) and was.beat.motion is :standing(left) {
          stood(timetables, train) >= dwell_beats - left + was.waited
        }
    }
  }
}

pub spec fn are_sightings_of(seen: [Sighting], timetables: [Timetable], trains: [Train]) -> Bool {
  seen.size == trains.size and every index, was in seen {
    identical(some(was.beat), beat_in(timetables, trains[index], 0))
      and was.waited == trains[index].waited
  }
}
