// What trains do, read straight from their timetables. Only claims use this.
import ./fleet { Train }
import ./forecast { Traffic }
import ./place { Place }
import ./dispatch { total }
import ./sharing { units_at }
import ./spacing { Sighting }
import ./timetable { Beat, Timetable, beats_per_second, dwell_beats }

// A train's beat, some beats from now, if it waits out any hold that it has and gets no other.
pub spec fn beat_in(timetables: [Timetable], train: Train, ahead: Int) -> Beat? {
  beats = (try timetables.get(train.timetable)).beats
  held_for = if train.hold is some(hold) { hold.beats - train.waited } else { 0 }
  beats.get(
    (if ahead <= held_for { train.clock } else { train.clock + ahead - held_for }) % train.period
  )
}

// What these trains recover in one beat, either at one place or at all of them.
pub spec fn recovered(timetables: [Timetable], trains: [Train], ahead: Int, place: Place?) -> Int {
  trains.sum(train => {
    if beat_in(timetables, train, ahead) is some(beat) and (place is none or place == beat.place) {
      beat.motion.recovers()
    } else {
      0
    }
  })
}

pub spec fn needed(timetables: [Timetable], trains: [Train], ahead: Int, place: Place?) -> Int {
  trains.sum(train => {
    if beat_in(timetables, train, ahead) is some(beat) and (place is none or place == beat.place) {
      beat.motion.needs()
    } else {
      0
    }
  })
}

// Whether this is all that these trains offer and need in one beat, each where it is.
pub spec fn is_traffic_of(
  traffic: Traffic,
  timetables: [Timetable],
  trains: [Train],
  ahead: Int,
) -> Bool {
  total(traffic.braking) == recovered(timetables, trains, ahead, none)
    and total(traffic.pulling) == needed(timetables, trains, ahead, none)
    and every place: Place {
      units_at(traffic.braking, place) == recovered(timetables, trains, ahead, place)
        and units_at(traffic.pulling, place) == needed(timetables, trains, ahead, place)
    }
}

// ## Stands

// For how many beats a train has stood at its platform, or 0 if it's moving.
pub spec fn stood(timetables: [Timetable], train: Train) -> Int {
  if beat_in(timetables, train, 0)?.motion is some(:standing(left)) {
    dwell_beats - left + train.waited
  } else {
    0
  }
}

// In one beat, `stood` goes up by just one for a train that stands, so it times the whole stand.
// That never outlasts the usual stand by more than the limit.
pub spec fn is_timed(timetables: [Timetable], before: Train, after: Train, limit: Int) -> Bool {
  if beat_in(timetables, after, 0)?.motion is some(:standing(_)) {
    stood(timetables, after) == stood(timetables, before) + 1
      and stood(timetables, after) <= dwell_beats + limit * beats_per_second
  }
}

// Whether a train at this beat could be the one that was seen: it's at the same post and faces the
// same way, or else no train there did and it may have been turned round.
pub spec fn takes_over_from(beat: Beat, was: Sighting, seen: [Sighting]) -> Bool {
  was.beat.place == beat.place
    and (was.beat.direction == beat.direction or not any other in seen {
      other.beat.place == beat.place and other.beat.direction == beat.direction
    })
}

// After an edit, a train is no earlier in its call than the one that it takes over from. If it's
// standing, it has stood for at least as long.
pub spec fn carries_on(timetables: [Timetable], train: Train, seen: [Sighting]) -> Bool {
  beat = beat_in(timetables, train, 0) else return false
  every was in seen {
    if takes_over_from(beat, was, seen) {
      beat.stage() >= was.beat.stage()
        and if beat.motion is :standing(_) and was.beat.motion is :standing(left) {
          stood(timetables, train) >= dwell_beats - left + was.waited
        }
    }
  }
}

pub spec fn are_sightings_of(seen: [Sighting], timetables: [Timetable], trains: [Train]) -> Bool {
  seen.size == trains.size and every index, was in seen {
    identical(some(was.beat), beat_in(timetables, trains[index], 0))
      and was.waited == trains[index].waited
  }
}
