// What trains do, read straight from their timetables. Only claims use this.
import ./fleet { Train }
import ./forecast { Traffic }
import ./place { Place }
import ./dispatch { total }
import ./sharing { units_at }
import ./timetable { Beat, Timetable }

// A train's beat, some beats from now, if it waits out any hold that it has and gets no other.
pub spec fn beat_in(timetables: [Timetable], train: Train, ahead: Int) -> Beat? {
  beats = (try timetables.get(train.timetable)).beats
  held_for = if train.hold is some(hold) { hold.beats - train.waited } else { 0 }
  beats.get(
    (if ahead <= held_for { train.clock } else { train.clock + ahead - held_for }) % train.period
  )
}

// What these trains recover in one beat, either at one place or at all of them.
pub spec fn recovered(timetables: [Timetable], trains: [Train], ahead: Int, place: Place?) -> Int {
  trains.sum(train => {
    if beat_in(timetables, train, ahead) is some(beat) and (place is none or place == beat.place) {
      beat.motion.recovers()
    } else {
      0
    }
  })
}

pub spec fn needed(timetables: [Timetable], trains: [Train], ahead: Int, place: Place?) -> Int {
  trains.sum(train => {
    if beat_in(timetables, train, ahead) is some(beat) and (place is none or place == beat.place) {
      beat.motion.needs()
    } else {
      0
    }
  })
}

// Whether this is all that these trains offer and need in one beat, each where it is.
pub spec fn is_traffic_of(
  traffic: Traffic,
  timetables: [Timetable],
  trains: [Train],
  ahead: Int,
) -> Bool {
  total(traffic.braking) == recovered(timetables, trains, ahead, none)
    and total(traffic.pulling) == needed(timetables, trains, ahead, none)
    and every place: Place {
      units_at(traffic.braking, place) == recovered(timetables, trains, ahead, place)
        and units_at(traffic.pulling, place) == needed(timetables, trains, ahead, place)
    }
}
