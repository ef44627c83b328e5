// One round trip of a line, beat by beat. Every train on the line follows it, so a train's future
// can be looked up.
import ./place { Line, Place }
import ./plan { Plan }
import ./track { Track }

pub const beats_per_second = 10
pub const dwell_beats = 35

// A train gains or loses one step of speed in each beat. At a speed of 1 it takes 120 beats to
// cover a span.
pub const top_speed = 30
const steps_per_span = 120

// Above this speed, the motors are working as hard as they can.
const full_power_speed = 8

pub type Motion =
  | standing(beats_left: Size)
  | pulling(speed: Size)
  | coasting
  | braking(speed: Size)

// The energy that a train needs in this beat.
pub fn Motion.needs(self) -> Size {
  if self is :pulling(speed) { 5 * min(speed, full_power_speed) } else { 0 }
}

// Braking recovers four fifths of what pulling away took.
pub fn Motion.recovers(self) -> Size {
  if self is :braking(speed) { 4 * min(speed, full_power_speed) } else { 0 }
}

// The train goes from `along` to `along + advance`, in posts. Its `direction` is 1 toward the later
// posts, and otherwise -1.
pub data Beat { place: Place, along: F32, advance: F32, direction: Int, motion: Motion }

// How far a train has got with its call at this post. That's 0 while it's short of the post, then
// one more for each beat of the usual stand, and one more again once it's leaving.
pub fn Beat.stage(self) -> Int {
  if @motion is :standing(left) { return dwell_beats - left }
  if (@along - @along.round()) * F32(@direction) < 0 { 0 } else { dwell_beats + 1 }
}

pub type Timetable { pub readonly line: Line, pub readonly beats: List<Beat> } where beats.size > 0
  claim every clock, beat in @beats {
    may_follow(beat.motion, @beats[(clock + 1) % @beats.size].motion)
  }

// A stand begins with all of its beats to go, and counts them down one by one.
pub spec fn may_follow(motion: Motion, next: Motion) -> Bool {
  match (motion, next) {
    (:standing(left), :standing(next_left)) => left < dwell_beats and next_left == left - 1
    (:standing(left), _) => left == 0
    (_, :standing(next_left)) => next_left == dwell_beats - 1
    else => true
  }
}

// Whether these begin with a whole stand, end on the move, and count down every stand.
spec fn are_whole_legs(motions: [Motion]) -> Bool {
  motions.is_empty()
    or (motions[0] == :standing(dwell_beats - 1)
      and motions[motions.size - 1] is not :standing(_)
      and every index in 1..motions.size { may_follow(motions[index - 1], motions[index]) })
}

// Trains shuttle from end to end. A ring has two timetables instead, one for each way round.
pub fn timetables_for(plan: Plan) -> List<Timetable> {
  var timetables = List<Timetable>()

  // Holds are decided in this order, so it mustn't depend on which line was drawn first.
  for line in Line.all {
    track = plan.network.tracks.get(line) else continue
    stops = plan.stop_posts(line)
    if track.is_ring {
      lap = stops + [stops[0] + track.span_count()]
      timetables.push(calling_at(line, track, lap))
      timetables.push(calling_at(line, track, lap.reversed()))
    } else {
      timetables.push(calling_at(line, track, stops + stops.reversed()[1..]))
    }
  }

  timetables
}

fn calling_at(line: Line, track: Track, calls: [Int]) -> Timetable {
  var beats = List<Beat>()
  for leg in 1..calls.size {
    invariant are_whole_legs(beats.map(beat => beat.motion))

    spec earlier = beats
    (from, to) = (calls[leg - 1], calls[leg])
    moves = moves_over((to - from).abs())

    // The steps are stretched a little, so that the train comes to rest exactly at the stop.
    step_length = F32(to - from) / F32(moves.sum(move => move.speed))
    var steps = 0
    for done, move in moves {
      invariant beats.map(beat => beat.motion)
        == earlier.map(beat => beat.motion) + moves[..done].map(other => other.motion)

      along = F32(from) + F32(steps) * step_length
      beats.push(Beat {
        place: Place { line, post: along.round().to_int_clamped() % track.posts.size },
        along,
        advance: F32(move.speed) * step_length,
        direction: if to > from { 1 } else { -1 },
        motion: move.motion,
      })

      steps += move.speed
    }
  }

  Timetable { line, beats }
}

data Move { motion: Motion, speed: Int }

// A wait at one stop, and the run to the next. On a short run the train never reaches top speed.
fn moves_over(spans: Size) -> List<Move> {
  claim result.size > dwell_beats
  claim every index, move in result {
    if index < dwell_beats {
      move.motion == :standing(dwell_beats - 1 - index)
    } else {
      move.motion is not :standing(_)
    }
  }

  steps = spans * steps_per_span
  var peak = top_speed
  while peak * (peak + 1) > steps { peak -= 1 }

  var moves = List<Move>()
  for left in reverse 0..dwell_beats { moves.push(Move { motion: :standing(left), speed: 0 }) }
  for speed in 1..=peak { moves.push(Move { motion: :pulling(speed), speed }) }
  for _ in 0..(steps - peak * (peak + 1)) / peak {
    moves.push(Move { motion: :coasting, speed: peak })
  }

  for speed in reverse 1..=peak { moves.push(Move { motion: :braking(speed), speed }) }
  moves
}

// The time in this timetable at which a train is most nearly doing what `beat` says.
pub fn Timetable.clock_nearest(self, beat: Beat) -> Size {
  clocks = List.filled_by(@beats.size, clock => clock)
  clocks.min_by(clock => unlikeness(@beats[clock], beat)) else panic("a timetable has beats")
}

fn unlikeness(a: Beat, b: Beat) -> (Bool, Int, Int, Bool) {
  // On a ring, `along` may be a whole lap out, so only its fraction is compared.
  apart = a.along - b.along
  thousandths = ((apart - apart.round()).abs() * 1000).to_int_clamped()
  (
    a.direction != b.direction,
    (a.place.post - b.place.post).abs(),
    thousandths,
    a.motion != b.motion,
  )
}

// Whether a train that's doing this belongs here. Only its direction tells a ring's two apart.
pub fn Timetable.could_have(self, beat: Beat) -> Bool {
  beat.place.line == @line and @beats.any(own => own.direction == beat.direction)
}
