import ./samples { level_track, two_line_plan }

fn departures(timetable: Timetable) -> List<Int> {
  timetable.beats.filter(beat => beat.motion == :standing(0)).map(beat => beat.place.post)
}

test "a train calls at every stop, out and back, and never jumps" {
  timetable = timetables_for(two_line_plan())[0]
  expect departures(timetable) == [2, 15, 29, 43, 57, 43, 29, 15]
  for clock, beat in timetable.beats {
    next = timetable.beats[(clock + 1) % timetable.beats.size]
    expect (beat.along + beat.advance - next.along).abs() < 0.001 and beat.advance.abs() < 0.26
  }
}

test "a ring has trains both ways round" {
  var plan = Plan()
  plan.add_line(Track { ..level_track(42, 0), is_ring: true })
  timetables = timetables_for(plan)
  expect timetables.size == 2
  expect departures(timetables[0]) == [0, 14, 28] and departures(timetables[1]) == [0, 28, 14]
}

test "every run recovers four fifths of what it took" {
  moves = moves_over(each(5..160))
  expect moves.sum(move => move.motion.recovers()) * 5 == moves.sum(move => move.motion.needs()) * 4
}

expect moves_over(13).sum(move => move.motion.recovers()) == 848

test "a beat is nearest to itself" {
  timetable = timetables_for(two_line_plan())[0]
  for clock in 0..timetable.beats.size by 7 {
    expect timetable.clock_nearest(timetable.beats[clock]) == clock
  }
}

test "a train recovers energy just when it's slowing, and needs it just when it's speeding up" {
  track = level_track(160, 0)
  beats = calling_at(:rose, track, [2, 2 + each(5, 6, 7, 8, 13, 60, 155), 2]).beats
  speeds = beats.map(beat => beat.advance.abs())
  for clock, beat in beats {
    before = speeds[(clock - 1).floor_mod(beats.size)]
    after = speeds[(clock + 1) % beats.size]
    expect (beat.motion.recovers() > 0) == (after < speeds[clock])
    expect (beat.motion.needs() > 0) == (before < speeds[clock])
    expect (beat.motion is :standing(_)) == (speeds[clock] == 0)
    expect (F32(beat.place.post) - beat.along).abs() <= 0.5
  }
}
