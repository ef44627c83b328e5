import ./samples { azure, rose, two_lines }

// A train at rose(10) will pull for two seconds, and another brakes for two, after `delay` beats.
fn one_approaching(place: Place, delay: Int, units: Size = 30) -> Outlook {
  others = List.filled_by(120, beat => {
    if delay <= beat < delay + 20 {
      Traffic { braking: [Load { place, units }] }
    } else {
      Traffic {}
    }
  })

  journey = List.filled(20, Traffic { pulling: [Load { place: rose(10), units: 40 }] })
  Outlook { ledger: Ledger(), flywheels: [], others, journey, timetable: journey }
}

fn decision(outlook: Outlook, most_beats: Int) -> (Int, Int)? {
  decide(outlook, Wiring(two_lines()), most_beats).map(hold => (hold.beats, hold.saving))
}

test "a train is held until the other brakes" {
  // Each of 20 beats delivers 27 units of the 30, over ten spans.
  expect decision(one_approaching(rose(20), 30), 100) == some((30, 540))
}

test "a tight limit catches what it can" {
  expect decision(one_approaching(rose(20), 30), 29) == some((20, 270))
  expect decision(one_approaching(rose(20), 30), each(10, 0, -25)) is none
}

test "there's no hold for a train that's already braking, or in another section" {
  expect decision(one_approaching(rose(20), 0), 100) is none
  expect decision(one_approaching(azure(10), 30), 100) is none
}

test "there's no hold for energy that a flywheel would keep anyway" {
  outlook = one_approaching(rose(12), 30, units: 20)
  expect decision(outlook, 100) is not none
  expect decision(Outlook { ..outlook, flywheels: [rose(11)] }, 100) is none
}

test "there's no hold that would waste the train's own braking at its next stop" {
  var outlook = one_approaching(rose(20), 30)
  outlook.journey.grow_by(20, Traffic { braking: [Load { place: azure(10), units: 30 }] })
  outlook.timetable = outlook.journey
  for beat in 20..40 {
    outlook.others[beat].pulling.push(Load { place: azure(12), units: 40 })
  }

  expect decision(outlook, 80) is none
}

// The same train pulls away again after `stand` beats, and another brakes for its first `beats`.
fn with_next_departure(stand: Int, beats: Int) -> Outlook {
  var outlook = one_approaching(rose(20), 30)
  outlook.timetable.grow_by(stand, Traffic {})
  outlook.timetable.grow_by(20, Traffic { pulling: [Load { place: azure(10), units: 40 }] })
  for beat in 20 + stand..20 + stand + beats {
    outlook.others[beat].braking.push(Load { place: azure(20), units: 30 })
  }

  outlook
}

test "what the next departure would have caught comes off a hold's saving" {
  expect decision(with_next_departure(35, 5), 80) == some((30, 540 - 5 * 27))
  expect decision(with_next_departure(35, 20), 80) is none
}

test "what only the next departure would catch adds nothing to a hold's saving" {
  var outlook = with_next_departure(35, 0)
  for beat in 85..105 {
    outlook.others[beat].braking.push(Load { place: azure(20), units: 30 })
  }

  expect decision(outlook, 80) == some((30, 540))
}

test "of two holds that are worth the same, the shorter is given" {
  // Over one span a unit is lost. So a third second gives up ten beats of 29 units for ten of 33,
  // which gains just its price.
  var outlook = one_approaching(rose(11), 20)
  for beat in 40..50 {
    outlook.others[beat].braking.push(Load { place: rose(11), units: 34 })
  }

  expect decision(outlook, 80) == some((20, 580))
  outlook.others[49].braking[0].units += 1
  expect decision(outlook, 80) == some((30, 621))
}
