import ./samples { azure, rose, two_lines }

// A train at rose(10) will pull for two seconds, and another brakes for two, after `delay` beats.
fn one_approaching(place: Place, delay: Int, units: Size = 30) -> Outlook {
  others = List.filled_by(120, beat => {
    if delay <= beat < delay + 20 {
      Traffic { braking: [Load { place, units }] }
    } else {
      Traffic {}
    }
  })

  journey = List.filled(20, Traffic { pulling: [Load { place: rose(10), units: 40 }] })
  Outlook { ledger: Ledger(), flywheels: [], others, journey }
}

fn decision(outlook: Outlook, most_beats: Int) -> (Int, Int)? {
  decide(outlook, Wiring(two_lines()), most_beats).map(hold => (hold.beats, hold.saving))
}

test "a train is held until the other brakes" {
  // Each of 20 beats delivers 27 units of the 30, over ten spans.
  expect decision(one_approaching(rose(20), 30), 100) == some((30, 540))
}

test "a tight limit catches what it can" {
  expect decision(one_approaching(rose(20), 30), 29) == some((20, 270))
  expect decision(one_approaching(rose(20), 30), each(10, 0, -25)) is none
}

test "there's no hold for a train that's already braking, or in another section" {
  expect decision(one_approaching(rose(20), 0), 100) is none
  expect decision(one_approaching(azure(10), 30), 100) is none
}

test "there's no hold for energy that a flywheel would keep anyway" {
  outlook = one_approaching(rose(12), 30, units: 20)
  expect decision(outlook, 100) is not none
  expect decision(Outlook { ..outlook, flywheels: [rose(11)] }, 100) is none
}

test "there's no hold that would waste the train's own braking at its next stop" {
  var outlook = one_approaching(rose(20), 30)
  outlook.journey.grow_by(20, Traffic { braking: [Load { place: azure(10), units: 30 }] })
  for beat in 20..40 {
    outlook.others[beat].pulling.push(Load { place: azure(12), units: 40 })
  }

  expect decision(outlook, 80) is none
}
