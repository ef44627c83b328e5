import ./samples { azure, rose, two_line_plan }

// The sample's timetables happen to match almost perfectly, so this spoils them by shifting stops.
fn wasteful_plan() -> Plan {
  var plan = two_line_plan()
  plan.move_stop(1, 9)
  plan.move_stop(7, 35)
  plan.add_switch(rose(35))
  plan.add_cable(rose(30), azure(30))
  plan
}

fn joined_lines(limit: HoldLimit) -> Railway { Railway(wasteful_plan(), limit) }

fn Railway.run(edit self, beats: Int) {
  for _ in 0..beats { @step() }
}

fn Railway.held_count(self) -> Int { @fleet.trains.count(train => train.hold is not none) }

fn Railway.run_until_held(edit self) {
  for _ in 0..600 {
    @step()
    if @held_count() > 0 { return }
  }

  panic("no train was held")
}

test "holding departures wastes less" {
  var prompt = joined_lines(0), patient = joined_lines(6)
  prompt.run(900)
  patient.run(900)
  expect patient.ledger.heat() * 100 / patient.ledger.recovered + 5
    < prompt.ledger.heat() * 100 / prompt.ledger.recovered
}

test "timed from the platform, trains stay no longer than the limit allows, and keep apart" {
  limit: HoldLimit = each(0, 2, 8)
  var railway = joined_lines(limit)
  var stood = List.filled(railway.fleet.trains.size, 0)
  for _ in 0..600 {
    railway.step()
    for index, train in railway.fleet.trains {
      stood[index] = if railway.beat_of(train).advance == 0 { stood[index] + 1 } else { 0 }
      expect stood[index] <= 35 + limit * 10
      expect spacing.slack(railway.fleet.trains, index) >= 0
    }
  }
}

test "an outlook is what really happens, when no more trains are held" {
  var railway = joined_lines(0)
  while railway.beat_of(railway.fleet.trains[0]).motion != :standing(0) { railway.step() }
  outlook = railway.outlook(0, 20)

  // The run of seven spans is 28 beats of pulling, one of coasting and 28 of braking.
  expect (outlook.others.size, outlook.journey.size) == (77, 57)
  for beat, own in outlook.journey {
    others = outlook.others[beat]
    before = railway.ledger
    railway.step()
    after = railway.ledger
    expect after.recovered - before.recovered
      == (others.braking + own.braking).sum(load => load.units)
    needed = (others.pulling + own.pulling).sum(load => load.units)
    expect after.used + after.bought - before.used - before.bought == needed
  }
}

test "a held train leaves when it was expected to" {
  var railway = joined_lines(6)
  railway.run_until_held()
  index = railway.fleet.trains.find_where(train => train.hold is not none) else panic("one is held")
  held = railway.fleet.trains[index]
  beats = held.hold?.beats else panic("it's held")
  expect railway.beat_of(held, beats + 1).motion == :pulling(1)
  railway.run(beats + 1)
  expect railway.beat_of(railway.fleet.trains[index]).motion == :pulling(1)
}

test "a lower limit or a new plan lets held trains go" {
  var railway = joined_lines(6)
  railway.run_until_held()
  if each(true, false) { railway.set_hold_limit(0) } else { railway.replan(two_line_plan()) }
  expect railway.held_count() == 0
}

test "trains stay where they are when a stop is shifted" {
  var railway = joined_lines(0)
  railway.run(70)
  before = railway.fleet.trains.map(train => railway.beat_of(train))
  var plan = copy railway.plan
  plan.move_stop(1, 16)
  railway.replan(plan)
  expect railway.fleet.trains.size == before.size
  for train in railway.fleet.trains {
    now = railway.beat_of(train)
    expect before.any(was => was.place == now.place and was.direction == now.direction)
  }
}

test "a flywheel can't carry its charge to another place" {
  var plan = wasteful_plan()
  plan.add_flywheel(rose(20))
  var railway = Railway(plan, 0)
  while railway.ledger.stored() < 100 { railway.step() }
  before = railway.ledger
  plan.move_flywheel(0, azure(20))
  railway.replan(plan)
  expect railway.ledger.stored() == 0 and railway.ledger.heat() == before.heat() + before.stored()
}
