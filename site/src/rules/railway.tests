import ./edits { Edit, built_backward, busy_plan, edited }
import ./place { Line }
import ./samples { azure, largest_plan, rose, two_line_plan }
import ./town

// The sample's timetables happen to match almost perfectly, so this spoils them by shifting stops.
fn wasteful_plan() -> Plan {
  var plan = two_line_plan()
  plan.move_stop(1, 9)
  plan.move_stop(7, 35)
  plan.add_switch(rose(35))
  plan.add_cable(rose(30), azure(30))
  plan
}

fn joined_lines(limit: HoldLimit) -> Railway { Railway(wasteful_plan(), limit) }

fn Railway.run(edit self, beats: Int) {
  for _ in 0..beats { @step() }
}

fn Railway.held_count(self) -> Int { @fleet.trains.count(train => train.hold is not none) }

fn Railway.run_until_held(edit self) {
  for _ in 0..600 {
    @step()
    if @held_count() > 0 { return }
  }

  panic("no train was held")
}

test "holding departures wastes less" {
  var prompt = joined_lines(0), patient = joined_lines(6)
  prompt.run(900)
  patient.run(900)
  expect patient.ledger.heat() * 100 / patient.ledger.recovered + 5
    < prompt.ledger.heat() * 100 / prompt.ledger.recovered
}

test "timed from the platform, trains stay no longer than the limit allows, and keep apart" {
  limit: HoldLimit = each(0, 2, 8)
  var railway = joined_lines(limit)
  var stood = List.filled(railway.fleet.trains.size, 0)
  for _ in 0..600 {
    railway.step()
    for index, train in railway.fleet.trains {
      stood[index] = if railway.beat_of(train).advance == 0 { stood[index] + 1 } else { 0 }
      expect stood[index] <= 35 + limit * 10
      expect spacing.slack(railway.fleet.trains, index) >= 0
    }
  }
}

test "an outlook is what really happens, when no more trains are held" {
  var railway = joined_lines(0)
  while railway.beat_of(railway.fleet.trains[0]).motion != :standing(0) { railway.step() }
  outlook = railway.outlook(0, 20)

  // The run of seven spans is 28 beats of pulling, one of coasting and 28 of braking.
  expect (outlook.others.size, outlook.journey.size) == (77, 57)
  for beat, own in outlook.journey {
    others = outlook.others[beat]
    before = railway.ledger
    railway.step()
    after = railway.ledger
    expect after.recovered - before.recovered
      == (others.braking + own.braking).sum(load => load.units)
    needed = (others.pulling + own.pulling).sum(load => load.units)
    expect after.used + after.bought - before.used - before.bought == needed
  }
}

test "a held train leaves when it was expected to" {
  var railway = joined_lines(6)
  railway.run_until_held()
  index = railway.fleet.trains.find_where(train => train.hold is not none) else panic("one is held")
  held = railway.fleet.trains[index]
  beats = held.hold?.beats else panic("it's held")
  expect railway.beat_of(held, beats + 1).motion == :pulling(1)
  railway.run(beats + 1)
  expect railway.beat_of(railway.fleet.trains[index]).motion == :pulling(1)
}

test "a lower limit or a new plan lets held trains go" {
  var railway = joined_lines(6)
  railway.run_until_held()
  if each(true, false) { railway.set_hold_limit(0) } else { railway.replan(two_line_plan()) }
  expect railway.held_count() == 0
}

test "trains stay where they are when a stop is shifted" {
  var railway = joined_lines(0)
  railway.run(70)
  before = railway.fleet.trains.map(train => railway.beat_of(train))
  var plan = copy railway.plan
  plan.move_stop(1, 16)
  railway.replan(plan)
  expect railway.fleet.trains.size == before.size
  for train in railway.fleet.trains {
    now = railway.beat_of(train)
    expect before.any(was => was.place == now.place and was.direction == now.direction)
  }
}

test "a line has all of its trains again when its erased stops are brought back" {
  var railway = Railway(town.first_plan(), 3), plan = town.first_plan()
  expect railway.fleet.trains.size == 22
  for _ in 0..3 {
    railway.run(10)
    plan.remove_stop(0)
    railway.replan(plan)
  }

  railway.replan(town.first_plan())
  expect railway.fleet.trains.size == 22
}

test "when a line gains or loses a train, the others stay where they are" {
  var railway = Railway(two_line_plan(), 0), plan = two_line_plan()
  railway.run(each(0, 70, 150))
  before = railway.fleet.trains.map(train => railway.beat_of(train).place)
  gained = each(1, -1)
  if gained == 1 {
    for post in [8, 22] { plan.add_stop(rose(post)) }
  } else {
    plan.remove_stop(2)
  }

  railway.replan(plan)
  after = railway.fleet.trains.map(train => railway.beat_of(train).place)
  expect after.size == before.size + gained
  expect before.all(place => after.has(place)) or after.all(place => before.has(place))
}

test "a flywheel can't carry its charge to another place" {
  var plan = wasteful_plan()
  plan.add_flywheel(rose(20))
  var railway = Railway(plan, 0)
  while railway.ledger.stored() < 100 { railway.step() }
  before = railway.ledger
  plan.move_flywheel(0, azure(20))
  railway.replan(plan)
  expect railway.ledger.stored() == 0 and railway.ledger.heat() == before.heat() + before.stored()
}

// ## The order of building

fn expect_same_either_way(plan: Plan, limit: HoldLimit, beats: Int) {
  var railway = Railway(plan, limit), twin = Railway(built_backward(plan), limit)
  for _ in 0..beats {
    expect railway.step() == twin.step()
    expect railway.ledger == twin.ledger and railway.new_holds() == twin.new_holds()
  }
}

// Which train is considered first matters only when two on joined lines end a stand in one beat.
// Here it first matters in beat 1,664.
test "holds are the same whichever line was drawn first" {
  set_time_limit(120s)
  var plan = town.first_plan()
  plan.throw_cable(0)
  expect_same_either_way(plan, 8, 2000)
}

test "any map runs the same, beat for beat, in whatever order it was built" (
  changes: [Edit; 12],
  limit: HoldLimit,
) {
  set_time_limit(120s)
  var plan = busy_plan()
  plan.add_flywheel(rose(18))
  for change in changes { plan = edited(plan, change) }
  expect_same_either_way(plan, limit, 150)
}

// ## What a hold says it saves

fn Railway.longest_hold(self, held: Size) -> Int {
  min(@fleet.limit * 10, spacing.slack(@fleet.trains, held))
}

// The heat there would be if the train that's just ended its stand waited this many beats, and
// stations later in the list hadn't yet decided. It runs the trains by hand, with no outlook.
fn Railway.heat_if_held(self, held: Size, beats: Int, runs_on: Bool) -> Int {
  trains = @fleet.trains
  var ledger = copy @ledger, clocks = trains.map(train => train.clock)
  var waits = List.filled_by(trains.size, index => {
    train = trains[index]
    is_decided = index < held or train.waited > 0
    if is_decided and train.hold is some(hold) { hold.beats - train.waited } else { 0 }
  })

  waits[held] = beats

  // Unless it runs on, it's followed to its next stop, or for three seconds if that's over 15
  // seconds away.
  own = @timetables[trains[held].timetable].beats
  run = (own + own)[trains[held].clock + 1..].find_where(beat => beat.advance == 0)
    else panic("it stops")
  followed = if run < 150 { run } else { 30 }
  for ahead in 1..=followed + @longest_hold(held) {
    var traffic = Traffic {}
    for index, train in trains {
      if waits[index] > 0 { waits[index] -= 1 } else { clocks[index] += 1 }
      if index == held and not runs_on and ahead > beats + followed { continue }
      Beat { place, motion, .. } = @timetables[train.timetable].beats[clocks[index] % train.period]
      if motion.recovers() > 0 {
        traffic.braking.push(Load { place, units: motion.recovers() })
      }

      if motion.needs() > 0 { traffic.pulling.push(Load { place, units: motion.needs() }) }
    }

    _ = dispatch.share(edit ledger, @wiring, @plan.flywheels, traffic.braking, traffic.pulling)
  }

  ledger.scorched + ledger.lost
}

// What a hold saves if the train goes no further than its next stop, and if it runs on.
fn Railway.savings(self, held: Size, beats: Int) -> List<Int> {
  [false, true].map(
    runs_on => @heat_if_held(held, 0, runs_on) - @heat_if_held(held, beats, runs_on)
  )
}

// Each hold that's allowed, with the smaller of its savings. Of those that are worth most at 40
// units a second, this is the shortest.
fn Railway.due_hold(self, held: Size) -> (Int, Int)? {
  holds = List.filled_by(max(@longest_hold(held) / 10, 0), index => {
    beats = (index + 1) * 10
    saved = @savings(held, beats)
    (beats, min(saved[0], saved[1]))
  })

  holds
    .filter(((beats, saving)) => saving > beats * 4)
    .min_by(((beats, saving)) => (beats * 4 - saving, beats))
}

fn Railway.expect_true_savings(edit self, beats: Int) {
  for _ in 0..beats {
    @step()
    for index, train in @fleet.trains {
      if train.waited > 0 or @beat_of(train).motion != :standing(0) { continue }

      // Whether or not the train runs on, a label promises something, and no more than is saved.
      if train.hold is some(hold) {
        expect @savings(index, hold.beats).all(saved => 0 < hold.saving <= saved)
      }

      expect train.hold.map(hold => (hold.beats, hold.saving)) == @due_hold(index)
    }
  }
}

test "in the town, each hold is the best, and saves what it says if no other is given after it" {
  set_time_limit(120s)
  var plan = town.first_plan()
  if each(false, true) {
    for span in plan.network.switches.keys() { plan.throw_switch(span) }
    plan.throw_cable(0)
  }

  var railway = Railway(plan, each(3, 8))
  railway.expect_true_savings(600)
}

test "on any map, each hold is the best, and saves what it says if no other is given after it" (
  limit: HoldLimit,
  changes: [Edit; 8],
) {
  set_time_limit(240s)
  var railway = Railway(busy_plan(), limit)
  for change in changes {
    railway.replan(edited(railway.plan, change))
    railway.expect_true_savings(40)
  }
}

test "a lower limit leaves no train waiting for one that it has let go" {
  set_time_limit(120s)
  var railway = Railway(town.first_plan(), 8)
  railway.run(345)
  expect railway.fleet.trains[16].hold.map(hold => (hold.beats, hold.saving)) == some((10, 120))

  // The limit goes back up so that the replay lasts as long as the forecast did.
  railway.set_hold_limit(1)
  railway.set_hold_limit(8)
  beats = railway.fleet.trains[16].hold?.beats else 0
  expect beats == 0 or railway.savings(16, beats).all(saved => saved > 0)
}

// ## The town's first ten minutes

// The holds that were given in this beat, each with its stop's name, its beats and its saving.
fn Railway.new_holds(self) -> List<(Text, Int, Int)> {
  @fleet.trains.filter(train => train.waited == 0).filter_map(train => {
    hold = try train.hold
    stop = @plan.stops.first_where(stop => stop.place == @beat_of(train).place)
      else panic("a train is held only at a stop")
    (stop.name, hold.beats, hold.saving)
  })
}

test "with a limit of 8 s, the town gives none of the holds that a next departure would spoil" {
  var railway = Railway(town.first_plan(), 8)
  railway.run(1)
  expect railway.new_holds().is_empty()
  railway.run(29)
  expect railway.new_holds() == [("Amber Quay", 30, 406)]
  railway.run(145)
  expect not railway.new_holds().has(("Watt Wharf", 20, 283))
}

// What's recovered and what's heat, and how many holds there are and of how many seconds in all.
fn ten_minutes_in_town(limit: HoldLimit) -> (Int, Int, Int, Int) {
  var railway = Railway(town.first_plan(), limit), holds = List<(Text, Int, Int)>()
  for _ in 0..6000 {
    railway.step()
    holds += railway.new_holds()
  }

  (railway.ledger.recovered, railway.ledger.heat(), holds.size, holds.sum(hold => hold.1) / 10)
}

test "ten minutes in the town come to the owner's figures" {
  set_time_limit(120s)
  expect ten_minutes_in_town(3) == (875712, 368656, 332, 605)
  expect ten_minutes_in_town(8) == (873996, 322842, 164, 612)
}

// ## Speed

// These two run natively, which is a few times faster than the page. To time the page's own code,
// run them with --js.
test "half a minute on the largest map, at the longest limit, takes less than half a minute" {
  set_time_limit(30s)
  var railway = Railway(largest_plan(), 8)
  railway.run(300)
  expect railway.fleet.trains.size == 84
}

// The same lines, each with stops five spans apart from `first` on, for as long as they're allowed.
fn crowded_plan(first: Int) -> Plan {
  var plan = largest_plan()
  for line in Line.all {
    for post in plan.stop_posts(line)[1..11] {
      plan.remove_stop(
        plan.stops.find_where(stop => stop.place == Place { line, post }) else panic("it's there")
      )
    }

    for post in first..153 by 5 {
      plan.add_stop(Place { line, post }) catch _ { break }
    }
  }

  plan
}

test "so does half a minute with as many stops as can be crowded onto it" {
  set_time_limit(30s)
  var railway = Railway(crowded_plan(7), 8)
  railway.run(300)
  expect railway.fleet.trains.size <= 84
}
