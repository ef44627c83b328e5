import ./rules/dispatch { Outcome }
import ./rules/edits { Edit, busy_plan, edited }
import ./rules/geometry { distance_to_segment }
import ./rules/ledger { Ledger }
import ./rules/network { Network }
import ./rules/samples { azure, level_track, rose }
import ./rules/town
import ./scene/movers

test "sparks go out when a switch cuts their route, or their line is erased" {
  var world = World(town.first_plan(), 3)
  route = copy (world.sparks.max_by(spark => spark.route.size) else panic("there are sparks")).route
  var plan = copy world.railway.plan
  if each(true, false) {
    plan.add_switch(route[route.size / 2])
  } else {
    plan.remove_line(route[0].line)
  }

  world.replan(plan)
  for _ in 0..20 {
    expect not world.sparks.any(spark => spark.route == route)
    world.pass(0.1)
  }
}

test "a line that's replaced by another of its color leaves no spark, mark or charge to it" {
  var plan = town.first_plan()
  flywheel = plan.flywheels[0]
  plan.remove_line(:rose)
  plan.add_line(level_track(80, 22))
  plan.add_flywheel(flywheel)
  var world = World(town.first_plan(), 3)
  (before, marks) = (world.railway.ledger, world.scorches.keys())
  expect before.stored() > 0 and marks.any(place => place.line == :rose)
  expect world.sparks.any(spark => spark.route[0].line == :rose)

  world.replace_plan(plan)
  expect world.railway.plan == plan
  expect world.railway.ledger.heat() == before.heat() + before.stored()
  expect world.scorches.keys() == marks.filter(place => place.line != :rose)
  expect not world.sparks.is_empty() and world.sparks.all(spark => spark.route[0].line != :rose)
}

test "closing the town's switches saves energy" {
  var apart = World(town.first_plan(), 3), joined = World(town.first_plan(), 3)
  var plan = town.first_plan()
  for span in plan.network.switches.keys() { plan.throw_switch(span) }
  joined.replan(plan)
  apart.pass(30)
  joined.pass(30)
  expect joined.percent_saved() > apart.percent_saved()
}

fn crosses(spark: Spark, a: Place, b: Place) -> Bool { spark.route.has(a) and spark.route.has(b) }

test "sparks go out when a cable opens under them, or is erased, and come back when it's closed" {
  var world = World(busy_plan(), 3)
  for _ in 0..3 {
    wait_for_spark(edit world, rose(20), azure(20))
    others = world.sparks.filter(spark => not crosses(spark, rose(20), azure(20)))
    world.replan(edited(busy_plan(), each(Edit.throw_cable(0), :remove_cable(0))))
    expect world.sparks == others
    for _ in 0..50 {
      world.pass(0.1)
      expect not world.sparks.any(spark => crosses(spark, rose(20), azure(20)))
    }

    world.replan(busy_plan())
  }
}

fn wait_for_spark(edit world: World, a: Place, b: Place) {
  for _ in 0..600 {
    if world.sparks.any(spark => crosses(spark, a, b)) { return }
    world.pass(0.1)
  }

  panic("no spark came")
}

// This reads the switches and cables itself, and doesn't ask the network for neighbors.
fn can_hop(network: Network, a: Place, b: Place) -> Bool {
  if network.cables.any(
    cable => cable.contact == :closed
      and ((cable.from, cable.to) == (a, b) or (cable.from, cable.to) == (b, a))
  ) {
    return true
  }

  track = network.tracks.get(a.line) else return false
  if a.line != b.line or track.spans_between(a.post, b.post) != 1 { return false }
  span = if (a.post - b.post).abs() == 1 { min(a.post, b.post) } else { max(a.post, b.post) }
  network.switches.get(Place { ..a, post: span }) is not some(:open)
}

fn stays_connected(network: Network, spark: Spark) -> Bool {
  List
    .filled_by(spark.route.size - 1, hop => hop)
    .all(hop => can_hop(network, spark.route[hop], spark.route[hop + 1]))
}

type Milliseconds = Int where 0 <= it <= 400
data Turn { change: Edit, is_undo: Bool, then: Milliseconds }

test "through any edits and Undo, sparks keep to connected sections, and only cut ones go out" (
  turns: [Turn; 12],
) {
  set_time_limit(120s)
  var world = World(busy_plan(), 3), history = List<Plan>()
  for turn in turns {
    undone = if turn.is_undo { history.pop() } else { none }
    if undone is none { history.push(world.railway.plan) }
    plan = undone else edited(world.railway.plan, turn.change)
    uncut = world.sparks.filter(spark => stays_connected(plan.network, spark))
    world.replan(plan)
    expect world.sparks == uncut

    world.pass(F32(turn.then) / 1000)
    for spark in world.sparks {
      expect stays_connected(plan.network, spark)

      // It's drawn between two places of its route, which are a span or a cable apart.
      hop = spark.hops.floor().to_int_clamped()
      (from, to) = (plan.point_of(spark.route[hop]), plan.point_of(spark.route[hop + 1]))
      head = movers.spark_point(plan, spark, spark.hops)
      expect distance_to_segment(head, from, to) < 0.01
    }
  }
}

test "at any frame rate there are ten beats a second, and each flow between places gets a spark" {
  frames = each(1, 4, 64)
  var world = World(busy_plan(), 3)
  var twin = copy world.railway
  for _ in 0..20 {
    for _ in 0..frames { world.pass(0.5 / F32(frames)) }
    for _ in 0..4 { twin.step() }
    Outcome { handed_over, stored, released, .. } = twin.step()
    expect world.railway.ledger == twin.ledger

    flows = (handed_over + stored + released).filter(flow => flow.from != flow.to)
    newest = world.sparks[world.sparks.size - flows.size..]
    expect newest.map(spark => (spark.route.first(), spark.route.last(), spark.units))
      == flows.map(flow => (some(flow.from), some(flow.to), Int(flow.parcel.sent)))
  }
}

test "from any map, the town comes back with its 22 trains" (changes: [Edit; 8]) {
  var plan = if each(true, false) { town.first_plan() } else { busy_plan() }
  for change in changes { plan = edited(plan, change) }
  var world = World(plan, 0)
  world.replace_plan(town.first_plan())
  world.pass(1)
  expect world.railway.plan == town.first_plan() and world.railway.fleet.trains.size == 22
}

// ## The meter

fn figures_of(ledger: Ledger) -> [Int; 4] {
  [ledger.recovered, ledger.used, ledger.stored(), ledger.heat()]
}

fn play(edit world: World, beats: Int) {
  for _ in 0..beats { world.pass(0.1) }
}

test "a reset lets no held train go, and the railway runs on as it would have" {
  set_time_limit(120s)
  var world = World(town.first_plan(), 3)
  play(edit world, 1140)
  expect world.railway.fleet.trains.count(train => train.hold is not none) == 2
  var twin = copy world
  world.reset_meter()
  for _ in 0..300 {
    play(edit world, 1)
    play(edit twin, 1)
    expect world.railway.fleet == twin.railway.fleet
  }

  expect world == World { ..twin, meter: world.meter }
  expect figures_of(world.meter.ledger) == [42472, 25082, 0, 17390] and world.meter.beats == 300
}

type Beats = Int where 0 <= it <= 25
type Doing = reset | change(Edit) | move_flywheel(u8) | start_over | set_limit(HoldLimit)

fn World.take_turn(edit self, doing: Doing) {
  match doing {
    :reset => @reset_meter()
    :change(change) => @replace_plan(edited(@railway.plan, change))
    :move_flywheel(to) => @replace_plan(edited(@railway.plan, :move_flywheel(0, to)))
    :start_over => @replace_plan(busy_plan())
    :set_limit(limit) => @set_hold_limit(limit)
  }
}

test "through any resets and edits, the meter is the ledger's gain, less only the earlier charge" (
  turns: [(Doing, Beats); 10],
) {
  set_time_limit(120s)
  var world = World(busy_plan(), 3), never_reset = World(busy_plan(), 3)
  var at_reset = Ledger(), beats = 60
  for (doing, then) in turns {
    world.take_turn(doing)
    if doing == :reset {
      (at_reset, beats) = (world.railway.ledger, 0)
      expect figures_of(world.meter.ledger) == [0, 0, 0, 0]
    } else {
      never_reset.take_turn(doing)
    }

    play(edit world, then)
    play(edit never_reset, then)
    beats += then
    expect world == World { ..never_reset, meter: world.meter } and world.meter.beats == beats
    expect figures_of(never_reset.meter.ledger) == figures_of(world.railway.ledger)

    (counted, whole) = (world.meter.ledger, world.railway.ledger)
    left_out = [
      whole.used - at_reset.used - counted.used,
      whole.stored() - counted.stored(),
      whole.heat() - at_reset.heat() - counted.heat(),
    ]
    expect counted.recovered == whole.recovered - at_reset.recovered
    expect left_out.all(units => units >= 0) and left_out.sum() == at_reset.stored()
  }
}
