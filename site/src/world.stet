// The railway, and the sparks and scorch marks that show where its energy goes.
import shading { Vec2 }
import ./rules/dispatch { Flow }
import ./rules/fleet { HoldLimit, is_fair_to_all }
import ./rules/ledger { Ledger }
import ./rules/meter { Meter }
import ./rules/place { Place }
import ./rules/plan { Plan }
import ./rules/railway { Railway }
import ./rules/tallying { stepped }
import ./rules/timetable { beats_per_second }
import ./rules/wiring { is_route }

const spark_hops_per_second = 24
const head_start_beats = 6 * beats_per_second
const remembered_beats = 30 * beats_per_second

// `hops` is how far it has come along its route.
pub data Spark { route: List<Place>, hops: F32 = 0, units: Int, is_for_flywheel: Bool }

// Soot lasts for a minute or so, and embers for a second.
pub data Scorch { at: Vec2, soot: F32 = 0, ember: F32 = 0 }

// Two of the ledger's figures, as they stood at one beat.
data Reading { recovered: Int, heat: Int }

// `fraction` is how much of the current beat has passed. `readings` has one for each recent beat,
// oldest first, for the big score. `meter` has the panel's figures.
pub type World {
  pub readonly railway: Railway,
  pub readonly meter: Meter,
  pub readonly sparks: List<Spark> = [],
  pub readonly scorches: Map<Place, Scorch> = Map(),
  pub readonly fraction: F32 = 0,
  pub readonly time: F32 = 0,
  readings: List<Reading> = [],
}
  // Every spark is on a route that's unbroken in the plan as it stands, from end to end.
  claim every spark in @sparks {
    spark.route.size > 1 and is_route(@railway.plan.network, spark.route)
  }
  // Each unit in a flywheel is either in the figures, or was there before the last reset.
  claim every place: Place { @meter.held_at(place) == @railway.ledger.charge(place) }

// Whether the figures have followed the railway since `before`, with no reset made or taken back.
spec fn World.has_counted_on(self, before: World) -> Bool {
  (now, then) = (@railway.ledger, before.railway.ledger)
  @meter.has_counted(before.meter, now.recovered - then.recovered, now.used - then.used)
}

// The trains have already been running a while, so the first picture has sparks and marks in it.
pub fn World.new(take plan: Plan, limit: HoldLimit) -> World {
  claim identical(result.railway.plan, plan) and result.railway.fleet.limit == limit

  // Until the first reset, the figures are the railway's own.
  claim result.meter.ledger.recovered == result.railway.ledger.recovered
  claim result.meter.ledger.used == result.railway.ledger.used
  claim every place: Place { result.meter.earlier_at(place) == 0 }

  railway = Railway(plan, limit)
  var world = World { meter: Meter(railway.ledger), railway }
  for _ in 0..head_start_beats { world.pass(F32(1) / beats_per_second) }
  world
}

pub fn World.reset_meter(edit self) {
  // The figures and their time start from zero, and nothing else changes.
  claim @meter.beats == 0 and identical(@meter.ledger, Ledger())
  claim identical(self, World { ..old self, meter: @meter })

  @meter = Meter(@railway.ledger)
}

pub fn World.set_hold_limit(edit self, limit: HoldLimit) {
  claim @railway.fleet.limit == limit and identical(@meter, old @meter)
  claim identical(@railway.plan, old @railway.plan)
    and identical(@railway.ledger, old @railway.ledger)

  @railway.set_hold_limit(limit)
}

// A spark goes out if any part of its route has been cut.
pub fn World.replan(edit self, plan: Plan) {
  claim @railway.fleet.limit == old @railway.fleet.limit
  claim @railway.ledger.recovered == old @railway.ledger.recovered
  claim @railway.ledger.used == old @railway.ledger.used
  claim @has_counted_on(old self) and @meter.beats == old @meter.beats

  // If the map stays the same then so does everything else, and no held train is let go.
  claim if plan == old @railway.plan {
    identical(self, old self)
  } else {
    identical(@railway.plan, plan)
      and identical(@sparks, (old @sparks).filter(spark => is_route(plan.network, spark.route)))
  }

  if plan == @railway.plan { return }
  @sparks.retain(spark => is_unbroken(plan, spark.route))
  @scorches.retain((place, _) => plan.network.tracks.has(place.line))
  @meter.stop_flywheels(@railway.plan.flywheels.filter(place => not plan.flywheels.has(place)))
  @railway.replan(plan)
}

// Like `replan`, for a plan that may be many edits away. It may have another track under a line's
// name, which mustn't take over the old one's trains, sparks, scorch marks or charges.
pub fn World.replace_plan(edit self, plan: Plan) {
  claim plan == @railway.plan or identical(@railway.plan, plan)
  claim @railway.fleet.limit == old @railway.fleet.limit
  claim @has_counted_on(old self) and @meter.beats == old @meter.beats

  // No energy is made or lost. All that can happen is that stored energy becomes heat.
  spec before = old @railway.ledger
  claim (@railway.ledger.recovered, @railway.ledger.used) == (before.recovered, before.used)
  claim @railway.ledger.stored() + @railway.ledger.heat() == before.stored() + before.heat()

  var cleared = copy @railway.plan
  for line, track in plan.network.tracks {
    if cleared.network.tracks.get(line) is some(other) and other != track {
      cleared.remove_line(line)
    }
  }

  @replan(cleared)
  @replan(plan)
}

fn is_unbroken(plan: Plan, route: [Place]) -> Bool {
  claim result == is_route(plan.network, route)

  for hop in 1..route.size {
    if not plan.network.neighbors(route[hop - 1]).has(route[hop]) { return false }
  }

  true
}

pub fn World.pass(edit self, seconds: F32) {
  claim identical(@railway.plan, old @railway.plan)
    and @railway.fleet.limit == old @railway.fleet.limit
  claim @has_counted_on(old self)

  @time = shading.modulo(@time + seconds, 600)
  for edit spark in @sparks { spark.hops += seconds * spark_hops_per_second }
  @sparks.retain(spark => spark.hops < F32(spark.route.size - 1))
  @fraction += seconds * beats_per_second
  while @fraction >= 1 {
    @fraction -= 1
    @beat()
  }
}

fn World.beat(edit self) {
  claim @railway.ledger.recovered == old @railway.ledger.recovered + @railway.recovering()
  claim identical(@railway.plan, old @railway.plan)
    and is_fair_to_all(old @railway.fleet, @railway.fleet)
  claim @has_counted_on(old self) and @meter.beats == old @meter.beats + 1

  // What the railway does next depends on the railway alone, so no reset can change it.
  claim stepped(old @railway) is some(next) and identical(@railway, next.0)

  @readings.push(Reading { recovered: @railway.ledger.recovered, heat: @railway.ledger.heat() })
  if @readings.size > remembered_beats { _ = @readings.remove(0) }

  outcome = @railway.step()
  @meter.count_beat(outcome, @railway.plan.flywheels)
  @add_sparks(outcome.handed_over, false)
  @add_sparks(outcome.stored + outcome.released, true)
  for _, edit scorch in @scorches {
    (scorch.soot, scorch.ember) = (scorch.soot * 0.998, scorch.ember * 0.88)
  }

  for load in outcome.unclaimed {
    at = @railway.plan.point_of(load.place)
    edit scorch = @scorches.get_or_insert(load.place, Scorch { at })
    scorch.soot = min(scorch.soot + F32(load.units) / 300, 1)
    scorch.ember = min(scorch.ember + F32(load.units) / 80, 1)
  }

  @scorches.retain((_, scorch) => scorch.soot > 0.02 or scorch.ember > 0.01)
}

fn World.add_sparks(edit self, flows: [Flow], is_for_flywheel: Bool) {
  claim identical(@railway, old @railway) and identical(@meter, old @meter)

  for flow in flows {
    route = @railway.wiring.route(flow.from, flow.to) else panic("every flow has a route")
    if route.size > 1 {
      @sparks.push(Spark { route, units: flow.parcel.sent, is_for_flywheel })
    }
  }
}

// The share of the last half minute's energy that didn't become heat. It stops at 0, since a
// flywheel that's taken away can shed more heat than was recovered in that time.
pub fn World.percent_saved(self) -> Int {
  oldest = @readings.first() else return 0
  recovered = @railway.ledger.recovered - oldest.recovered
  if recovered == 0 { return 0 }
  max(recovered - (@railway.ledger.heat() - oldest.heat), 0) * 100 / recovered
}
