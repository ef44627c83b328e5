// Sparks, as the page shows them.
import test_tabs { BrowserTab, wait }
import ./readings { shows }
import ./rules/place { Place }
import ./rules/plan { Plan }
import ./rules/town
import ./steps { draw, open_town, use_tool }
import ./world { World }

with test_tabs

// Whether the rails have a spark's gold glow anywhere among these places.
fn shows_sparks(tab: BrowserTab, plan: Plan, places: [Place]) -> Bool {
  places.any(place => shows(tab, plan.point_of(place), (r, g, _) => min(r, g) > 170))
}

// The places that sparks from the town's cable are passing, well clear of any train or stop.
fn stream_from_cable(world: World) -> List<Place> {
  plan = world.railway.plan
  ends = [plan.network.cables[0].from, plan.network.cables[0].to]
  (crossing, others) = (
    world.sparks.filter(spark => ends.all(end => spark.route.has(end))),
    world.sparks.filter(spark => not ends.all(end => spark.route.has(end))),
  )
  trains = world.railway.fleet.trains.map(train => world.railway.beat_of(train).place)
  in_the_way = trains + others.flat_map(spark => spark.route)
  crossing.map(spark => spark.route[spark.hops.to_int_clamped()]).filter(place => {
    in_the_way.all(other => (plan.point_of(other) - plan.point_of(place)).length() > 4)
      and plan.stops.all(stop => (plan.point_of(stop.place) - plan.point_of(place)).length() > 2)
  })
}

test "sparks vanish from the screen when their cable is opened, or its closing is undone" {
  set_time_limit(240s)
  var twin = World(town.first_plan(), 3), plan = town.first_plan()
  cable = plan.network.cables[0]
  switch = plan.point_of(cable.from).mix(plan.point_of(cable.to), 0.5)
  plan.throw_cable(0)
  twin.replan(plan)
  var beats = 0
  while stream_from_cable(twin).size < 3 {
    twin.pass(0.1)
    beats += 1
    expect beats < 600
  }

  tab = open_town()
  use_tool(tab, "Shift", [switch])
  tab.set_gpu_drawing(false)
  tab.set_frame_rate(10)
  wait(100ms * beats)
  tab.set_frame_rate(60)
  draw(tab)
  stream = stream_from_cable(twin)
  expect shows_sparks(tab, plan, stream)
  if each(true, false) {
    use_tool(tab, "Shift", [switch])
  } else {
    tab.click("Undo")
    draw(tab)
  }

  expect not shows_sparks(tab, plan, stream)
}
