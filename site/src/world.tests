import ./rules/town

test "sparks go out when a switch cuts their route, or their line is erased" {
  var world = World(town.first_plan())
  route = copy (world.sparks.max_by(spark => spark.route.size) else panic("there are sparks")).route
  var plan = copy world.railway.plan
  if each(true, false) {
    plan.add_switch(route[route.size / 2])
  } else {
    plan.remove_line(route[0].line)
  }

  world.replan(plan)
  for _ in 0..20 {
    expect not world.sparks.any(spark => spark.route == route)
    world.pass(0.1)
  }
}

test "closing the town's switches saves energy" {
  var apart = World(town.first_plan()), joined = World(town.first_plan())
  var plan = town.first_plan()
  for span in plan.network.switches.keys() { plan.throw_switch(span) }
  joined.replan(plan)
  apart.pass(30)
  joined.pass(30)
  expect joined.percent_saved() > apart.percent_saved()
}
