// The network that the page opens with. Its sections are mostly separate, so there's much to save.
import shading { Vec2, vec2 }
import ./place { Place }
import ./plan { Plan }
import ./sketch

pub fn first_plan() -> Plan {
  build() catch _ { panic("the town keeps a plan's rules") }
}

fn build() -> Plan {
  var plan = Plan()
  draw(edit plan, [vec2(-34, -16), vec2(-8, -2), vec2(22, 6), vec2(34, 6)])
  draw(edit plan, [vec2(-32, 18), vec2(-20, 6), vec2(14, -18), vec2(32, -18)])
  draw(edit plan, [
    vec2(-18, -6), vec2(-12, -12), vec2(20, -6), vec2(12, 16), vec2(-18, 10), vec2(-18, -6),
  ])
  for post in [22, 41, 53] { plan.add_switch(Place { line: :rose, post }) }
  for post in [24, 54] { plan.add_switch(Place { line: :azure, post }) }
  for post in [8, 36, 65, 93] { plan.add_switch(Place { line: :lime, post }) }
  plan.add_cable(
    plan.network.nearest_on(:rose, vec2(-7, -2)),
    plan.network.nearest_on(:azure, vec2(-7, 3)),
  )
  plan.throw_cable(0)
  plan.add_flywheel(plan.network.nearest_on(:rose, vec2(-26, -16)))
  plan
}

fn draw(edit plan: Plan, corners: [Vec2]) {
  is_ring = corners.first() == corners.last()
  plan.add_line(sketch.track_through(corners, is_ring) else panic("the town's lines fit"))
}
