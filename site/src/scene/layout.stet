// Where switches and flywheels stand. The picture and the pointer both go by this.
import shading { Vec2 }
import ../rules/network { Cable }
import ../rules/place { Place }
import ../rules/plan { Plan }

// A flywheel stands beside its track, this many times as far out as a rail.
const flywheel_side: F32 = 9

pub fn flywheel_center(plan: Plan, place: Place) -> Vec2 {
  plan.network.track(place.line).beside(F32(place.post), flywheel_side)
}

// A track's switch is halfway along its span, and a cable's is halfway along the cable.
pub fn switch_center(plan: Plan, span: Place) -> Vec2 {
  plan.network.track(span.line).point_at(middle_of(span))
}

pub fn switch_heading(plan: Plan, span: Place) -> Vec2 {
  plan.network.track(span.line).heading_at(middle_of(span))
}

fn middle_of(span: Place) -> F32 { F32(span.post) + 0.5 }

pub fn cable_switch_center(plan: Plan, cable: Cable) -> Vec2 {
  plan.point_of(cable.from).mix(plan.point_of(cable.to), 0.5)
}
