// Maps whose lines lie over one another, and a way to read what's drawn without a GPU.
import shading { Vec2, vec2 }
import ../rules/edits { Edit, built_backward, edited }
import ../rules/plan { Plan }
import ../rules/sketch
import ./shapes { Shape }

// There are so few places for a line's ends that most lines cross or share a stretch.
pub type Few = Int where 0 <= it <= 3

// A map that's built backward has its first color on top.
pub data Pile { ends: [(Few, Few, Few, Few); 4], changes: [Edit; 12], is_backward: Bool }

pub fn Pile.plan(self) -> Plan {
  var plan = Plan()
  for (left, top, right, bottom) in @ends {
    corners = [vec2(F32(left * 2), F32(top * 4)), vec2(F32(28 + right * 2), F32(bottom * 4))]
    plan.add_line(sketch.track_through(corners, false) else panic("it's long enough"))
  }

  for change in @changes { plan = edited(plan, change) }
  if @is_backward { built_backward(plan) } else { plan }
}

// The shapes that cover a point, from the ground up.
pub fn shapes_at(picture: [Shape], point: Vec2) -> List<Shape> {
  picture.filter(shape => shape.solid_at(point, 0.001).a > 0.5)
}
