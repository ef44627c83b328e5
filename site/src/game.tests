import shading { Vec2, vec2 }
import ui_model

const park = vec2(-26, -8)

test "a drag whose end the page never hears of leaves nothing that Undo can't take back" {
  ui_model.run(() => {
    press(1, vec2(-32, -16))
    move(1, vec2(-29, -16))
    press(1, park)
    lift(1)
    take_back()
    expect @world.railway.plan.stops == town.first_plan().stops
  })
}

table Gesture    | tool: Tool | from: Vec2       | to: Vec2 {
  shift_stop     | :hand      | vec2(-32, -16)   | vec2(-29, -16)
  shift_flywheel | :hand      | vec2(-26, -13.3) | vec2(1, 16)
  throw_switch   | :hand      | vec2(2.2, -2)    | vec2(2.2, -2)
  draw_line      | :line      | vec2(-14, 22)    | vec2(10, 22)
  add_stop       | :stop      | vec2(1, 16)      | vec2(1, 16)
  add_switch     | :switch    | vec2(1, 16)      | vec2(1, 16)
  lay_cable      | :cable     | vec2(-19, -13)   | vec2(-17.6, -5.8)
  add_flywheel   | :flywheel  | vec2(1, 16)      | vec2(1, 16)
  erase_line     | :erase     | vec2(1, 16)      | vec2(1, 16)
}

type Interruption = other_tool(Tool) | other_finger(Gesture) | canceled | release_lost

// The plan after a gesture, and whether there's anything to undo.
fn after(gesture: Gesture, interruption: Interruption?) -> (Plan, Bool) {
  ui_model.run(() => {
    choose(gesture.tool)
    press(1, gesture.from)
    move(1, gesture.to)
    match interruption {
      some(:other_tool(other)) => choose(other)
      some(:other_finger(other)) => {
        press(2, other.from)
        move(2, other.to)
        lift(2)
      }
      some(:canceled) => cancel(1)
      some(:release_lost) => {
        choose(:hand)
        press(1, park)
      }
      none => {}
    }

    lift(1)
    (copy @world.railway.plan, @history.can_undo())
  })
}

test "whatever happens during a drag, it ends as it would have or leaves nothing behind" (
  gesture: Gesture,
  interruption: Interruption,
) {
  set_time_limit(120s)
  (alone, can_undo) = after(gesture, none)
  expect can_undo and alone != town.first_plan()
  expect after(gesture, interruption) == match interruption {
    :other_tool(_) | :other_finger(_) => (alone, true)
    :canceled | :release_lost => (town.first_plan(), false)
  }
}
