import shading { vec2 }
import ui_model

test "a drag whose end the page never hears of leaves nothing that Undo can't take back" {
  ui_model.run(() => {
    press(1, vec2(-32, -16))
    move(1, vec2(-29, -16))
    press(1, vec2(-26, -8))
    lift(1)
    take_back()
    expect @world.railway.plan.stops == town.first_plan().stops
  })
}
