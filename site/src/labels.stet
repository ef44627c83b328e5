// The words that lie over the map: each stop's name, and what each hold is expected to save.
import shading { Camera2d, Vec2 }
import ./figures { Unit }
import ./game
import ./rules/timetable { beats_per_second }

pub view Labels(camera: Camera2d) {
  live names = game.world.railway.plan.stops.map(
    stop => (stop.name, game.world.railway.plan.point_of(stop.place))
  )

  for index, name in @names key index {
    <Label camera={camera} at={name.1} class="name">{name.0}</Label>
  }
  for index, train in game.world.railway.fleet.trains key index {
    hold = train.hold else continue
    at = game.world.railway.plan.point_of(game.world.railway.beat_of(train).place)
    <Label camera={camera} at={at} class="hold">
      "Held {hold.beats / beats_per_second} s to save {Unit.energy.text(hold.saving)}"
    </Label>
  }
}

// The style sheet puts it beside this point, and keeps it inside the map.
view Label(camera: Camera2d, at: Vec2, children: view(), ...span) {
  live percent = ((at - camera.top_left) / camera.size * 100).to_f64()

  <span style.--x={@percent.x} style.--y={@percent.y} ...>children()</span>
}
