import ./samples { azure, level_track, rose, two_line_plan }

test "a new line has evenly spaced stops, and there are only six lines" {
  var plan = two_line_plan()
  expect plan.stop_posts(:azure) == [2, 15, 29, 43, 57]
  for _ in 0..4 { plan.add_line(level_track(14, 9)) }
  expect plan.stop_posts(:pearl) == [2, 11]
  expect plan.add_line(level_track(14, 9)) fails Refusal.no_lines_left
}

test "stops keep clear of each other and of the ends" {
  var plan = two_line_plan()
  plan.move_stop(1, 24)
  expect plan.move_stop(1, 25) fails Refusal.stop_too_close
  expect plan.move_stop(0, 1) fails Refusal.stop_too_close
  expect plan.move_stop(4, 58) fails Refusal.stop_too_close
  expect plan.add_stop(rose(6)) fails Refusal.stop_too_close
  plan.add_stop(rose(7))
  expect plan.stop_posts(:rose) == [2, 7, 24, 29, 43, 57]
}

test "a line keeps two stops" {
  var plan = two_line_plan()
  for _ in 0..3 { plan.remove_stop(0) }
  expect plan.remove_stop(0) fails Refusal.last_stops
  expect plan.stop_posts(:rose) == [43, 57]
}

test "a thirteenth stop is refused as that, wherever it's put, and other lines still take one" {
  var plan = two_line_plan()
  plan.add_line(level_track(160, 8))
  expect plan.stop_posts(:lime).size == 12
  for post in 0..160 {
    expect plan.add_stop(Place { line: :lime, post }) fails Refusal.no_stops_left
  }

  plan.add_stop(rose(7))
  plan.move_stop(10, 3)
}

test "a switch needs a span of its own" {
  var plan = two_line_plan()
  plan.add_switch(rose(10))
  expect plan.network.is_cut(rose(10))
  plan.throw_switch(rose(10))
  expect not plan.network.is_cut(rose(10))
  expect plan.add_switch(rose(12)) fails Refusal.no_room
  expect plan.add_switch(rose(59)) fails Refusal.no_room
}

test "cables are short and few" {
  var plan = two_line_plan()
  expect plan.add_cable(rose(0), azure(9)) fails Refusal.cable_too_long
  expect plan.add_cable(rose(1), rose(5)) fails Refusal.cable_not_needed
  plan.add_cable(rose(9), azure(9))
  expect plan.add_cable(azure(9), rose(9)) fails Refusal.no_room
  for post in 0..5 { plan.add_cable(rose(post), azure(post)) }
  expect plan.add_cable(rose(20), azure(20)) fails Refusal.no_cables_left
}

test "there are three flywheels, and no two share a place" {
  var plan = two_line_plan()
  plan.add_flywheel(rose(1))
  expect plan.add_flywheel(rose(1)) fails Refusal.no_room
  plan.add_flywheel(rose(2))
  plan.add_flywheel(rose(3))
  expect plan.add_flywheel(rose(4)) fails Refusal.no_flywheels_left
  expect plan.move_flywheel(0, rose(2)) fails Refusal.no_room
}

test "erasing a line takes everything on it, and nothing else" {
  var plan = two_line_plan()
  plan.add_cable(rose(9), azure(9))
  for place in [rose(20), azure(20)] {
    plan.add_switch(place)
    plan.add_flywheel(place)
  }

  plan.remove_line(:rose)
  expect plan.network.cables.is_empty() and plan.stops.size == 5
  expect plan.flywheels == [azure(20)] and plan.network.switches.keys() == [azure(20)]
}

test "two maps are the same if they have the same things, in whatever order they were built" {
  var plan = two_line_plan()
  plan.add_cable(rose(9), azure(9))
  for post in [1, 2] { plan.add_flywheel(rose(post)) }
  var rebuilt = two_line_plan()
  rebuilt.remove_stop(0)
  rebuilt.add_stop(rose(2))
  rebuilt.add_cable(azure(9), rose(9))
  for post in [2, 1] { rebuilt.add_flywheel(rose(post)) }
  expect rebuilt.is_same_map_as(plan)

  match each(0..6) {
    0 => rebuilt.move_stop(0, 16)
    1 => rebuilt.remove_stop(0)
    2 => rebuilt.add_switch(rose(20))
    3 => rebuilt.throw_cable(0)
    4 => rebuilt.remove_flywheel(0)
    else => _ = rebuilt.add_line(level_track(14, 9))
  }

  expect not rebuilt.is_same_map_as(plan) and not plan.is_same_map_as(rebuilt)
}
