import shading { vec2 }
import ./aim { Target }
import ./landmarks { at_pixel }
import ./rules/place { Line, Place }
import ./rules/plan { Refusal }
import ./rules/samples { azure, level_track, rose }
import ./rules/town
import ./scene/fixtures
import ./scene/layout { flywheel_center }
import ./scene/pictures { Pile, shapes_at }
import ./scene/shapes { Shape }

// An offset is up to two spans each way.
type Tenths = Int where -20 <= it <= 20

fn offset(tenths: (Tenths, Tenths)) -> Vec2 { vec2(F32(tenths.0), F32(tenths.1)) / 10 }

fn any_place(plan: Plan, number: u16) -> Place {
  places = plan.network.places()
  places[number % places.size]
}

// The plan after a gesture, and its refusal if it had one.
fn after(plan: Plan, tool: Tool, path: [Vec2]) -> (Plan, Refusal?) {
  var changed = copy plan
  apply(edit changed, tool, path) catch refusal { return (changed, refusal) }
  (changed, none)
}

test "dragging a flywheel to any track is just like erasing it and placing it there" {
  var plan = town.first_plan()
  plan.add_flywheel(Place { line: :lime, post: 78 })
  grip = flywheel_center(plan, plan.flywheels[1])
  (erased, _) = after(plan, :erase, [grip])
  for place in plan.network.places() {
    drop = plan.point_of(place) + vec2(0.1, 0.2)
    (placed, refusal) = after(erased, :flywheel, [drop])
    expected = if refusal is none { placed } else { plan }
    expect after(plan, :hand, [grip, drop]) == (expected, refusal)
  }
}

test "a click on any part of a flywheel changes nothing, even with an unsteady hand" (
  number: u16,
  miss: (Tenths, Tenths),
  shake: (Tenths, Tenths),
) {
  var plan = town.first_plan()
  plan.remove_flywheel(0)
  plan.add_flywheel(any_place(plan, number))
  grip = flywheel_center(plan, plan.flywheels[0]) + offset(miss)
  if handle_at(plan, grip) is not some(:flywheel(_)) { return }
  expect after(plan, :hand, [grip]) == (plan, none)
  expect after(plan, :hand, [grip, grip + offset(shake) / 4]) == (plan, none)
}

test "wherever a flywheel is let go, nothing else changes, and it doesn't go far from the pointer" (
  number: u16,
  miss: (Tenths, Tenths),
) {
  plan = town.first_plan()
  drop = plan.point_of(any_place(plan, number)) + offset(miss) * 2
  (moved, _) = after(plan, :hand, [flywheel_center(plan, plan.flywheels[0]), drop])
  expect (moved.network, moved.stops, moved.flywheels.size) == (plan.network, plan.stops, 1)
  expect moved == plan or (plan.point_of(moved.flywheels[0]) - drop).length() < 2
}

test "letting go on a flywheel itself is letting go on its place" {
  var plan = town.first_plan()
  plan.add_flywheel(Place { line: :lime, post: 78 })
  (own, other) =
    (flywheel_center(plan, plan.flywheels[0]), flywheel_center(plan, plan.flywheels[1]))

  // This part of each is within reach of the post next to its own.
  toward_track = vec2(0.7, -1)
  expect after(plan, :hand, [own, other, own + toward_track]) == (plan, none)
  expect after(plan, :hand, [own, other - toward_track]) == (plan, some(Refusal.no_room))
}

// ## Dragging a stop

test "a dragged stop follows a pointer that's out of reach, and breaks a tie the other way" {
  (plan, halfway) = (lines_apart(8), vec2(20.5, 0))
  expect with_stop_dragged(plan, 1, vec2(20, -30))?.stops[1].place == rose(20)
  expect place_at(plan, vec2(20, -30)) is none
  expect with_stop_dragged(plan, 1, halfway)?.stops[1].place == rose(20)
  expect place_at(plan, halfway) == rose(21)
}

// ## Erasing

// Two level lines, this many spans apart, with stops at posts 2, 15, 29, 43 and 57.
fn lines_apart(spans: F32) -> Plan {
  var plan = Plan()
  for y in [0, spans] { plan.add_line(level_track(60, y)) }
  plan
}

test "a click on a cable near its end erases the cable, and not the line" {
  var plan = lines_apart(8)
  plan.add_cable(rose(8), azure(8))
  expect after(plan, :erase, [vec2(8, 1.6)]) == (lines_apart(8), none)
}

type Thing = stop | switch | cable | flywheel
type Gap = Int where 2 <= it <= 9
type Slant = Int where -4 <= it <= 4

// Points along the middle of every shape that's drawn for one plan and not for the other.
fn drawn_only_in(plan: Plan, other: Plan) -> List<Vec2> {
  others = fixtures.shapes_of(other).map(shape => (shape.from, shape.to))
  fixtures.shapes_of(plan)
    .filter(
      shape => not others.has((shape.from, shape.to)) and not others.has((shape.to, shape.from))
    )
    .flat_map(shape => List.filled_by(21, step => shape.from.mix(shape.to, F32(step) / 20)))
}

test "a click on any part of a thing erases just that, and a click on bare track erases its line" (
  thing: Thing,
  gap: Gap,
  slant: Slant,
) {
  bare = lines_apart(F32(gap))
  var plan = copy bare
  _ = match thing {
    :stop => plan.add_stop(rose(22))
    :switch => plan.add_switch(rose(22))
    :cable => plan.add_cable(rose(22), azure(22 + slant))
    :flywheel => plan.add_flywheel(rose(22))
  } catch :cable_too_long {
    return
  }

  parts = drawn_only_in(plan, bare) + plan.flywheels.map(place => flywheel_center(plan, place))
  for point in parts {
    // A cable's very ends are on the tracks, and may count as either.
    if thing == :cable and not (0.3 < point.y < F32(gap) - 0.3) { continue }
    expect after(plan, :erase, [point]) == (bare, none)
  }

  var without_rose = copy plan
  without_rose.remove_line(:rose)
  expect after(plan, :erase, [vec2(each(F32(18), F32(36)), 0)]) == (without_rose, none)
}

// ## Things on top of each other

test "where two cables cross at their middles, a click throws the switch that shows" {
  var plan = lines_apart(4)
  plan.add_cable(rose(20), azure(24))
  plan.add_cable(rose(24), azure(20))
  (thrown, _) = after(plan, :hand, [vec2(22, 2)])
  expect thrown.network.cables.map(cable => cable.contact) == [:closed, :open]
}

type Hair = Int where -5 <= it <= 5

test "of two things at one point, or a hair apart, Erase takes the one that's drawn on top" (
  thing: Thing?,
  hair: Hair,
  miss: (Tenths, Tenths),
) {
  // The third line is for cables to go to.
  var under = lines_apart(F32(hair) / 1000)
  under.add_line(level_track(60, 8))
  var both = copy under
  for place in [rose(22), azure(22)] {
    under = both
    match thing {
      some(:stop) => both.add_stop(place)
      some(:switch) => both.add_switch(place)
      some(:cable) => both.add_cable(place, Place { line: :lime, post: 22 })
      some(:flywheel) => both.add_flywheel(place)
      none => under.remove_line(:azure)
    }
  }

  middle = match thing {
    some(:cable) => vec2(22, 4)
    some(:flywheel) => flywheel_center(both, azure(22))
    else => vec2(22, 0)
  }

  expect after(both, :erase, [middle + offset(miss) / 4]) == (under, none)
}

// Violet hides the bottom of the Lime ring.
fn town_with_violet() -> Plan {
  after(town.first_plan(), :line, [at_pixel(160, 440), at_pixel(600, 440)]).0
}

test "all along a shared stretch, and beside it, Erase takes the line on top" {
  plan = town_with_violet()
  for x in 340..=415 {
    for y in [425, 433, 440, 447, 452] {
      expect after(plan, :erase, [at_pixel(x, y)]) == (town.first_plan(), none)
    }
  }
}

test "on a shared stretch, every tool builds on the line on top" {
  (plan, at) = (town_with_violet(), at_pixel(382, 440))
  violet = Place { line: :violet, post: 22 }
  expect after(plan, :stop, [at]).0.stops.last()?.place == violet
  expect after(plan, :switch, [at]).0.network.switches.has(violet)
  expect after(plan, :flywheel, [at]).0.flywheels.last() == violet
  expect after(plan, :hand, [flywheel_center(plan, plan.flywheels[0]), at]).0.flywheels == [violet]

  (with_mint, _) = after(plan, :line, [at_pixel(300, 500), at_pixel(480, 500)])
  expect after(with_mint, :cable, [at, at_pixel(380, 500)]).0.network.cables.last()?.from == violet
  expect after(with_mint, :cable, [at_pixel(380, 500), at]).0.network.cables.last()?.to == violet
}

test "Erase takes the stop that shows, even if it's the hidden line's" {
  plan = town_with_violet()
  for (x, name) in [(313, "Gasworks"), (461, "Sprague")] {
    expect after(plan, :erase, [at_pixel(x, 440)]).0.stops
      == plan.stops.filter(stop => stop.name != name)
  }
}

// ## Against the picture

fn outline_of(shape: Shape) -> (Vec2, Vec2, F32) { (shape.from, shape.to, shape.radius) }

// What's drawn for these lines' tracks, with nothing standing on them.
fn bare_tracks(plan: Plan, lines: [Line]) -> List<Shape> {
  var bare = Plan()
  for line in lines { bare.add_line(plan.network.track(line)) }
  all = fixtures.shapes_of(bare)
  all[..all.size - fixtures.switches_and_stops(bare, _ => true).size]
}

// The line that has the uppermost part of track at a point.
fn line_in_picture(plan: Plan, point: Vec2) -> Line? {
  lines = plan.network.tracks.keys()
  top = try shapes_at(bare_tracks(plan, lines), point).last()
  lines.last_where(line => bare_tracks(plan, [line]).map(outline_of).has(outline_of(top)))
}

fn places_of_things(plan: Plan) -> List<Place> {
  plan.stops.map(stop => stop.place)
    + plan.network.switches.keys()
    + plan.flywheels
    + plan.network.cables.map(cable => cable.from)
}

test "wherever a track shows, the tools build on that line, and Erase takes no other" (
  pile: Pile,
  aims: [(u16, (Tenths, Tenths)); 4],
) {
  plan = pile.plan()
  if plan.stops.is_empty() { return }
  for (number, miss) in aims {
    place = any_place(plan, number)
    point = plan.point_of(place) + offset(miss) * 0.47
    shown = line_in_picture(plan, point) else continue
    expect place_at(plan, point)?.line == shown

    var changed = [Tool.stop, :switch, :flywheel].map(tool => after(plan, tool, [point]).0)
    changed.push(after(plan, :cable, [point, plan.point_of(any_place(plan, number / 2))]).0)
    for flywheel in plan.flywheels {
      changed.push(after(plan, :hand, [flywheel_center(plan, flywheel), point]).0)
    }

    for built in changed.flat_map(places_of_things) {
      expect built.line == shown or places_of_things(plan).has(built)
    }

    left = after(plan, :erase, [point]).0.network.tracks
    expect plan.network.tracks.all((line, _) => line == shown or left.has(line))
  }
}

test "Erase never takes a line from under a cable" (slant: Slant, miss: (Tenths, Tenths)) {
  var plan = lines_apart(7)
  plan.add_line(level_track(60, 1))
  plan.add_cable(rose(22), azure(22 + slant))
  point = vec2(22 + F32(slant) / 7, 1) + offset(miss) / 14
  expect after(plan, :erase, [point]).0.network.tracks == plan.network.tracks
}

test "where one stop covers another, Shift and Erase take the one that shows" (
  pile: Pile,
  miss: (Tenths, Tenths),
) {
  var plan = pile.plan()
  for _ in 0..plan.flywheels.size { plan.remove_flywheel(0) }

  // The stops are drawn last, with two shapes each.
  picture = fixtures.shapes_of(plan)
  stops = picture[picture.size - 2 * plan.stops.size..].chunks(2)
  for stop in plan.stops {
    point = plan.point_of(stop.place) + offset(miss) * 0.37
    is_there = stops.map(parts => not shapes_at(parts, point).is_empty())
    if is_there.count(it => it) < 2 { continue }
    top = is_there.find_last_where(it => it) else panic("there are two")
    expect handle_at(plan, point) == some(Target.stop(top))
  }
}
