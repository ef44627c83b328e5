import math
import shading { Vec2, direction, vec2 }
import ./edits { Edit, busy_plan, edited }
import ./fleet
import ./samples { azure, level_track, rose }
import ./sketch
import ./track { max_posts, min_posts }
import ../scene/fixtures
import ../scene/movers { Movers }
import ../scene/painter { Extent, camera_for }
import ../world { World }

// The order of the lines decides which is drawn on top, and `==` doesn't see it.
fn expect_reads_back(plan: Plan, limit: HoldLimit = 3) {
  kept = Kept.from_text(Kept { plan, limit }.to_text()) else panic("it should be read")
  expect kept == Kept { plan, limit }
  expect kept.plan.network.tracks.keys() == plan.network.tracks.keys()
  expect kept.plan.network.switches.keys() == plan.network.switches.keys()
}

test "whatever edits led to a map, it reads back just the same" (
  changes: [Edit; 24],
  limit: HoldLimit,
) {
  var plan = busy_plan()
  for change in changes { plan = edited(plan, change) }
  expect_reads_back(plan, limit)
}

test "so does a map with nothing on it, and a new line or ring of any length" {
  expect_reads_back(Plan())
  for size in min_posts..=max_posts {
    radius = F32(size) / math.tau
    round = List.filled_by(size, post => direction(F32(post) / radius) * radius)
    var plan = Plan()
    plan.add_line(level_track(size, 0))
    plan.add_line(Track { posts: round, is_ring: true })
    expect_reads_back(plan)
  }
}

test "so does any scribble, even far from the town" (points: List<(u8, u8)>, away: i16) {
  stroke = points.map(((x, y)) => vec2(F32(x), F32(y)) / 8 + F32(away))
  var plan = Plan()
  plan.add_line(sketch.unchecked_track(stroke) else return)
  expect_reads_back(plan)
}

// ## Damage

fn busy_text() -> Text { Kept { plan: busy_plan(), limit: 5 }.to_text() }

fn read_after(damage: fn(edit Parts)) -> Kept? {
  var parts = json.decode<Parts>(busy_text()) catch _ { panic("it was just written") }
  damage(edit parts)
  Kept.from_text(json.encode(parts))
}

fn is_refused(damage: fn(edit Parts)) -> Bool { read_after(damage) is none }

fn Parts.track(self, line: Line) -> edit Track { @tracks[line] }

const undrawn = Place { line: :pearl, post: 5 }

test "text that's cut short, or has a wrong word or limit, can't be read" {
  text = busy_text()
  expect Kept.from_text(text) is not none
  for size in 0..text.size by 7 { expect Kept.from_text(text.first_bytes(size)) is none }
  swaps: List<(Text, Text)> = [
    (`"limit":5`, `"limit":9`),
    (`"limit":5`, `"limit":-1`),
    (`"contact"`, `"contract"`),
    (`"switches"`, `"swatches"`),
    (`"lime"`, `"lemon"`),
  ]
  for (right, wrong) in swaps { expect Kept.from_text(text.replace(right, wrong)) is none }
}

test "nothing is read that stands off its line, or on one that isn't drawn" {
  place = each(undrawn, rose(-1), rose(60), rose(Int.max_value()))
  expect is_refused(parts => parts.stops.push(Stop { place, name: "New" }))
  expect is_refused(parts => parts.switches[place] = :open)
  expect is_refused(parts => parts.cables.push(Cable { from: place, to: azure(59) }))
  expect is_refused(parts => parts.cables.push(Cable { from: azure(0), to: place }))
  expect is_refused(parts => parts.flywheels.push(place))
}

test "stops are read only if there are enough, not too many, apart, and each with its own name" {
  expect not is_refused(parts => parts.stops.push(Stop { place: rose(20), name: "New" }))
  expect is_refused(parts => parts.stops.push(Stop { place: rose(20), name: each("Faraday", " ") }))
  expect is_refused(parts => parts.stops.push(Stop { place: rose(13), name: "New" }))
  expect is_refused(parts => parts.stops[0].place.post = 1)
  expect is_refused(parts => parts.stops.remove_range(0, 4))
  expect is_refused(parts => parts.tracks[:pearl] = level_track(20, 30))
  for added in 7..=8 {
    expect (added == 8) == is_refused(parts => {
      parts.tracks[:rose] = level_track(120, 0)
      for k in 0..added {
        parts.stops.push(Stop { place: rose(65 + 5 * k), name: "New {k}" })
      }
    })
  }
}

test "switches, cables and flywheels are read only where a tool would have put them" {
  expect is_refused(parts => parts.switches[rose(each(37, 59))] = :open)
  for to in [azure(40), rose(25), azure(20)] {
    expect is_refused(parts => parts.cables.push(Cable { from: rose(20), to }))
  }

  for added in 4..=5 {
    cables = List.filled_by(added, post => Cable { from: rose(post), to: azure(post) })
    expect (added == 5) == is_refused(parts => parts.cables += cables)
  }

  expect not is_refused(parts => parts.flywheels += [rose(1), rose(2)])
  expect is_refused(parts => parts.flywheels += [rose(1), rose(2), rose(3)])
  expect is_refused(parts => parts.flywheels.push(rose(12)))
}

test "a track isn't read if it has a jump, is too short, or is off the edge of the world" {
  expect is_refused(parts => parts.track(:rose).posts[each(0, 50, 59)].y = each(F32(1), F32.nan()))
  expect is_refused(parts => parts.track(:rose).is_ring = true)
  expect is_refused(parts => {
    parts.cables.clear()
    parts.tracks[:rose] = level_track(60, 3e38)
  })

  var plan = Plan()
  plan.add_line(level_track(14, 0))
  text = Kept { plan, limit: 3 }.to_text()
  short = text.replace("{json.encode(vec2(0, 0))},", "")
  expect short != text and Kept.from_text(short) is none
}

type Post = Int where -2 <= it <= 62
type Few = Int where 0 <= it <= 2

type Damage =
  | stop(Few, Line, Post)
  | no_stop(u8)
  | switch(Line, Post)
  | cable(Line, Post, Line, Post)
  | flywheel(Line, Post)
  | no_line(Line)
  | squash(Line, to: (F32, F32))
  | slide(Line, by: (F32, F32))

fn Parts.suffer(edit self, damage: Damage) {
  match damage {
    :stop(name, line, post) => @stops.push(Stop { place: Place { line, post }, name: "{name}" })
    :no_stop(number) => _ = @stops.remove(number % @stops.size)
    :switch(line, post) => @switches[Place { line, post }] = :open
    :cable(line, post, other_line, other_post) => @cables.push(Cable {
      from: Place { line, post },
      to: Place { line: other_line, post: other_post },
    })
    :flywheel(line, post) => @flywheels.push(Place { line, post })
    :no_line(line) => _ = @tracks.swap_remove(line)
    :squash(line, (x, y)) => @move_posts(line, _ => vec2(x, y))
    :slide(line, (x, y)) => @move_posts(line, post => post + vec2(x, y))
  }
}

// The cables go too, or their length would nearly always give the damage away.
fn Parts.move_posts(edit self, line: Line, moved: fn(Vec2) -> Vec2) {
  @cables.clear()
  if edit @tracks.get(line) is some(track) { track.posts = track.posts.map(moved) }
}

test "whatever damage gets past the checks, the map can be run, drawn and kept" (
  damages: [Damage; 2],
) {
  set_time_limit(120s)
  kept = read_after(parts => for damage in damages { parts.suffer(damage) }) else return
  expect_reads_back(kept.plan)
  world = World(kept.plan, kept.limit)
  camera = camera_for(Extent.of(kept.plan), 760.0, 560.0)
  for shape in fixtures.shapes_of(kept.plan) + Movers.of(world).solids {
    across = (shape.from - camera.top_left) / camera.size
    expect -0.1 < across.x < 1.1 and -0.1 < across.y < 1.1
  }
}
