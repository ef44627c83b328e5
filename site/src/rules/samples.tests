// Networks for the other tests.
import shading { vec2 }
import ./kept { Kept }
import ./network { Network }
import ./place { Line, Place }
import ./plan { Plan }
import ./town
import ./track { Track }

pub fn rose(post: Int) -> Place { Place { line: :rose, post } }
pub fn azure(post: Int) -> Place { Place { line: :azure, post } }

// A level track, on which each post's x is its number.
pub fn level_track(posts: Size, y: F32) -> Track {
  Track { posts: List.filled_by(posts, post => vec2(F32(post), y)), is_ring: false }
}

// Two level lines of 60 posts, four spans apart, with nothing to join them.
pub fn two_lines() -> Network {
  var network = Network {}
  network.tracks[:rose] = level_track(60, 0)
  network.tracks[:azure] = level_track(60, 4)
  network
}

// The same two lines, each with stops at posts 2, 15, 29, 43 and 57.
pub fn two_line_plan() -> Plan {
  var plan = Plan()
  plan.add_line(level_track(60, 0))
  plan.add_line(level_track(60, 4))
  plan
}

// Six lines of the greatest length, joined in the middle, with a flywheel on every other one.
pub fn largest_plan() -> Plan {
  var plan = Plan()
  for number, line in Line.all {
    plan.add_line(level_track(160, F32(number * 4)))
    if number % 2 == 0 { plan.add_flywheel(Place { line, post: 70 }) }
    if number > 0 {
      plan.add_cable(Place { line: Line.all[number - 1], post: 80 }, Place { line, post: 80 })
    }
  }

  plan
}

pub fn town_without(line: Line) -> Kept {
  var plan = town.first_plan()
  plan.remove_line(line)
  Kept { plan, limit: 3 }
}
