// The parts of the picture that move: trains, flywheels, sparks and embers.
import math { tau }
import shading { Vec2, direction, fract, random, rgb, srgb }
import ../rules/fleet { Train }
import ../rules/ledger { flywheel_capacity }
import ../rules/place { Place }
import ../rules/plan { Plan }
import ../world { Scorch, Spark, World }
import ./fixtures { ink }
import ./layout { flywheel_center }
import ./shapes { Shape, add_arc, bar, disc }

const gold = rgb(9, 5, 0.9)
pub const ice = rgb(0.8, 5, 9)
const fire = rgb(7, 0.9, 0.1)

// The dial round a flywheel shows its charge.
pub const dial_radius: F32 = 1.35

pub data Movers { solids: List<Shape> = [], glows: List<Shape> = [] }

pub fn Movers.of(world: World) -> Movers {
  var movers = Movers {}
  for place in world.railway.plan.flywheels { movers.add_flywheel(world, place) }
  for train in world.railway.fleet.trains { movers.add_train(world, train) }
  for spark in world.sparks { movers.add_spark(world.railway.plan, spark) }
  for place, scorch in world.scorches {
    if scorch.ember > 0.05 { movers.add_embers(scorch, place.post * 10, world.time) }
  }

  movers
}

fn Movers.add_flywheel(edit self, world: World, place: Place) {
  at = flywheel_center(world.railway.plan, place)
  charge = F32(world.railway.ledger.charge(place)) / flywheel_capacity
  @solids.push(bar(world.railway.plan.point_of(place), at, 0.1, ice * 0.1))
  @solids.extend([disc(at, 1.6, ink), disc(at, 1.05, ice * 0.06), disc(at, 0.85, ink)])
  turn = if charge > 0 { world.time * 7 } else { 0 }
  for spoke in 0..3 {
    @solids.push(bar(at, at + direction(turn + F32(spoke) * tau / 3) * 0.85, 0.14, ice * 0.12))
  }

  add_arc(edit @solids, at, dial_radius, 1, ice * 0.01)
  add_arc(edit @solids, at, dial_radius, charge, ice * 0.3)
  @glows.push(disc(at, 5, ice * (charge * 0.5)))
}

// A train's roof shines gold as it brakes, and white as it pulls away.
fn Movers.add_train(edit self, world: World, train: Train) {
  beat = world.railway.beat_of(train)
  track = world.railway.plan.network.track(beat.place.line)
  (middle, side) = (beat.along + beat.advance * world.fraction, F32(beat.direction))
  shine =
    gold * (F32(beat.motion.recovers()) / 80) + rgb(2, 2.4, 3) * (F32(beat.motion.needs()) / 40)
  for car in -1..=1 {
    along = middle + F32(car) * 1.15
    (back, front) = (track.beside(along - 0.25, side * 1.4), track.beside(along + 0.25, side * 1.4))
    @solids.push(bar(back, front, 0.5, ink))
    @solids.push(bar(back, front, 0.39, srgb(beat.place.line.hex) * 1.4))
    @solids.push(bar(back, front, 0.13, ink + shine))
  }

  @glows.push(disc(track.beside(middle + side * 1.8, side * 1.4), 1.8, rgb(3, 3, 2.4)))
  @glows.push(disc(track.beside(middle, side), 5, shine * 0.7))
  if train.hold is some(hold) {
    add_arc(
      edit @solids,
      track.point_at(middle),
      2.3,
      1 - F32(train.waited) / F32(hold.beats),
      gold * 0.18,
    )
  }
}

pub fn spark_point(plan: Plan, spark: Spark, hops: F32) -> Vec2 {
  hop = hops.to_int_clamped(0, spark.route.size - 2)
  plan.point_of(spark.route[hop]).mix(plan.point_of(spark.route[hop + 1]), hops - F32(hop))
}

fn Movers.add_spark(edit self, plan: Plan, spark: Spark) {
  color = (if spark.is_for_flywheel { ice } else { gold }) * (F32(spark.units) / 24)
  head = spark_point(plan, spark, spark.hops)
  @glows.push(disc(head, 2.2, color))
  @glows.push(bar(spark_point(plan, spark, max(spark.hops - 1.2, 0)), head, 0.9, color * 0.5))
}

// Unclaimed sparks spray out from the rails, and fade as they fly.
fn Movers.add_embers(edit self, scorch: Scorch, seed: Int, time: F32) {
  for ember in seed..seed + 8 {
    age = fract(time * 1.4 + random(ember))
    flight = direction(random(ember + 5000) * tau) * (0.5 + age * (2 - age) * 2.8)
    @glows.push(
      bar(scorch.at + flight * 0.88, scorch.at + flight, 0.8, fire * (scorch.ember * (1 - age)))
    )
  }
}
