// The page as a whole: its first screen, and play.
import shading { vec2 }
import test_tabs { becomes_true, css }
import ./readings { expect_ledger_adds_up, shows, shows_white }
import ./rules/town
import ./scene/movers
import ./steps { open_town }
import ./world { World }

with test_tabs

test "the first screen shows each kind of thing where the world has it" {
  set_time_limit(120s)
  (tab, twin) = (open_town(), World(town.first_plan(), 3))
  plan = twin.railway.plan
  expect plan.stops.any(stop => shows_white(tab, plan.point_of(stop.place)))
  expect shows(tab, movers.flywheel_center(plan, plan.flywheels[0]), (r, _, b) => b > r + 60)
  expect shows(tab, vec2(33.3, 6.3), (r, g, _) => r > g + 50)

  // This spark is clear of both its trains. The page is two frames ahead of its twin.
  spark = twin.sparks.first_where(spark => 4 < spark.hops < F32(spark.route.size - 5))
    else panic("there are sparks")
  head = movers.spark_point(plan, spark, spark.hops + 0.5)
  expect shows(tab, head, (_, g, _) => g > 120)

  scorch = twin.scorches.values().max_by(mark => (mark.ember * 100).to_int_clamped())
    else panic("there's waste")
  around = List.filled_by(12, k => scorch.at + shading.direction(F32(k)) * 1.3)
  expect around.any(point => shows(tab, point, (r, g, b) => r > 2 * g and r > 2 * b))

  beats = twin.railway.fleet.trains.map(train => twin.railway.beat_of(train))
  beat = beats.first_where(beat => beat.place.line == :lime and beat.advance == 0)
    else panic("one is standing")
  car = plan.network.track(:lime).beside(beat.along, F32(beat.direction) * 2.3)
  expect shows(tab, car, (_, g, b) => g > 190 and g > b + 50)
}

test "the ledger on the page adds up, and a limit of nothing ends all holds" {
  set_time_limit(120s)
  tab = open_town()
  tab.set_gpu_drawing(false)
  tab.set_frame_rate(10)
  expect becomes_true(30s, () => tab.count(css(".hold")) > 0)
  tab.type("Hold limit", "0")
  expect tab.count(css(".hold")) == 0 and tab.has_text(css("label"), "for 0 s")
  expect_ledger_adds_up(tab)
}
