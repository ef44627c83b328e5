// The page as a whole: its first screen, and play with a good GPU, a slow one or none.
import shading { vec2 }
import test_tabs { becomes_true, css, open_tab, wait }
import ./landmarks { red_switch }
import ./readings { expect_ledger_adds_up, figures, shows, shows_closed, shows_white, summary }
import ./rules/town
import ./scene/layout
import ./scene/movers
import ./steps { click_at, draw, open_quick_town, open_town }
import ./world { World }

with test_tabs

test "the first screen shows each kind of thing where the world has it" {
  set_time_limit(120s)
  (tab, twin) = (open_town(), World(town.first_plan(), 3))
  plan = twin.railway.plan
  expect plan.stops.any(stop => shows_white(tab, plan.point_of(stop.place)))
  expect shows(tab, layout.flywheel_center(plan, plan.flywheels[0]), (r, _, b) => b > r + 60)
  expect shows(tab, vec2(33.3, 6.3), (r, g, _) => r > g + 50)

  // This spark is clear of both its trains. The page is two frames ahead of its twin.
  spark = twin.sparks.first_where(spark => 4 < spark.hops < F32(spark.route.size - 5))
    else panic("there are sparks")
  head = movers.spark_point(plan, spark, spark.hops + 0.5)
  expect shows(tab, head, (_, g, _) => g > 120)

  scorch = twin.scorches.values().max_by(mark => (mark.ember * 100).to_int_clamped())
    else panic("there's waste")
  around = List.filled_by(12, k => scorch.at + shading.direction(F32(k)) * 1.3)
  expect around.any(point => shows(tab, point, (r, g, b) => r > 2 * g and r > 2 * b))

  beats = twin.railway.fleet.trains.map(train => twin.railway.beat_of(train))
  beat = beats.first_where(beat => beat.place.line == :lime and beat.advance == 0)
    else panic("one is standing")
  car = plan.network.track(:lime).beside(beat.along, F32(beat.direction) * 2.3)
  expect shows(tab, car, (_, g, b) => g > 190 and g > b + 50)
}

test "the ledger on the page adds up, and a limit of nothing ends all holds" {
  set_time_limit(120s)
  tab = open_town()
  tab.set_gpu_drawing(false)
  tab.set_frame_rate(10)
  expect becomes_true(30s, () => tab.count(css(".hold")) > 0)
  tab.type("Hold limit", "0")
  expect tab.count(css(".hold")) == 0 and tab.has_text(css("label"), "for 0 s")
  expect_ledger_adds_up(tab)
}

test "at two frames a second, each frame plays just one beat" {
  set_time_limit(120s)
  tab = open_quick_town()
  tab.set_frame_rate(2)
  tab.click("Reset figures")
  wait(10s)
  expect summary(tab).ends_with(" in 0:02")
}

const needs_gpu = "This page needs WebGPU."

test "play waits while the GPU is lost, and then goes on from where it was" {
  set_time_limit(240s)
  tab = open_quick_town()
  click_at(tab, red_switch)
  before = (figures(tab), summary(tab))
  tab.lose_gpu(missing_for: 5s)
  wait(4s)
  expect tab.is_visible(needs_gpu) and (figures(tab), summary(tab)) == before

  // The page asks for a GPU every two seconds, so it has played for just the last two.
  wait(4s)
  expect not tab.is_visible(needs_gpu) and summary(tab).ends_with(" in 0:08")
  expect figures(tab).recovered > before.0.recovered
  tab.set_frame_rate(60)
  wait(100ms)
  draw(tab)
  expect tab.count(css(".name")) == 20 and shows_closed(tab, red_switch) and tab.is_enabled("Undo")
}

test "a browser that never has a GPU says so, shows no names and plays nothing" {
  tab = open_tab("/")
  wait(10s)
  expect tab.is_visible(needs_gpu) and tab.count(css(".name")) == 0
  expect summary(tab) == "48.4% saved in 0:06"
}
