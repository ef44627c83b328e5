// The one world that the page shows, and what a person is doing to it.
import shading { Vec2 }
import storage
import extra/undo
import widgets/toasts
import ./keeper
import ./rules/fleet { HoldLimit }
import ./rules/kept { Kept }
import ./rules/plan { Plan }
import ./rules/town
import ./tools { Tool }
import ./world { World }

// A drag belongs to the `pointer` that began it, and other fingers are ignored until it ends.
// `tool` and `before` are as they were at the press, and `stop` is the stop that's being shifted.
pub data Drag { pointer: Int, tool: Tool, path: List<Vec2>, before: Plan, stop: Size? }

pub var world = World(keeper.state.known.plan, keeper.state.known.limit)
pub var tool = Tool.hand
pub var drag: Drag? = none
pub var history = undo.History<Plan>.new(max_steps: 100)

live the_town = town.first_plan()
pub live is_town = @world.railway.plan.is_same_map_as(@the_town)

// A stop moves on the map as it's dragged, but that isn't a change until it's let go.
pub live finished = Kept {
  plan: @drag?.before else @world.railway.plan,
  limit: @world.railway.fleet.limit,
}

// No event changes the map or the limit without keeping them, or else saying that it couldn't.
tested claim keeper.state.status.trouble is some(:unsaved) or @finished == keeper.state.known

live other_tabs = storage.watch(keeper.key, on.outside_change: catch_up())

pub fn pass(seconds: F32) { @world.pass(seconds) }

pub fn reset_figures() { @world.reset_meter() }

pub fn choose(chosen: Tool) { @tool = chosen }

pub fn set_hold_limit(limit: HoldLimit) {
  catch_up()
  @world.set_hold_limit(limit)
  keeper.keep(@finished)
}

fn finish(plan: Plan) {
  @world.replace_plan(plan)
  keeper.keep_edit(@finished)
}

pub fn press(pointer: Int, point: Vec2) {
  // A browser may not report a release, as when a menu opens.
  cancel(pointer)
  if @drag is not none { return }
  before = @world.railway.plan
  stop = tools.stop_held(before, @tool, point)
  @drag = Drag { pointer, tool: @tool, path: [point], before, stop }
}

pub fn move(pointer: Int, point: Vec2) {
  if @drag?.pointer != pointer { return }
  if edit @drag is some(drag) { drag.path.push(point) }
  stop = @drag?.stop else return
  if tools.with_stop_dragged(@world.railway.plan, stop, point) is some(plan) { @world.replan(plan) }
}

pub fn lift(pointer: Int) {
  catch_up()
  if @drag?.pointer != pointer { return }
  ended = @drag.take() else return
  var plan = copy @world.railway.plan
  if ended.stop is none {
    tools.apply(edit plan, ended.tool, ended.path) catch refusal { toasts.show(refusal.message) }
  }

  if plan == ended.before { return }
  @history.record(ended.before)
  finish(plan)
}

pub fn cancel(pointer: Int) {
  if @drag?.pointer != pointer { return }
  if @drag.take() is some(ended) and ended.stop is not none { @world.replan(ended.before) }
}

// A button that changes the whole map begins here, so that it acts on the finished one.
fn settle() {
  catch_up()
  if @drag?.pointer is some(pointer) { cancel(pointer) }
}

pub fn take_back() {
  settle()
  var plan = copy @world.railway.plan
  if @history.undo(edit plan) { finish(plan) }
}

pub fn start_over() {
  settle()
  _ = bring_back(@the_town)
}

pub fn restore(wanted: Kept) {
  settle()
  @world.set_hold_limit(wanted.limit)
  if not bring_back(wanted.plan) { keeper.keep(@finished) }
}

// Changes to a map, as one step of Undo. Returns false, and keeps nothing, if it's here already.
fn bring_back(plan: Plan) -> Bool {
  if @world.railway.plan.is_same_map_as(plan) { return false }
  @history.record(@world.railway.plan)
  finish(plan)
  true
}

// Takes in what another tab has kept. A tab that was frozen isn't told of that, so each change here
// begins with this too, or it could save an old map over a newer one.
fn catch_up() {
  news = keeper.read_news(@finished)
  if news.limit is some(limit) { @world.set_hold_limit(limit) }
  plan = news.plan else return
  if news.undo != :left_alone { @history.clear() }
  if news.undo == :only_own_map { @history.record(@finished.plan) }
  @drag = none
  @world.replace_plan(plan)
}
