// Times each stand as someone on the platform would, and never looks at a train's own counters.
import ./edits { Edit, Shift, busy_plan, edited }
import ./fleet { HoldLimit }
import ./place { Place }
import ./plan { Plan }
import ./railway { Railway }
import ./samples { level_track, rose, two_line_plan }
import ./spacing
import ./timetable { Beat }

// A train's time within half a span of one post, and for how many of those beats it has stood.
data Visit { place: Place, direction: Int, stood: Int = 0 }

type Watch { railway: Railway, visits: List<Visit> = [] }

fn Watch.new(plan: Plan, limit: HoldLimit) -> Watch {
  var watch = Watch { railway: Railway(plan, limit) }
  watch.replan(plan)
  watch
}

// An edit renumbers the trains, so each is known by where it is. It may have been turned round.
fn Watch.replan(edit self, plan: Plan) {
  before = @railway.fleet.trains.map(train => @railway.beat_of(train))
  has_same_stops =
    plan.stops == @railway.plan.stops and plan.network.tracks == @railway.plan.network.tracks
  @railway.replan(plan)

  // An edit that leaves the stops alone moves no train, and cuts no usual stand short.
  after = @railway.fleet.trains.map(train => @railway.beat_of(train))
  if has_same_stops {
    expect after.size == before.size and after.all(beat => before.has(beat))
  }

  @visits = after.map(beat => {
    Beat { place, direction, .. } = beat
    here = @visits.filter(visit => visit.place == place)
    earlier = here.min_by(visit => visit.direction != direction)
    Visit { place, direction, stood: earlier?.stood else 0 }
  })
}

// The usual stand is 35 beats, and a train may be held for the limit on top of that.
fn Watch.run(edit self, beats: Int) {
  for _ in 0..beats {
    @railway.step()
    for index, train in @railway.fleet.trains {
      Beat { place, direction, advance, .. } = @railway.beat_of(train)
      edit visit = @visits[index]
      visit = Visit { place, direction, stood: if place == visit.place { visit.stood } else { 0 } }
      if advance == 0 {
        visit.stood += 1
        expect visit.stood <= 35 + @railway.fleet.limit * 10
      }

      expect spacing.slack(@railway.fleet.trains, index) >= 0
    }
  }
}

// Runs until a train that's bound for the later posts has stood at this place for so many beats.
fn Watch.wait_at(edit self, place: Place, stood: Int) {
  while not @visits.has(Visit { place, direction: 1, stood }) { @run(1) }
}

fn stop_at(plan: Plan, place: Place) -> u8? {
  u8.of(try plan.stops.find_where(stop => stop.place == place))
}

test "a stop that's dragged away and back doesn't make its train stand again" {
  var watch = Watch(two_line_plan(), 0)
  watch.wait_at(rose(15), each(1, 20, 35))
  watch.replan(edited(two_line_plan(), :move_stop(1, each(-2, -1, 1, 2))))
  watch.replan(two_line_plan())
  watch.run(80)
}

test "a train doesn't stand again when its stop becomes the end of the line" {
  // This line is short enough to have a single train.
  var plan = Plan()
  plan.add_line(level_track(15, 0))
  var watch = Watch(plan, 0)
  watch.replan(edited(plan, :add_stop(7)))
  expect watch.visits.size == 1
  watch.wait_at(rose(7), each(20, 35))
  watch.run(each(0, 1, 5))
  watch.replan(edited(watch.railway.plan, :remove_stop(1)))
  watch.run(80)
}

test "a train that's carried along with the end of its line stands no longer in all" {
  var plan = Plan()
  plan.add_line(level_track(24, 0))
  var watch = Watch(plan, 0), stood = 1
  watch.run(100)
  watch.wait_at(rose(2), 1)
  for post in 3..=9 {
    plan.move_stop(0, post)
    watch.replan(plan)
    watch.run(5)
    stood += watch.visits[0].stood
  }

  expect stood == 35
}

type Beats = Int where 0 <= it <= 40

// `drag` and `erase` are aimed at the stops that trains are at, where they can do the most harm.
type Action =
  | change(Edit)
  | drag(train: u8, path: [Shift; 3], is_canceled: Bool)
  | erase(train: u8, offset: Shift)
  | undo
  | set_limit(HoldLimit)

fn Watch.stop_by(self, train: u8) -> u8? {
  stops = @visits.filter_map(visit => stop_at(@railway.plan, visit.place))
  stops.get(train % max(stops.size, 1))
}

fn Watch.act(edit self, action: Action, edit history: List<Plan>) {
  before = copy @railway.plan
  match action {
    :change(change) => @replan(edited(before, change))
    :drag(train, path, is_canceled) => {
      stop = @stop_by(train) else return
      for shift in path { @replan(edited(before, :move_stop(stop, shift))) }
      if is_canceled { @replan(before) }
    }
    :erase(train, offset) =>
      @replan(edited(before, :remove_stop(u8.wrap(Int(@stop_by(train) else return) + offset / 3))))
    :undo => return @replan(history.pop() else return)
    :set_limit(limit) => @railway.set_hold_limit(limit)
  }

  if @railway.plan != before { history.push(before) }
}

test "through any edits, drags and limits, no train outstays the limit, and trains keep apart" (
  limit: HoldLimit,
  turns: [(Beats, Action); 12],
) {
  set_time_limit(120s)
  var watch = Watch(busy_plan(), limit), history = List<Plan>()
  for (beats, action) in turns {
    watch.run(beats)
    watch.act(action, edit history)
  }

  watch.run(120)
}
