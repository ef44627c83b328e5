import ./edits { Edit, built_backward, busy_plan, edited }
import ./fleet { HoldLimit }
import ./report { Tally }
import ./samples { rose }
import ./town

fn report_on(plan: Plan, limit: HoldLimit) -> Report {
  var trial = Trial(Kept { plan, limit })
  trial.play_to(6000) else panic("that's the last beat")
}

// What's recovered, used, left in flywheels, scorched and lost.
fn energy_in(report: Report) -> List<Int> {
  ledger = report.ledger
  [ledger.recovered, ledger.used, ledger.stored(), ledger.scorched, ledger.lost]
}

fn figures_of(row: Row) -> (Text, Int, Int, Int) {
  (row.stop.name, row.tally.scorched, row.tally.holds, row.tally.seconds_held)
}

fn index_of(plan: Plan, name: Str) -> Size {
  plan.stops.find_where(stop => stop.name == name) else panic("the town has it")
}

fn place_of(plan: Plan, name: Str) -> Place { plan.stops[index_of(plan, name)].place }

// ## The owner's figures

test "the town at 3 s saves 57.9%" {
  set_time_limit(120s)
  report = report_on(town.first_plan(), 3)
  expect report.share_saved() == 579 and report.ledger.bought == 585974
  expect energy_in(report) == [875712, 507056, 0, 291870, 76786]
  expect report.total() == Tally { scorched: 291870, holds: 332, seconds_held: 605 }
  rows = report.ranked().map(figures_of)
  expect rows.size == 20 and rows[19] == ("Faraday", 1927, 26, 72)
  expect rows[..2] == [("Dynamo", 26651, 20, 48), ("Joule Park", 26134, 27, 70)]
}

fn joined_town() -> Plan {
  var plan = town.first_plan()
  plan.throw_switch(rose(41))
  plan
}

test "with Joule Park joined to Dynamo, it saves 60.3%" {
  set_time_limit(120s)
  report = report_on(joined_town(), 3)
  expect (report.share_saved(), report.ledger.recovered, report.ledger.bought)
    == (603, 887584, 573304)
  expect report.total() == Tally { scorched: 268585, holds: 286, seconds_held: 439 }
  expect figures_of(report.ranked()[0]) == ("Coil Lane", 23464, 9, 10)
  expect report.ranked().any(row => row.stop.name == "Joule Park" and row.tally.scorched == 12240)
}

test "and then 40.7% with no holds" {
  report = report_on(joined_town(), 0)
  expect (report.share_saved(), report.ledger.stored(), report.total().holds) == (407, 698, 0)
  expect figures_of(report.ranked()[0]) == ("Old Mill", 40480, 0, 0)
}

test "with Dynamo six spans from Joule Park, what scorches midway is Joule Park's" {
  set_time_limit(120s)
  var plan = town.first_plan()
  plan.move_stop(index_of(plan, "Dynamo"), place_of(plan, "Joule Park").post + 6)
  report = report_on(plan, 3)
  rows = report.ranked().map(figures_of)
  expect report.share_saved() == 590
  expect rows.has(("Joule Park", 22231, 28, 59)) and rows.has(("Dynamo", 17823, 15, 31))
}

test "two flywheels beside Ember Hill give the same figures in either order" {
  set_time_limit(120s)
  var plan = town.first_plan()
  (hill, first) = (place_of(plan, "Ember Hill"), each(-2, 2))
  for side in [first, -first] { plan.add_flywheel(Place { ..hill, post: hill.post + side }) }
  report = report_on(plan, 3)
  expect energy_in(report) == [876032, 525611, 48, 263231, 87142]
  expect figures_of(report.ranked()[19]) == ("Ember Hill", 159, 2, 4)
}

// ## Which stop

test "a scorch counts for the nearest stop either way round a ring, and a tie for the earlier post" {
  // The ring has 42 posts.
  var plan = busy_plan()
  plan.move_stop(12, 36)
  plan.move_stop(10, 2)
  expect plan.stop_posts(:lime) == [2, 14, 36]
  if each(false, true) { plan = built_backward(plan) }
  for (post, nearest) in [(39, 36), (40, 2), (41, 2), (8, 2), (9, 14), (25, 14), (26, 36)] {
    expect plan.stops[nearest_stop(plan, Place { line: :lime, post })].place
      == Place { line: :lime, post: nearest }
  }
}

// Walks out from a place, a span at a time, until it comes to a stop.
fn walk_to_stop(plan: Plan, from: Place) -> Place {
  track = plan.network.track(from.line)
  for spans in 0..track.posts.size {
    posts = [from.post - spans, from.post + spans].map(post => if track.is_ring {
      post.floor_mod(track.posts.size)
    } else {
      post
    })

    for post in posts.sorted() {
      place = Place { ..from, post }
      if plan.stops.any(stop => stop.place == place) { return place }
    }
  }

  panic("a line has stops")
}

// This times each hold from the platform, and doesn't ask how long it was to be.
test "on any map, the tallies are those of someone who watches the trains" (
  changes: [Edit; 12],
  limit: HoldLimit,
) {
  set_time_limit(240s)
  var plan = busy_plan()
  for change in changes { plan = edited(plan, change) }
  if plan.stops.is_empty() { return }
  var trial = Trial(Kept { plan, limit }), railway = Railway(plan, limit)
  var seen = Map.of(plan.stops, stop => (stop.place, Tally {}))
  expect trial.play_to(150) is none
  for beat in 1..=150 + 80 {
    outcome = railway.step()
    if beat == 150 { expect trial.railway.ledger == railway.ledger }
    for load in outcome.unclaimed.filter(_ => beat <= 150) {
      seen[walk_to_stop(plan, load.place)].scorched += load.units
    }

    // A hold that was given in time is followed to its end.
    for train in railway.fleet.trains.filter(
      train => train.waited > 0 and beat - train.waited <= 150
    ) {
      edit tally = seen[railway.beat_of(train).place]
      if train.waited == 1 { tally.holds += 1 }
      if train.waited % 10 == 0 { tally.seconds_held += 1 }
    }
  }

  expect Map.of(trial.rows, row => (row.stop.place, row.tally)) == seen
}
