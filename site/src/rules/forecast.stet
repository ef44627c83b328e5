// Whether to hold a departure. A forecast plays out the next few seconds with the real dispatcher,
// once for each length of hold, and compares the heat. There are two, and a hold's saving is the
// smaller of theirs.
import ./dispatch { Load }
import ./ledger { Ledger }
import ./place { Place }
import ./timetable { beats_per_second }
import ./wiring { Wiring }

// Passengers' time counts for something, so each beat of a hold has to save this many units.
const price_of_a_beat = 4

// What the trains offer and need in one beat.
pub data Traffic { braking: List<Load> = [], pulling: List<Load> = [] }

// `others` is what every other train will do in the beats to come. Once this one leaves, it makes
// its `journey` to the next stop in the first forecast, and keeps to its `timetable` in the second.
// `others` has to outlast the journey even after the longest hold, or a hold could seem to save
// heat just by putting off the train's own braking.
pub data Outlook {
  ledger: Ledger,
  flywheels: List<Place>,
  others: List<Traffic>,
  journey: List<Traffic>,
  timetable: List<Traffic>,
}

// Only `decide` can make one of these.
pub type Hold { pub readonly beats: Int, pub readonly saving: Int }
  claim @beats > 0 and @saving > 0

// The best hold of a whole number of seconds, or none if the train should leave now.
pub fn decide(outlook: Outlook, wiring: Wiring, most_beats: Int) -> Hold? {
  claim is_justified(result, outlook, wiring, most_beats)

  // No other hold is worth more, and no shorter one as much. A train leaves at once only if none
  // is worth anything.
  claim every seconds in 1..=most_beats / beats_per_second {
    is_no_better(seconds * beats_per_second, result, outlook, wiring)
  }

  first_if_prompt = heat_after(outlook, outlook.journey, wiring, 0)
  second_if_prompt = heat_after(outlook, outlook.timetable, wiring, 0)
  var best: Hold? = none, best_worth: Size = 0
  for seconds in 1..most_beats / beats_per_second + 1 {
    invariant best_worth == worth_of(best) and (best?.beats else 0) < seconds * beats_per_second
    invariant every tried in 1..seconds {
      is_no_better(tried * beats_per_second, best, outlook, wiring)
    }

    beats = seconds * beats_per_second
    price = beats * price_of_a_beat
    first = first_if_prompt - heat_after(outlook, outlook.journey, wiring, beats)

    // The second forecast can only lower the saving, so most holds don't need it.
    if first - price <= best_worth { continue }
    saving = min(first, second_if_prompt - heat_after(outlook, outlook.timetable, wiring, beats))
    worth = saving - price
    if worth > best_worth { (best, best_worth) = (Hold { beats, saving }, worth) }
  }

  best
}

// The ledger's heat at the end of the outlook, if the train is held and then makes this run.
fn heat_after(outlook: Outlook, run: [Traffic], wiring: Wiring, held_beats: Int) -> Int {
  claim played(outlook, run, wiring, held_beats, outlook.others.size) is some(end)
    and result == end.scorched + end.lost

  var ledger = copy outlook.ledger
  for beat, others in outlook.others {
    invariant identical(played(outlook, run, wiring, held_beats, beat), some(ledger))

    own = run.get(beat - held_beats) else Traffic {}
    (braking, pulling) = (others.braking + own.braking, others.pulling + own.pulling)
    _ = dispatch.share(edit ledger, wiring, outlook.flywheels, braking, pulling)
  }

  ledger.heat()
}

// ## What a saving means
// The claims work it out again from here, and share only the dispatcher with the code above.

// A hold is within the limit, and both forecasts have less heat with it. The saving that it states
// is no more than either's, and is just one of them.
pub spec fn is_justified(
  decision: Hold?,
  outlook: Outlook,
  wiring: Wiring,
  most_beats: Int,
) -> Bool {
  hold = decision else return true
  first = saving_of(hold.beats, outlook, outlook.journey, wiring) else return false
  second = saving_of(hold.beats, outlook, outlook.timetable, wiring) else return false
  hold.beats <= most_beats
    and 0 < hold.saving <= first
    and hold.saving <= second
    and (hold.saving == first or hold.saving == second)
}

// The smaller saving counts, so either forecast is enough to rule a hold out.
spec fn is_no_better(beats: Int, decision: Hold?, outlook: Outlook, wiring: Wiring) -> Bool {
  loses_to(decision, beats, saving_of(beats, outlook, outlook.journey, wiring))
    or loses_to(decision, beats, saving_of(beats, outlook, outlook.timetable, wiring))
}

spec fn loses_to(decision: Hold?, beats: Int, saving: Int?) -> Bool {
  saved = saving else return false
  worth = saved - beats * price_of_a_beat
  is_shorter = decision is some(hold) and beats < hold.beats
  if is_shorter { worth < worth_of(decision) } else { worth <= worth_of(decision) }
}

spec fn worth_of(decision: Hold?) -> Int {
  hold = decision else return 0
  hold.saving - hold.beats * price_of_a_beat
}

spec fn saving_of(held_beats: Int, outlook: Outlook, run: [Traffic], wiring: Wiring) -> Int? {
  prompt = try played(outlook, run, wiring, 0, outlook.others.size)
  held = try played(outlook, run, wiring, held_beats, outlook.others.size)
  (prompt.scorched + prompt.lost) - (held.scorched + held.lost)
}

// The ledger after this many beats. The train does nothing while it's held, and then makes its
// run from the start.
spec fn played(
  outlook: Outlook,
  run: [Traffic],
  wiring: Wiring,
  held_beats: Int,
  beats: Int,
) -> Ledger? {
  if beats <= 0 { return outlook.ledger }
  before = try played(outlook, run, wiring, held_beats, beats - 1)
  others = try outlook.others.get(beats - 1)
  is_under_way = held_beats < beats <= held_beats + run.size
  own = if is_under_way { run[beats - held_beats - 1] } else { Traffic {} }
  dispatched(before, wiring, outlook.flywheels, others, own)
}

// To a proof, this is none if the dispatcher doesn't return.
fn dispatched(
  take ledger: Ledger,
  wiring: Wiring,
  flywheels: [Place],
  others: Traffic,
  own: Traffic,
) -> Ledger? {
  _ = dispatch.share(
    edit ledger,
    wiring,
    flywheels,
    others.braking + own.braking,
    others.pulling + own.pulling,
  )
  ledger
}
