// Whether to hold a departure. The forecast plays out the next few seconds with the real
// dispatcher, once for each length of hold, and compares the heat.
import ./dispatch { Load }
import ./ledger { Ledger }
import ./place { Place }
import ./timetable { beats_per_second }
import ./wiring { Wiring }

// Passengers' time counts for something, so each beat of a hold has to save this many units.
const price_of_a_beat = 4

// What the trains offer and need in one beat.
pub data Traffic { braking: List<Load> = [], pulling: List<Load> = [] }

// `others` is what every other train will do in the beats to come. `journey` is what this one will
// do once it leaves. `others` has to outlast the journey even after the longest hold, or a hold
// could seem to save heat just by putting off the train's own braking.
pub data Outlook {
  ledger: Ledger,
  flywheels: List<Place>,
  others: List<Traffic>,
  journey: List<Traffic>,
}

// Only `decide` can make one of these.
pub type Hold { pub readonly beats: Int, pub readonly saving: Int }
  claim @beats > 0 and @saving > 0

// The best hold of a whole number of seconds, or none if the train should leave now.
pub fn decide(outlook: Outlook, wiring: Wiring, most_beats: Int) -> Hold? {
  claim is_justified(result, outlook, wiring, most_beats)

  // No other hold is worth more, and a train leaves at once only if none is worth anything.
  claim every seconds in 1..=most_beats / beats_per_second {
    is_no_better(seconds * beats_per_second, result, outlook, wiring)
  }

  heat_if_prompt = heat_after(outlook, wiring, 0)
  var best: Hold? = none, best_worth: Size = 0
  for seconds in 1..most_beats / beats_per_second + 1 {
    invariant best_worth == worth_of(best)

    beats = seconds * beats_per_second
    saving = heat_if_prompt - heat_after(outlook, wiring, beats)
    worth = saving - beats * price_of_a_beat
    if worth > best_worth { (best, best_worth) = (Hold { beats, saving }, worth) }
  }

  best
}

// The ledger's heat at the end of the outlook, if the train is held for this many beats.
fn heat_after(outlook: Outlook, wiring: Wiring, held_beats: Int) -> Int {
  claim played(outlook, wiring, held_beats, outlook.others.size) is some(end)
    and result == end.scorched + end.lost

  var ledger = copy outlook.ledger
  for beat, others in outlook.others {
    invariant identical(played(outlook, wiring, held_beats, beat), some(ledger))

    own = outlook.journey.get(beat - held_beats) else Traffic {}
    (braking, pulling) = (others.braking + own.braking, others.pulling + own.pulling)
    _ = dispatch.share(edit ledger, wiring, outlook.flywheels, braking, pulling)
  }

  ledger.heat()
}

// ## What a saving means
// The claims work it out again from here, and share only the dispatcher with the code above.

// A hold is within the limit, and the forecast has less heat with it, by just the saving it states.
pub spec fn is_justified(
  decision: Hold?,
  outlook: Outlook,
  wiring: Wiring,
  most_beats: Int,
) -> Bool {
  hold = decision else return true
  hold.beats <= most_beats and saving_of(hold.beats, outlook, wiring) == hold.saving
}

spec fn is_no_better(beats: Int, decision: Hold?, outlook: Outlook, wiring: Wiring) -> Bool {
  saving_of(beats, outlook, wiring) is some(saving)
    and saving - beats * price_of_a_beat <= worth_of(decision)
}

spec fn worth_of(decision: Hold?) -> Int {
  hold = decision else return 0
  hold.saving - hold.beats * price_of_a_beat
}

spec fn saving_of(held_beats: Int, outlook: Outlook, wiring: Wiring) -> Int? {
  prompt = try played(outlook, wiring, 0, outlook.others.size)
  held = try played(outlook, wiring, held_beats, outlook.others.size)
  (prompt.scorched + prompt.lost) - (held.scorched + held.lost)
}

// The ledger after this many beats. The train does nothing while it's held, and then makes its
// journey from the start.
spec fn played(outlook: Outlook, wiring: Wiring, held_beats: Int, beats: Int) -> Ledger? {
  if beats <= 0 { return outlook.ledger }
  before = try played(outlook, wiring, held_beats, beats - 1)
  others = try outlook.others.get(beats - 1)
  is_under_way = held_beats < beats <= held_beats + outlook.journey.size
  own = if is_under_way { outlook.journey[beats - held_beats - 1] } else { Traffic {} }
  dispatched(before, wiring, outlook.flywheels, others, own)
}

// To a proof, this is none if the dispatcher doesn't return.
fn dispatched(
  take ledger: Ledger,
  wiring: Wiring,
  flywheels: [Place],
  others: Traffic,
  own: Traffic,
) -> Ledger? {
  _ = dispatch.share(
    edit ledger,
    wiring,
    flywheels,
    others.braking + own.braking,
    others.pulling + own.pulling,
  )
  ledger
}
