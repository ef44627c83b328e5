// Whether to hold a departure. The forecast plays out the next few seconds with the real
// dispatcher, once for each length of hold, and compares the heat.
import ./dispatch { Load }
import ./ledger { Ledger }
import ./place { Place }
import ./timetable { beats_per_second }
import ./wiring { Wiring }

// Passengers' time counts for something, so each beat of a hold has to save this many units.
const price_of_a_beat = 4

// What the trains offer and need in one beat.
pub data Traffic { braking: List<Load> = [], pulling: List<Load> = [] }

// `others` is what every other train will do in the beats to come. `journey` is what this one will
// do once it leaves. `others` has to outlast the journey even after the longest hold, or a hold
// could seem to save heat just by putting off the train's own braking.
pub data Outlook {
  ledger: Ledger,
  flywheels: List<Place>,
  others: List<Traffic>,
  journey: List<Traffic>,
}

// Only `decide` can make one of these.
pub type Hold { pub readonly beats: Int, pub readonly saving: Int }
  claim @beats > 0 and @saving > 0

// The best hold of a whole number of seconds, or none if the train should leave now.
pub fn decide(outlook: Outlook, wiring: Wiring, most_beats: Int) -> Hold? {
  claim is_justified(result, outlook, wiring, most_beats)

  heat_if_prompt = heat_after(outlook, wiring, 0)
  var best: Hold? = none, best_worth: Size = 0
  for seconds in 1..=most_beats / beats_per_second {
    invariant is_justified(best, outlook, wiring, most_beats)

    beats = seconds * beats_per_second
    saving = heat_if_prompt - heat_after(outlook, wiring, beats)
    worth = saving - beats * price_of_a_beat
    if worth > best_worth { (best, best_worth) = (Hold { beats, saving }, worth) }
  }

  best
}

// A hold is within the limit, and the forecast has less heat with it, by just the saving it states.
spec fn is_justified(decision: Hold?, outlook: Outlook, wiring: Wiring, most_beats: Int) -> Bool {
  hold = decision else return true
  hold.beats <= most_beats
    and hold.saving == heat_after(outlook, wiring, 0) - heat_after(outlook, wiring, hold.beats)
}

// The ledger's heat at the end of the outlook, if the train is held for this many beats.
fn heat_after(outlook: Outlook, wiring: Wiring, held_beats: Int) -> Int {
  var ledger = copy outlook.ledger
  for beat, others in outlook.others {
    own = outlook.journey.get(beat - held_beats) else Traffic {}
    (braking, pulling) = (others.braking + own.braking, others.pulling + own.pulling)
    _ = dispatch.share(edit ledger, wiring, outlook.flywheels, braking, pulling)
  }

  ledger.heat()
}
