// What's kept from one visit to the next, as text. It may have been damaged, or written by hand.
import json { Json }
import ./fleet { HoldLimit }
import ./lawful { are_same_map, is_lawful }
import ./network { Cable, Contact, Network }
import ./place { Line, Place }
import ./plan { Plan, Stop }
import ./track { Track }

pub data Kept { plan: Plan, limit: HoldLimit }

pub fn Kept.is_same_as(self, other: Kept) -> Bool {
  claim result == (@limit == other.limit and are_same_map(@plan, other.plan))

  @limit == other.limit and @plan.is_same_map_as(other.plan)
}

// A plan's parts, before they've been checked.
data Parts {
  tracks: Map<Line, Track>,
  stops: List<Stop>,
  switches: Map<Place, Contact>,
  cables: List<Cable>,
  flywheels: List<Place>,
  limit: HoldLimit,
}

Parts is Json { is_saved = true }

pub fn Kept.to_text(self) -> Text {
  Network { tracks, switches, cables } = @plan.network
  json.encode(Parts {
    tracks,
    stops: @plan.stops,
    switches,
    cables,
    flywheels: @plan.flywheels,
    limit: @limit,
  })
}

// This is none if the text can't be read, or breaks a rule of the map.
pub fn Kept.from_text(text: Str) -> Kept? {
  claim if result is some(kept) { is_lawful(kept.plan) }

  Parts { tracks, stops, switches, cables, flywheels, limit } = json.decode_saved<Parts>(
    text
  ) catch _ {
    return none
  }

  plan = Plan.of(Network { tracks, switches, cables }, stops, flywheels) catch _ { return none }
  Kept { plan, limit }
}
