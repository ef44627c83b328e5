// Names for stops.

const names: List<Text> = [
  "Faraday", "Copper Row", "Joule Park", "Dynamo", "Ohm Street", "Lamplight", "Volta", "Old Mill",
  "Ampere", "Tinkers Yard", "Kelvin", "Foundry", "Watt Wharf", "Ember Hill", "Tesla", "Glasshouse",
  "Coil Lane", "Sprague", "Amber Quay", "Ayrton", "Filament", "Gasworks", "Lodestone", "Maxwell",
  "Night Market", "Clarke", "Arc Square", "Galvani", "Beacon", "Hertz Heath", "Brush End",
  "Siemens",
]

// The first name that isn't taken. Once the list runs out, it's used again with numbers.
pub fn unused_name(taken: [Text]) -> Text {
  var round = 1
  loop {
    for name in names {
      numbered: Text = if round == 1 { name } else { "{name} {round}" }
      if not taken.has(numbered) { return numbered }
    }

    round += 1
  }
}

expect unused_name(["Faraday", "Joule Park"]) == "Copper Row"
expect unused_name(names) == "Faraday 2"
