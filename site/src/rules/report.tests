import ./town

test "rows have the most scorched first, and then go by name" {
  var rows = town.first_plan().stops[..4].map(stop => Row { stop })
  for index, units in [5, 5, 9, 5] { rows[index].tally.scorched = units }
  expect by_waste(rows).map(row => row.stop.name)
    == ["Joule Park", "Copper Row", "Dynamo", "Faraday"]
}
