import ./network { Cable }
import ./samples { azure, rose, two_lines }

test "a spark runs either way along a line, as far as it can reach" {
  wiring = Wiring(two_lines())
  expect wiring.route(rose(5), rose(2)) == some([rose(5), rose(4), rose(3), rose(2)])
  expect wiring.distance(rose(5), rose(5)) == 0
  expect wiring.distance(rose(5), rose(37)) == 32
  expect wiring.distance(rose(5), rose(38)) is none
  expect wiring.distance(rose(5), azure(5)) is none
}

test "an open switch stops a spark, and a closed one doesn't" {
  var network = two_lines()
  network.switches[rose(10)] = :open
  network.switches[rose(20)] = :closed
  wiring = Wiring(network)
  expect wiring.distance(rose(10), rose(11)) is none
  expect wiring.distance(rose(11), rose(10)) is none
  expect wiring.distance(rose(11), rose(25)) == 14
}

test "only a closed cable joins two lines" {
  var network = two_lines()
  network.cables.push(Cable { from: rose(10), to: azure(12), contact: :open })
  expect Wiring(network).distance(azure(13), rose(9)) is none
  network.cables[0].contact = :closed
  expect Wiring(network).route(azure(13), rose(9))
    == some([azure(13), azure(12), rose(10), rose(9)])
}

test "a spark goes the long way round a ring that's cut once" {
  var network = Network {}
  var ring = samples.level_track(20, 0)
  ring.is_ring = true
  network.tracks[:rose] = ring
  expect Wiring(network).distance(rose(1), rose(18)) == 3
  network.switches[rose(19)] = :open
  expect Wiring(network).distance(rose(1), rose(18)) == 17
}
