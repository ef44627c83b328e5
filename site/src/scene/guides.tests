import ../rules/town

test "a switch or a stop that isn't drawn again is clear of the picking ring" {
  plan = town.first_plan()
  for place in plan.network.places() {
    drawn = picking_ring(plan, place)
    rings = drawn.filter(part => part.color == white * 2)
    for part in fixtures.switches_and_stops(plan, _ => true).filter(part => not drawn.has(part)) {
      wider = Shape { ..part, radius: part.radius + rings[0].radius }
      expect not rings.any(piece => wider.covers(piece.from))
    }
  }
}
