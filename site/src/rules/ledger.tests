const wheel = Place { line: :rose, post: 4 }

test "each kind of entry goes to its own column" {
  var ledger = Ledger()
  ledger.hand_over(Parcel { sent: 100, arrived: 90 })
  ledger.store(wheel, Parcel { sent: 50, arrived: 45 })
  ledger.release(wheel, Parcel { sent: 20, arrived: 18 })
  ledger.scorch(7)
  ledger.buy(300)
  expect (ledger.recovered, ledger.used, ledger.stored()) == (157, 108, 25)
  expect (ledger.scorched, ledger.lost, ledger.heat(), ledger.bought) == (7, 17, 24, 300)
}

test "a flywheel's charge becomes heat as it runs down, or when it's stopped" {
  var ledger = Ledger()
  ledger.store(wheel, Parcel { sent: 50, arrived: 50 })
  ledger.run_down(wheel, 8)
  expect (ledger.stored(), ledger.heat()) == (42, 8)
  ledger.stop_flywheel(wheel)
  ledger.run_down(wheel, 8)
  expect (ledger.stored(), ledger.heat()) == (0, 50)
}
