fn relay(edit ledger: Ledger, id: SpeckId, leaves: [LeafId]) {
  for leaf in leaves {
    ledger.land(id, leaf)
    ledger.leave(id, leaf)
  }
}

test "the tally follows specks to a leaf, the soil and the pot" {
  var ledger = Ledger()
  for id in 0..3 { ledger.land(id, 5) }
  for id in 3..5 { ledger.soak(id) }
  _ = ledger.deliver(5)
  expect ledger.tally() == Tally { air: 2394, leaves: 3, soil: 2, pot: 1 }
}

test "a leaf that catches the same speck twice is credited once" {
  var ledger = Ledger()
  relay(edit ledger, 0, [4, 2, 4])
  relay(edit ledger, 1, [4, 2])
  relay(edit ledger, 2, [7, 2])
  expect [ledger.deliver(0), ledger.deliver(1), ledger.deliver(2)] == [0, 0, 1]
  expect [ledger.credit(2), ledger.credit(4), ledger.credit(7), ledger.credit(0)] == [3, 2, 1, 0]
}

test "each route has its own count, even if another has the same leaves" {
  var ledger = Ledger()
  routes: List<List<LeafId>> = [[4, 2], [2, 4], [], [4, 2], [4], [2, 4], [4, 2]]
  for id, route in routes {
    relay(edit ledger, id, route)
    _ = ledger.deliver(id)
  }

  expect ledger.chains.map(chain => chain.route) == [[4, 2], [2, 4], [], [4]]
  expect ledger.chains.map(chain => chain.deliveries) == [3, 2, 1, 1]
}

test "a leaf that spilled a speck on the soil gets no credit when it next falls" {
  var ledger = Ledger()
  relay(edit ledger, 0, [4])
  ledger.soak(0)
  ledger.evaporate(0)
  relay(edit ledger, 0, [2])
  _ = ledger.deliver(0)
  expect ledger.chains == [Chain { route: [2], deliveries: 1 }]
}

test "a catch is felt once, and a weight for as long as it stays" {
  var ledger = Ledger()
  ledger.land(0, 3)
  expect ledger.weigh(3) is Load { leaf: 3, carried: 1, caught: 1 }
  expect ledger.weigh(3) is Load { leaf: 3, carried: 1, caught: 0 }
  expect ledger.weigh(4) is Load { leaf: 4, carried: 0, caught: 0 }
}
