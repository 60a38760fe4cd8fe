import ./ledger { Ledger }

// The bend after each step of the next ten seconds.
fn swing(edit spring: Spring, edit water: Ledger, leverage: Leverage) -> List<Int> {
  var bends = List<Int>()
  for _ in 0..600 {
    spring.step(water.weigh(0), leverage)
    bends.push(spring.bend)
  }

  bends
}

test "a leaf sinks under its load, springs past straight when it's emptied, and comes to rest" {
  var spring = Spring(0), water = Ledger()
  for id in 0..40 { water.land(id, 0) }
  _ = swing(edit spring, edit water, 10_000)
  expect (spring.bend - 400_000).abs() < 50

  for id in 0..40 { water.leave(id, 0) }
  expect swing(edit spring, edit water, 10_000).any(bend => bend < -200_000)
  expect spring.is_at_rest()
}

test "water on another leaf doesn't bend it" {
  var spring = Spring(0), water = Ledger()
  for id in 0..40 { water.land(id, 1) }
  expect swing(edit spring, edit water, most_leverage).all(bend => bend == 0)
}

test "all the water in the world bends it only to its limit" {
  var spring = Spring(0), water = Ledger()
  for id in 0..ledger.speck_count { water.land(id, 0) }
  expect swing(edit spring, edit water, most_leverage).all(bend => bend == most_bend)
}
