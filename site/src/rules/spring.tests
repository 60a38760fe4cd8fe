import ./ledger { Ledger }

// The bend after each step of the next ten seconds.
fn swing(edit spring: Spring, edit water: Ledger, leverage: Leverage) -> List<Int> {
  var bends = List<Int>()
  for _ in 0..600 {
    spring.step(water.weigh(0), leverage)
    bends.push(spring.bend)
  }

  bends
}

test "a leaf sinks under its load, springs past straight when it's emptied, and comes to rest" {
  var spring = Spring(0), water = Ledger()
  for id in 0..40 { water.land(id, 0) }
  _ = swing(edit spring, edit water, 10_000)
  expect (spring.bend - 400_000).abs() < 50

  for id in 0..40 { water.leave(id, 0) }
  expect swing(edit spring, edit water, 10_000).any(bend => bend < -200_000)
  expect spring.is_at_rest()
}

test "water on another leaf doesn't bend it" {
  var spring = Spring(0), water = Ledger()
  for id in 0..40 { water.land(id, 1) }
  expect swing(edit spring, edit water, most_leverage).all(bend => bend == 0)
}

test "all the water in the world bends it only to its limit" {
  var spring = Spring(0), water = Ledger()
  for id in 0..ledger.speck_count { water.land(id, 0) }
  expect swing(edit spring, edit water, most_leverage).all(bend => bend == most_bend)
}

test "twice the water bends it twice as far" {
  count = each(1, 2, 4, 30, 60)
  var spring = Spring(0), water = Ledger()
  for id in 0..count { water.land(id, 0) }
  _ = swing(edit spring, edit water, 10_000)
  expect (spring.bend - count * 10_000).abs() < 50 and spring.speed == 0
}

test "a speck that strikes it and leaves at once bends it by less than half a degree" {
  var spring = Spring(0), water = Ledger()
  water.land(0, 0)
  water.leave(0, 0)
  bends = swing(edit spring, edit water, most_leverage)
  expect bends.max() is some(farthest) and 5_000 < farthest < 8_700
  expect spring.is_at_rest()
}

// The claim allows three times, and this is about the worst that water can do.
test "a speck that comes and goes in time with the swing bends it under three times as far" {
  var spring = Spring(0), water = Ledger(), farthest = 0
  for _ in 0..600 {
    water.land(0, 0)
    if spring.speed >= 0 {
      spring.step(water.weigh(0), 10_000)
      water.leave(0, 0)
    } else {
      water.leave(0, 0)
      _ = water.weigh(0)
      spring.step(water.weigh(0), 10_000)
    }

    farthest = max(farthest, spring.bend)
  }

  // Each push is 10,000 for its weight and 50,000 for its landing.
  expect 2 * 60_000 < farthest < 3 * 60_000
}
