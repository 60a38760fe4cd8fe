import ../rules/ledger { Place, speck_count }
import ./blade { Pose }

// Every speck that the garden would draw, and where.
fn sightings(garden: Garden) -> List<(SpeckId, Place)> {
  var seen = List<(SpeckId, Place)>()
  for speck in garden.weather.cloud { seen.push((speck, :air)) }
  for wisp in garden.weather.mist { seen.push((wisp.speck, :air)) }
  for drop in garden.drops { seen.push((drop.speck, :air)) }
  for leaf in garden.leaves {
    for speck in leaf.beads.flat_map(bead => bead.specks) { seen.push((speck, :leaf(leaf.id))) }
  }

  for seep in garden.soil.seeps { seen.push((seep.speck, :soil)) }
  for speck in garden.pot.specks { seen.push((speck, :pot)) }
  seen
}

// Each speck is seen exactly once, in the place that the ledger has for it.
fn agrees_with_ledger(garden: Garden) -> Bool {
  sightings(garden).sorted_by(((speck, _)) => speck)
    == List.filled_by(speck_count, id => (SpeckId(id), garden.ledger.specks[id].place))
}

test "a shower wets the soil, and the sun lifts the water back to the cloud" {
  var garden = Garden(1)
  garden.toggle_help()
  garden.run_for(21)
  wet = garden.soil.seeps.map(seep => seep.speck)
  expect wet.size > 400 and not garden.weather.is_raining and agrees_with_ledger(garden)

  garden.run_for(7)
  expect wet.count(speck => garden.ledger.specks[speck].place == :soil) < wet.size / 2
  expect agrees_with_ledger(garden)

  garden.run_for(2)
  expect garden.weather.is_raining
}

fn aims(garden: Garden) -> List<Pose> { garden.leaves.map(leaf => leaf.aim) }

fn blooms_within(edit garden: Garden, seconds: Int) -> Bool {
  for _ in 0..seconds {
    garden.run_for(1)
    if garden.pot.is_in_bloom() { return true }
  }

  false
}

test "left alone, the child brings the flower into bloom" {
  set_time_limit(2m)
  var garden = Garden(each(1..=12))
  expect blooms_within(edit garden, 120) and agrees_with_ledger(garden)
}

test "if nobody tends the plant, the flower stays thirsty" {
  var garden = Garden(1)
  garden.toggle_help()
  expect not blooms_within(edit garden, 120)
  expect aims(garden) == aims(Garden(1))
}

test "the child leaves the plant to the player for a while" {
  var garden = Garden(1)
  garden.turn(0, 1, 0.3)
  arranged = aims(garden)
  garden.run_for(19)
  expect aims(garden) == arranged
  garden.run_for(10)
  expect aims(garden) != arranged
}
