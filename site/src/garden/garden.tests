import ../rules/ledger { Place, Tally, speck_count }
import ./blade { Blade, Pose }
import ./shelter { crosses_a_solid, is_near_a_solid }

// Every speck that the garden would draw, and where.
fn sightings(garden: Garden) -> List<(SpeckId, Place)> {
  var seen = List<(SpeckId, Place)>()
  for speck in garden.weather.cloud { seen.push((speck, :air)) }
  for wisp in garden.weather.mist { seen.push((wisp.speck, :air)) }
  for drop in garden.drops { seen.push((drop.speck, :air)) }
  for leaf in garden.leaves {
    for speck in leaf.beads.flat_map(bead => bead.specks) { seen.push((speck, :leaf(leaf.id))) }
  }

  for seep in garden.soil.seeps { seen.push((seep.speck, :soil)) }
  for speck in garden.pot.specks { seen.push((speck, :pot)) }
  seen
}

// Each speck is seen exactly once, in the place that the ledger has for it.
pub fn agrees_with_ledger(garden: Garden) -> Bool {
  sightings(garden).sorted_by(((speck, _)) => speck)
    == List.filled_by(speck_count, id => (SpeckId(id), garden.ledger.specks[id].place))
}

test "a shower wets the soil, and the sun lifts the water back to the cloud" {
  var garden = Garden(1)
  garden.toggle_help()
  garden.run_for(21)
  wet = garden.soil.seeps.map(seep => seep.speck)
  expect wet.size > 400 and not garden.weather.is_raining and agrees_with_ledger(garden)

  garden.run_for(7)
  expect wet.count(speck => garden.ledger.specks[speck].place == :soil) < wet.size / 2
  expect agrees_with_ledger(garden)

  garden.run_for(2)
  expect garden.weather.is_raining
}

fn aims(garden: Garden) -> List<Pose> { garden.leaves.map(leaf => leaf.aim) }

fn blooms_within(edit garden: Garden, seconds: Int) -> Bool {
  for _ in 0..seconds {
    garden.run_for(1)
    if garden.pot.is_in_bloom() { return true }
  }

  false
}

test "left alone, the child brings the flower into bloom" {
  set_time_limit(2m)
  var garden = Garden(each(1..=12))
  expect blooms_within(edit garden, 120) and agrees_with_ledger(garden)
}

test "left to her, the first garden always runs the same course" {
  var garden = Garden(1)
  for (tally, flowers) in [
    (Tally { air: 1711, leaves: 221, soil: 46, pot: 422 }, 0),
    (Tally { air: 1434, leaves: 270, soil: 93, pot: 603 }, 0),
    (Tally { air: 1660, leaves: 303, soil: 55, pot: 382 }, 1),
    (Tally { air: 2162, leaves: 94, soil: 144, pot: 0 }, 2),
  ] {
    garden.run_for(30)
    expect garden.ledger.tally() == tally and garden.pot.planted_out == flowers
  }
}

test "if nobody tends the plant, the flower stays thirsty" {
  var garden = Garden(1)
  garden.toggle_help()
  expect not blooms_within(edit garden, 120)
  expect aims(garden) == aims(Garden(1))
}

test "the child leaves the plant to the player for a while" {
  var garden = Garden(1)
  garden.turn(0, 1, 0.3)
  arranged = aims(garden)
  garden.run_for(19)
  expect aims(garden) == arranged
  garden.run_for(10)
  expect aims(garden) != arranged
}

test "a flower in bloom is planted out, and a new plant starts with a dry pot and no credit" {
  var garden = Garden(1)
  expect blooms_within(edit garden, 120)
  garden.run_for(20)
  expect garden.pot.planted_out == 1 and garden.pot.specks.is_empty() and garden.stature == 1
  expect garden.ledger.chains.is_empty() and garden.trails.shown.is_empty()
  expect garden.leaves[0].blade.base != Garden(1).leaves[0].blade.base
}

test "giving up on a plant earns no flower" {
  var garden = Garden(1)
  garden.run_for(25)
  expect garden.pot.growth > 0
  garden.replant()
  garden.run_for(5)
  expect garden.pot.planted_out == 0 and garden.pot.growth == 0
}

test "a pot that has only just filled earns one flower, and a step sooner it earns none" {
  var garden = Garden(1), sooner = Garden(1)
  garden.step()
  while garden.pot.specks.size < 600 {
    garden.step()
    sooner.step()
  }

  expect not garden.pot.is_in_bloom()
  for (pulled, flowers) in [(garden, 1), (sooner, 0)] {
    var later = copy pulled
    later.replant()
    later.replant()
    later.run_for(1)
    later.replant()
    later.run_for(10)
    expect later.plant_number == 2 and later.pot.planted_out == flowers
    expect not later.pot.is_in_bloom()
  }
}

// This has its own figures for the ground and the pot. A low drop passes behind the pot.
fn is_airborne(drop: Drop) -> Bool {
  drop.at.y < 96 and not (144.5 < drop.at.x < 157.5 and 85 < drop.at.y < 89)
}

test "the garden keeps flowering for twenty minutes, and leaves no landed drop in the air" {
  set_time_limit(4m)
  var garden = Garden(1)
  for step in 0..20 * 60 * 60 {
    garden.step()
    expect garden.drops.all(is_airborne)
    if step % 60 == 0 { expect resting_leaves_are_clear(garden) }
  }

  expect garden.pot.planted_out >= 14 and agrees_with_ledger(garden)
}

pub type Meddling = turn(LeafId, Bool, i8) | trim(LeafId, u8) | shower | replant | toggle_help
pub type Meddlings = List<(Meddling, u8)> where it.size <= 10

pub fn meddle(edit garden: Garden, meddling: Meddling) {
  match meddling {
    :turn(id, faces_left, tilt) => garden.turn(id, if faces_left { -1 } else { 1 }, F32(tilt) / 10)
    :trim(id, kept) => garden.trim(id, F32(kept) / 255)
    :shower => garden.start_shower()
    :replant => garden.replant()
    :toggle_help => garden.toggle_help()
  }
}

test "whatever the player does, each speck is seen where the ledger has it" (script: Meddlings) {
  set_time_limit(2m)
  var garden = Garden(script.size)
  garden.run_for(3)
  for (meddling, steps) in script {
    meddle(edit garden, meddling)
    for _ in 0..steps {
      garden.step()
      expect garden.drops.all(is_airborne)
    }

    expect agrees_with_ledger(garden) and garden.drops.all(drop => drop.at.is_finite())
  }
}

// ## Solid things

// Cut to any length, or whole.
fn is_clear(blade: Blade, pose: Pose) -> Bool {
  [F32(1), 0.95, 0.8, 0.4].all(kept => {
    not crosses_a_solid(Blade { ..blade, pose: Pose { ..pose, kept } }.midrib().points)
  })
}

fn resting_leaves_are_clear(garden: Garden) -> Bool {
  garden.stature < 1 or garden.leaves.all(leaf => {
    (pose, aim) = (leaf.blade.pose, leaf.aim)
    pose.facing != aim.facing or pose.tilt != aim.tilt or is_clear(leaf.blade, pose)
  })
}

fn tilt_after_turning(edit garden: Garden, id: LeafId, facing: F32, tilt: F32) -> F32 {
  garden.turn(id, facing, tilt)
  garden.leaves[id].aim.tilt
}

fn expect_free_until_solid(seed: Int) {
  var garden = Garden(seed)
  expect resting_leaves_are_clear(garden)
  for leaf in copy garden.leaves {
    for facing in [F32(-1), 1] {
      highest = tilt_after_turning(edit garden, leaf.id, facing, -3)
      lowest = tilt_after_turning(edit garden, leaf.id, facing, 3)
      expect -1.1 <= highest < -0.1 or 0.1 < lowest <= 1.1
      for tilt in [highest, lowest] {
        stopped = Blade { ..leaf.blade, pose: Pose { facing, tilt } }
        expect tilt.abs() == 1.1 or is_near_a_solid(stopped.midrib(), 0.3)
      }

      if facing == leaf.aim.facing { expect highest <= leaf.aim.tilt <= lowest }
      for k in 0..=40 {
        tilt = shading.mix(highest, lowest, F32(k) / 40)
        expect is_clear(leaf.blade, Pose { facing, tilt })
        expect tilt_after_turning(edit garden, leaf.id, facing, tilt).is_near(tilt, 0.0001)
      }
    }
  }
}

test "every leaf starts clear, and tilts freely until it meets something solid" (seed: u32) {
  expect_free_until_solid(seed)
}

test "so does a leaf that would sprout above the eave, or that would touch it when level" {
  expect_free_until_solid(each(45, 463, 950, 1997))
}

test "a leaf that's turned while it's cut short or still small is clear once it has grown" (
  seed: u8,
  faces_left: Bool,
  tilt: i8,
) {
  set_time_limit(2m)
  var garden = Garden(seed)
  garden.replant()
  while garden.stature > 0 { garden.step() }
  for id in 0..leaf_count {
    garden.trim(id, 0.4)
    meddle(edit garden, :turn(id, faces_left, tilt))
  }

  garden.run_for(3)
  expect garden.stature == 1 and garden.leaves.all(leaf => is_clear(leaf.blade, leaf.blade.pose))
}

// ## A puzzle's garden

fn staged(rainfall: Size) -> Garden {
  blades = Garden(1).leaves.map(leaf => leaf.blade)
  Garden.staged(blades, blades.map(blade => blade.pose), 90, rainfall)
}

test "a staged cloud stands still, drops what's due one speck at a time, and gets none back" {
  var garden = staged(300)
  for step in 1..=60 * 60 {
    garden.start_shower()
    garden.step()
    expect garden.weather.cloud.size == 2400 - min(step, 300) and garden.weather.mist.is_empty()
    expect garden.weather.cloud_center().x == 90
  }

  expect garden.soil.seeps.size > 100 and agrees_with_ledger(garden)
  expect aims(garden) == aims(Garden(1))
}

test "a leaf that's arranged stays cut, until it's given its whole length again" {
  var garden = staged(0)
  (whole, cut) = (copy garden.leaves[0].aim, Pose { facing: -1, tilt: 0.3, kept: 0.5 })
  garden.arrange(0, cut)
  expect garden.clippings.size == 1
  garden.run_for(120)
  expect garden.leaves[0].blade.pose == cut

  garden.arrange(0, whole)
  expect garden.leaves[0].blade.pose.kept == 1 and garden.clippings.is_empty()
  garden.run_for(1)
  expect garden.leaves[0].midrib == staged(0).leaves[0].midrib
}
