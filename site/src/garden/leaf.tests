import shading { Vec2, vec2 }
import ./blade { Pose, Surface }

// One leaf by itself, and all that it has spilled.
type Bench {
  leaf: Leaf,
  ledger: Ledger = Ledger(),
  rng: Rng = random.new(1),
  given: Int = 0,
  spilled: List<Drop> = [],
}

fn Bench.new(surface: Surface, pose: Pose = Pose {}) -> Bench {
  Bench { leaf: Leaf(0, Blade { base: vec2(50, 50), full_length: 25, surface, pose }) }
}

fn Bench.add(edit self, along: F32, count: Int = 1) {
  for _ in 0..count {
    drop = Drop { speck: @given, at: Vec2.zero(), velocity: Vec2.zero() }
    @leaf.receive(drop, along, edit @ledger, edit @rng)
    @given += 1
  }
}

fn Bench.run(edit self, steps: Int) {
  for _ in 0..steps { @spilled.append(@leaf.step(edit @ledger, edit @rng)) }
}

fn Bench.fill_until_it_spills(edit self) {
  while @spilled.is_empty() {
    @add(10)
    @run(10)
  }
}

test "specks gather into one pool in the hollow, and weigh the leaf down" {
  var bench = Bench(:waxy)
  dry_tip = bench.leaf.midrib.tip()
  for along in 8..20 { bench.add(F32(along)) }
  bench.run(600)
  expect bench.leaf.beads.map(bead => bead.specks.size) == [12]
  expect bench.leaf.midrib.tip().y > dry_tip.y + 0.3
}

test "a full leaf dumps its pool, and then springs back and flicks the rest away" {
  var bench = Bench(:waxy)
  bench.fill_until_it_spills()
  expect bench.given > 30 and bench.leaf.spring.bend > 400_000

  bench.run(48)
  expect bench.spilled[..30].all(drop => drop.velocity.y > -10)
  expect bench.spilled[30..].count(drop => drop.velocity.y < -20) >= 5
}

test "a bead rolls down a waxy leaf far faster than it creeps down a wettable one" {
  var waxy = Bench(:waxy, pose: Pose { tilt: 0.5 })
  var wettable = Bench(:wettable, pose: Pose { tilt: 0.5 })
  waxy.add(1)
  wettable.add(1)
  waxy.run(50)
  wettable.run(50)
  expect waxy.leaf.beads[0].along > wettable.leaf.beads[0].along * 2 > 4
}

test "water creeps round a wettable leaf's edge, and drips from beneath it" {
  var bench = Bench(:wettable, pose: Pose { tilt: 0.6 })
  bench.add(20, count: 5)
  bench.run(900)
  expect bench.spilled.is_empty()
  expect bench.leaf.beads.all(bead => bead.motion == :hanging and bead.sag == 1)

  bench.add(20, count: 5)
  bench.run(900)
  expect bench.spilled.size >= spill.drip_size - 1
  expect bench.spilled.all(drop => drop.velocity.x.abs() <= 1)
}

test "a leaf with its lip trimmed off holds no pool" {
  var bench = Bench(:waxy, pose: Pose { tilt: 0.2, kept: 0.5 })
  bench.fill_until_it_spills()
  expect bench.given < 8
}

test "turning and trimming a dry leaf never bends it" (changes: List<(Bool, i8, u8)>) {
  var bench = Bench(:waxy)
  for (faces_left, tilt, kept) in changes {
    bench.leaf.turn(if faces_left { -1 } else { 1 }, F32(tilt) / 50)
    _ = bench.leaf.trim(F32(kept) / 255)
    bench.run(12)
    expect bench.leaf.midrib == bench.leaf.blade.midrib(bend: 0)
  }
}

test "a pool that's too wide for its leaf slops over the side" {
  var bench = Bench(:waxy, pose: Pose { tilt: -0.25 })
  bench.add(6, count: 130)
  bench.run(30)
  expect bench.spilled.size == 10
}

test "a pool on the part that's cut off falls from where it was" {
  var bench = Bench(:waxy)
  bench.add(18, count: 12)
  _ = bench.leaf.trim(0.4)
  bench.run(1)
  expect bench.spilled.size == 12 and bench.spilled.all(drop => drop.at.x > 66)
}
