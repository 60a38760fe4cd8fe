import shading { Vec2, vec2 }
import ./blade { Pose, Surface, most_tilt }
import ./drop { aimed_through, flown }

// One leaf by itself, and all that it has spilled.
type Bench {
  leaf: Leaf,
  ledger: Ledger = Ledger(),
  rng: Rng = random.new(1),
  given: Int = 0,
  spilled: List<Drop> = [],
}

fn Bench.new(surface: Surface, pose: Pose = Pose {}, full_length: F32 = 25) -> Bench {
  Bench { leaf: Leaf(0, Blade { base: vec2(50, 50), full_length, surface, pose }) }
}

fn Bench.add(edit self, along: F32, count: Int = 1) {
  for _ in 0..count {
    drop = Drop { speck: @given, at: Vec2.zero(), velocity: Vec2.zero() }
    @leaf.receive(drop, along, @leaf.landing_place(along), edit @ledger, edit @rng)
    @given += 1
  }
}

fn Bench.run(edit self, steps: Int) {
  for _ in 0..steps { @spilled.append(@leaf.step(edit @ledger, edit @rng)) }
}

fn Bench.fill_until_it_spills(edit self) {
  while @spilled.is_empty() {
    @add(10)
    @run(10)
  }
}

test "specks gather into one pool in the hollow, and weigh the leaf down" {
  var bench = Bench(:waxy)
  dry_tip = bench.leaf.midrib.tip()
  for along in 8..20 { bench.add(F32(along)) }
  bench.run(600)
  expect bench.leaf.beads.map(bead => bead.specks.size) == [12]
  expect bench.leaf.midrib.tip().y > dry_tip.y + 0.3
}

test "a bead has more leverage the farther out it is, and a pool has the mean of its specks'" {
  near = Bead { specks: [0], along: 10, last_at: Vec2.zero() }
  far = Bead { ..near, specks: [1, 2, 3], along: 20 }
  expect leverage([near]) == 3220 and leverage([far]) == 10_160
  expect leverage([near, far]) == 8425 and leverage([]) == 0
}

test "a full leaf dumps its pool, and then springs back and flicks the rest away" {
  var bench = Bench(:waxy)
  bench.fill_until_it_spills()
  expect bench.given > 30 and bench.leaf.spring.bend > 400_000

  bench.run(48)
  expect bench.spilled[..30].all(drop => drop.velocity.y > -10)
  expect bench.spilled[30..].count(drop => drop.velocity.y < -20) >= 5
}

test "a bead rolls down a waxy leaf far faster than it creeps down a wettable one" {
  var waxy = Bench(:waxy, pose: Pose { tilt: 0.5 })
  var wettable = Bench(:wettable, pose: Pose { tilt: 0.5 })
  waxy.add(1)
  wettable.add(1)
  waxy.run(50)
  wettable.run(50)
  expect waxy.leaf.beads[0].along > wettable.leaf.beads[0].along * 2 > 4
}

test "water creeps round a wettable leaf's edge, and drips from beneath it" {
  var bench = Bench(:wettable, pose: Pose { tilt: 0.6 })
  bench.add(20, count: 5)
  bench.run(900)
  expect bench.spilled.is_empty()
  expect bench.leaf.beads.all(bead => bead.motion == :hanging and bead.sag == 1)

  bench.add(20, count: 5)
  bench.run(900)
  expect bench.spilled.size >= spill.drip_size - 1
  expect bench.spilled.all(drop => drop.velocity.x.abs() <= 1)
}

test "a leaf with its lip trimmed off holds no pool" {
  var bench = Bench(:waxy, pose: Pose { tilt: 0.2, kept: 0.5 })
  bench.fill_until_it_spills()
  expect bench.given < 8
}

test "turning and trimming a dry leaf never bends it" (changes: List<(Bool, i8, u8)>) {
  var bench = Bench(:waxy)
  for (faces_left, tilt, kept) in changes {
    bench.leaf.turn(if faces_left { -1 } else { 1 }, F32(tilt) / 50)
    _ = bench.leaf.trim(F32(kept) / 255)
    bench.run(12)
    expect bench.leaf.midrib == bench.leaf.blade.midrib(bend: 0)
  }
}

test "a pool that's too wide for its leaf slops over the side" {
  var bench = Bench(:waxy, pose: Pose { tilt: -0.25 })
  bench.add(6, count: 130)
  bench.run(30)
  expect bench.spilled.size == 10
}

test "a pool on the part that's cut off falls from where it was" {
  var bench = Bench(:waxy)
  bench.add(23, count: 12)
  pool = bench.leaf.midrib.point_at(23)
  _ = bench.leaf.trim(0.4)
  bench.run(1)
  expect bench.spilled.size == 12
  for drop in bench.spilled { expect (drop.at - pool).length() < 1.2 }
}

test "whenever and wherever a leaf is cut, its water sets off from where it was" {
  (surface, tilt) = (each(Surface.all), each(F32(-0.3), 0, 0.5))
  var growing = Bench(surface, pose: Pose { tilt }, full_length: 38), fallen = 0
  for round in 0..60 {
    growing.add(F32(8 + round * 7 % 30), count: 3)
    growing.run(7)
    for kept in [F32(0.4), 0.6, 0.8] {
      var bench = Bench { ..growing, spilled: [] }
      _ = bench.leaf.trim(kept)
      bench.run(1)
      for bead in growing.leaf.beads {
        // A bead moves a little in the step, and one that's only just past the cut clings to it.
        clinging: F32 = if 0 < bead.along - 38 * kept < 2.5 { 2 } else { 0 }
        swing = F32(bench.leaf.spring.speed.abs()) / 1e6 * bead.along
        for drop in bench.spilled.filter(drop => bead.specks.has(drop.speck)) {
          expect (drop.at - bead.at(growing.leaf.midrib)).length() < 1.3 + swing + clinging
          fallen += 1
        }
      }
    }
  }

  expect fallen > 500
}

type Movement = still | tilting | turning_round | springing

test "no falling drop skips through a leaf, however fast it flies or the leaf swings" {
  // This is the longest that a leaf grows.
  var bench = Bench(:waxy, pose: Pose { tilt: -0.2 }, full_length: 38)
  match each(Movement.all) {
    :still => {}
    :tilting => bench.leaf.turn(1, most_tilt)
    :turning_round => bench.leaf.turn(-1, -most_tilt)
    :springing => bench.add(30, count: 60)
  }

  for _ in 0..40 {
    before = copy bench.leaf.midrib
    bench.run(1)
    for along in [F32(1), 20, 37.5] {
      for share in [F32(0.05), 0.5, 0.95] {
        meeting = before.point_at(along).mix(bench.leaf.midrib.point_at(along), share)
        falling =
          aimed_through(meeting, shares: [share]).map(flown).filter(drop => drop.velocity.y > 0)
        expect falling.size == 60 and falling.all(drop => bench.leaf.intercept(drop) is not none)
      }
    }
  }
}

test "a swinging leaf doesn't catch a drop that's ahead of it, or past its tip" {
  var bench = Bench(:waxy, full_length: 38)
  bench.leaf.turn(1, most_tilt)
  for _ in 0..10 {
    bench.run(1)
    midrib = bench.leaf.midrib
    for at in [midrib.point_at(36) - midrib.up_at(36) * 1.3, midrib.point_at(39.5)] {
      expect bench.leaf.intercept(Drop { speck: 0, at, velocity: Vec2.zero() }) is none
    }
  }
}

test "the part of a leaf that's been cut off catches nothing" {
  var bench = Bench(:waxy)
  drop = Drop { speck: 0, at: bench.leaf.midrib.point_at(15), velocity: Vec2.zero() }
  expect bench.leaf.intercept(drop) is not none
  _ = bench.leaf.trim(0.4)
  bench.run(1)
  expect bench.leaf.intercept(drop) is none
}
