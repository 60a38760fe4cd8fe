// An onlooker, who follows every speck by eye and keeps a score of her own. She measures for
// herself whether a drop has touched a leaf, and only opens the ledger to compare the totals.
import shading { Vec2, saturate }
import ../puzzle/puzzle { Puzzle }
import ../puzzle/solutions { arranged, solution }
import ../rules/ledger { LeafId, SpeckId, leaf_count, speck_count }
import ./drop { Drop, flown }
import ./garden { Garden, Meddlings, meddle }
import ./leaf { Leaf }
import ./shelter { pot_mouth }
import ./space { ground, steps_per_second }
import ./weather { cloud_radius }

// She looks this many times in a step. A drop and a leaf touch if they come within `touching`,
// which is the leaf's thickness and the little that they can move between two looks.
const looks = 16
const touching: F32 = 1.3

// A drop that comes this near a midrib has gone right through the leaf.
const piercing: F32 = 0.1

// ## Measuring

fn distance_to(line: [Vec2], point: Vec2) -> F32 {
  var least = F32.infinity()
  for k in 1..line.size {
    (span, offset) = (line[k] - line[k - 1], point - line[k - 1])
    foot = span * saturate(offset.dot(span) / max(span.dot(span), 1e-6))
    least = min(least, (offset - foot).length())
  }

  least
}

// A leaf's midrib at the start and the end of a step, apart from any tip that was cut off.
type Swing { from: List<Vec2>, to: List<Vec2> }

fn Swing.new(before: Leaf, after: Leaf) -> Swing {
  length = before.blade.full_length * after.blade.pose.kept
  from = List.filled_by(13, k => before.midrib.point_at(length * F32(k) / 12))
  Swing { from, to: after.midrib.points }
}

fn Swing.width(self) -> F32 {
  List.filled_by(13, k => (@to[k] - @from[k]).length()).max() else 0
}

// How near the leaf and a moving drop come, from this look on.
fn Swing.closest_to(self, from: Vec2, to: Vec2, first_look: Int = 0) -> F32 {
  var least = F32.infinity()
  for look in first_look..=looks {
    share = F32(look) / F32(looks)
    line = List.filled_by(13, k => @from[k].mix(@to[k], share))
    least = min(least, distance_to(line, from.mix(to, share)))
  }

  least
}

// ## Following the water

// `routes` has the leaves that each speck has touched, and `deliveries` a count for each route.
type Onlooker {
  routes: List<List<LeafId>> = List.filled(speck_count, []),
  deliveries: Map<List<LeafId>, Int> = Map(),
  wetted: Set<LeafId> = Set(),
  plants: Int = 1,
  catches_on_the_swing: Int = 0,
}

fn Onlooker.watch(edit self, edit garden: Garden, steps: Int) {
  for _ in 0..steps {
    (leaves, drops) = (copy garden.leaves, copy garden.drops)
    garden.step()

    is_new_plant = garden.stature == 0
    if is_new_plant {
      self = Onlooker { plants: @plants + 1, catches_on_the_swing: @catches_on_the_swing }
    }

    swings =
      garden.leaves.map(leaf => Swing(if is_new_plant { leaf } else { leaves[leaf.id] }, leaf))
    origins = origins_of(drops, leaves)
    @follow_catches(garden, origins, swings)
    @follow_deliveries(garden, origins, swings)
    expect_no_skips(garden, origins, swings)
    @expect_honest_bends(garden)
  }

  @expect_same_score(garden)
}

// Where a speck that can reach a leaf or the pot was, as a step began. Any other was in the cloud.
type Origin = drop(Drop) | bead(leaf: LeafId, at: Vec2)

fn origins_of(drops: [Drop], leaves: [Leaf]) -> Map<SpeckId, Origin> {
  var origins = Map.of(drops, drop => (drop.speck, Origin.drop(drop)))
  for leaf in leaves {
    for bead in leaf.beads {
      at = bead.at(leaf.midrib_under(bead))
      for speck in bead.specks { origins[speck] = :bead(leaf.id, at) }
    }
  }

  origins
}

fn Onlooker.follow_catches(
  edit self,
  garden: Garden,
  origins: Map<SpeckId, Origin>,
  swings: [Swing],
) {
  for leaf in garden.leaves {
    swing = swings[leaf.id]
    for bead in leaf.beads {
      for speck in bead.specks {
        origin = origins.get(speck)
        if origin is some(:bead(id, _)) and id == leaf.id { continue }

        // The bead appears where the water was, give or take how far they can both move in a step.
        appears_at = bead.at(leaf.midrib)
        match origin {
          some(:drop(drop)) => {
            expect swing.closest_to(drop.at, flown(drop).at) < touching
            expect (appears_at - drop.at).length() < 3.5 + swing.width()
          }
          some(:bead(id, at)) => {
            expect (appears_at - at).length() < 5 + swing.width() + swings[id].width()
          }
          none => {
            from_cloud = appears_at - garden.weather.cloud_center()
            expect from_cloud.y.abs() < 3 + swing.width()
            expect from_cloud.x.abs() < cloud_radius + 3 + swing.width()
          }
        }

        if not @routes[speck].has(leaf.id) { @routes[speck].push(leaf.id) }
        @wetted.add(leaf.id)
        if swing.width() > touching { @catches_on_the_swing += 1 }
      }
    }
  }
}

fn Onlooker.follow_deliveries(
  edit self,
  garden: Garden,
  origins: Map<SpeckId, Origin>,
  swings: [Swing],
) {
  // A full pot gives a speck straight back to the mist.
  risen = garden.weather.mist.filter(wisp => wisp.age == 0)
  breathed_out = risen.filter(wisp => wisp.at.y < ground - 5).map(wisp => wisp.speck)
  for speck in garden.pot.specks + breathed_out {
    match origins.get(speck) else continue {
      :drop(drop) => {
        from_mouth = flown(drop).at - pot_mouth
        expect drop.at.y <= pot_mouth.y < drop.at.y + 1.01 and from_mouth.x.abs() < 6.5
      }
      :bead(id, at) => expect (at - pot_mouth).length() < 11 + swings[id].width()
    }

    @deliveries.get_or_insert(@routes[speck], 0) += 1
  }

  for wisp in risen { @routes[wisp.speck] = [] }
}

// A drop passes behind a leaf if it's rising, or has only just left that leaf.
fn expect_no_skips(garden: Garden, origins: Map<SpeckId, Origin>, swings: [Swing]) {
  for id, swing in swings {
    reach = swing.width() + 2
    radius = garden.leaves[id].midrib.length / 2 + reach
    for drop in garden.drops {
      if (drop.at - swing.to[6]).length() > radius or distance_to(swing.to, drop.at) > reach {
        continue
      }

      if drop.velocity.y < 0 or (drop.source == id and drop.age < 0.45) { continue }
      if origins.get(drop.speck) is some(:drop(before)) {
        expect swing.closest_to(before.at, drop.at, first_look: 2) > piercing
      }
    }
  }
}

fn Onlooker.expect_honest_bends(self, garden: Garden) {
  for leaf in garden.leaves {
    expect leaf.midrib == leaf.blade.midrib(bend: F32(leaf.spring.bend) / 1e6)
    expect leaf.spring.bend == 0 or @wetted.has(leaf.id)
  }
}

fn Onlooker.expect_same_score(self, garden: Garden) {
  chains = garden.ledger.chains
  expect chains.size == @deliveries.size
  expect Map.of(chains, chain => (chain.route, chain.deliveries)) == @deliveries
  for id in 0..leaf_count {
    expect garden.ledger.credit(id)
      == @deliveries.filter((route, _) => route.has(id)).values().sum()
  }

  shown = garden.trails.shown.map(trail => chains[trail.chain].deliveries)
  expect shown.sorted().reversed()
    == @deliveries.values().sorted().reversed()[..min(6, chains.size)]
}

fn Onlooker.delivered(self) -> Int { @deliveries.values().sum() }

// ## What she watches

test "an onlooker keeps the same score as the ledger, while the child tends one plant and the next" {
  set_time_limit(5m)
  var garden = Garden(each(1, 2)), onlooker = Onlooker {}, most_delivered = 0
  while onlooker.plants < 2 or onlooker.delivered() < 100 {
    onlooker.watch(edit garden, steps_per_second)
    most_delivered = max(most_delivered, onlooker.delivered())
    expect garden.seconds < 180
  }

  // That's more than the pot holds.
  expect most_delivered > 600
}

test "she agrees while the player swings and trims every leaf in the rain, and pulls up the plant" {
  set_time_limit(5m)
  var garden = Garden(each(1, 2)), onlooker = Onlooker {}
  onlooker.watch(edit garden, 25 * steps_per_second)
  expect onlooker.delivered() > 0
  for round in 0..60 {
    garden.start_shower()
    for id in 0..leaf_count {
      garden.turn(id, if (round + id) % 5 == 0 { -1 } else { 1 }, F32((round + id) % 3) - 1)
    }

    garden.trim(round % leaf_count, 1 - F32(round % 30) / 50)
    if round == 30 { garden.replant() }
    onlooker.watch(edit garden, 30)
  }

  expect onlooker.plants == 2 and onlooker.catches_on_the_swing > 100
}

test "she agrees whatever the player does" (seed: u8, script: Meddlings) {
  set_time_limit(5m)
  var garden = Garden(seed), onlooker = Onlooker {}
  onlooker.watch(edit garden, 3 * steps_per_second)
  for (meddling, steps) in script {
    meddle(edit garden, meddling)
    onlooker.watch(edit garden, steps)
  }
}

test "she agrees in each puzzle's shower" {
  set_time_limit(5m)
  puzzle = each(Puzzle.all)
  var garden = arranged(puzzle, solution(puzzle)).staged(1200), onlooker = Onlooker {}
  onlooker.watch(edit garden, 30 * steps_per_second)
  expect onlooker.delivered() == garden.pot.specks.size >= 800
}
