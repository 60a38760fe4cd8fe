// The whole garden, moved a step at a time. Nothing here knows about the screen.
import random { Rng }
import shading { smoothstep, vec2 }
import ../rules/ledger { LeafId, Ledger, SpeckId, leaf_count, speck_count }
import ./blade { Blade, Pose }
import ./child { Child }
import ./clipping { Clipping }
import ./drop { Drop, times_in_drops }
import ./forecast
import ./landing
import ./leaf { Leaf, is_unloaded }
import ./planner { Chore, needs_trim }
import ./plant
import ./pot { Pot, thirst }
import ./shelter
import ./soil { Seep, Soil, times_in_seeps }
import ./space { approach, between, step_seconds }
import ./trails { Trails }
import ./weather { Weather }

// How long the child admires a flower before she starts on the next.
const admiring_seconds: F32 = 14

// `stature` falls from 1 to 0 as a plant withers, and rises again as the next one grows. The next
// one's leaves take over the old ones' ids, so `plant_number` tells them apart. `Garden.staged`
// lists what's different in a puzzle.
pub type Garden {
  pub readonly ledger: Ledger = Ledger(),
  pub readonly leaves: List<Leaf>,
  pub readonly drops: List<Drop> = [],
  pub readonly clippings: List<Clipping> = [],
  pub readonly weather: Weather = Weather(),
  pub readonly soil: Soil = Soil(),
  pub readonly pot: Pot = Pot(),
  pub readonly trails: Trails = Trails(),
  pub readonly child: Child = Child(),
  pub readonly seconds: F64 = 0,
  pub readonly stature: F32 = 1,
  pub readonly plant_number: Int = 1,
  is_withering: Bool = false,
  is_puzzle: Bool = false,
  rng: Rng,
}
  claim @has_every_leaf()
  // Each speck is in the garden exactly once, in the place that the ledger has for it.
  claim @air_agrees([]) and @leaves_agree() and @soil_agrees([]) and @pot_agrees([])
  claim @trails.show_busiest(@ledger.chains)
  // A drop that has reached the soil or the pot doesn't count as in the air.
  claim every pub method {
    if old @has_only_airborne_drops() { @has_only_airborne_drops() }
  }
  // A catch that a leaf has yet to feel is of a speck that's on it.
  claim every id in 0..leaf_count { @ledger.caught_by(id) <= @ledger.carried_by(id) }
  // Nothing that the player does bends a leaf, moves a speck or earns any credit.
  claim every pub method except [step, run_for] {
    @has_same_loads_as(old self) and identical(@ledger, old @ledger)
  }
  // A plant earns one flower as it's pulled up, if its pot is full, and there's no other way to.
  claim every pub method except [run_for] { @has_fair_flowers_since(old self) }
  claim 0 <= @stature <= 1 and @pot.planted_out <= @plants_pulled_up()

// ## The words that its claims use

spec fn Garden.has_every_leaf(self) -> Bool {
  @leaves.size == leaf_count and every id, leaf in @leaves { leaf.id == id }
}

// Partway through a step, some specks are `in_hand`, on their way from one place to the next.
spec fn Garden.air_agrees(self, in_hand: [Drop]) -> Bool {
  every speck in 0..speck_count {
    @weather.times_held(speck) + times_in_drops(@drops, speck) + times_in_drops(in_hand, speck)
      == @ledger.times_at(speck, :air)
  }
}

spec fn Garden.leaves_agree(self) -> Bool {
  every leaf in @leaves { leaf.agrees_with(@ledger) }
}

spec fn Garden.soil_agrees(self, in_hand: [Seep]) -> Bool {
  every speck in 0..speck_count {
    times_in_seeps(@soil.seeps, speck) + times_in_seeps(in_hand, speck)
      == @ledger.times_at(speck, :soil)
  }
}

spec fn Garden.pot_agrees(self, in_hand: [SpeckId]) -> Bool {
  every speck in 0..speck_count {
    @pot.specks.count_of(speck) + in_hand.count_of(speck) == @ledger.times_at(speck, :pot)
  }
}

spec fn Garden.has_only_airborne_drops(self) -> Bool {
  every drop in @drops { not (drop.at.y >= space.ground or drop.is_in_pot()) }
}

// Each leaf is bent as it was, and has the same water.
spec fn Garden.has_same_loads_as(self, before: Garden) -> Bool {
  every id in 0..leaf_count {
    identical(@leaves[id].spring, before.leaves[id].spring)
      and identical(@leaves[id].beads, before.leaves[id].beads)
  }
}

// Each leaf's spring has moved by one step, under that leaf's own water.
spec fn Garden.is_bent_one_step_from(self, before: Garden) -> Bool {
  every id in 0..leaf_count {
    @leaves[id].spring.is_one_step_after(
      before.leaves[id].spring,
      before.leaves[id].push(before.ledger),
    )
  }
}

spec fn Garden.keeps_dry_leaves_still(self, before: Garden) -> Bool {
  every id, leaf in before.leaves {
    if leaf.beads.is_empty() and leaf.spring.is_at_rest() { @leaves[id].spring.is_at_rest() }
  }
}

spec fn Garden.plants_pulled_up(self) -> Int { @plant_number - 1 + Int(@is_withering) }

spec fn Garden.has_fair_flowers_since(self, before: Garden) -> Bool {
  pulled_up = @plants_pulled_up() - before.plants_pulled_up()
  earned = if before.pot.specks.size >= thirst { pulled_up } else { 0 }
  0 <= pulled_up <= 1 and @pot.planted_out == before.pot.planted_out + earned
}

spec fn Garden.is_fresh(self) -> Bool {
  every leaf in @leaves { leaf.spring.is_at_rest() and leaf.beads.is_empty() }
}

// ## Planting

pub fn Garden.new(seed: Int) -> Garden {
  claim result.has_only_airborne_drops()

  var rng = random.new(seed)
  Garden { leaves: grow_leaves(edit rng, 1), rng }
}

// A puzzle's plant, dry and at rest in these poses, under a cloud that will drop `rainfall` specks.
// This is the only way to make a puzzle's garden, and these are all the ways in which it differs:
// - Its cloud stands still and rains once, with no drizzle.
// - The child doesn't work by herself.
// - Cuts don't grow back, as `is_puzzle` tells `grow`.
// - Nothing evaporates and no flower grows, as `is_puzzle` tells `move_water`.
pub fn Garden.staged(blades: [Blade], poses: [Pose], cloud_x: F32, rainfall: Size) -> Garden {
  claim result.has_only_airborne_drops() and result.is_fresh() and result.is_puzzle

  Garden {
    leaves: List.filled_by(leaf_count, id => Leaf(id, Blade { ..blades[id], pose: poses[id] })),
    weather: Weather.standing(cloud_x, rainfall),
    child: Child(helps: false),
    is_puzzle: true,
    rng: random.new(1),
  }
}

fn grow_leaves(edit rng: Rng, size: F32) -> List<Leaf> {
  claim result.size == leaf_count
  claim every id, leaf in result {
    leaf.id == id and leaf.beads.is_empty() and leaf.spring.is_at_rest()
  }

  blades = plant.sprout(edit rng)
  List.filled_by(leaf_count, id => Leaf(id, blades[id], size: size))
}

// ## What the player can do

pub fn Garden.turn(edit self, id: LeafId, facing: F32, tilt: F32) {
  @child.follow_player(id)
  @leaves[id].turn(facing, tilt)
}

pub fn Garden.trim(edit self, id: LeafId, kept: F32) {
  @child.follow_player(id)
  @cut(id, kept)
}

// Gives a puzzle's leaf any pose, even a longer one.
pub fn Garden.arrange(edit self, id: LeafId, pose: Pose) {
  @trim(id, pose.kept)
  @leaves[id].set_pose(pose)
}

pub fn Garden.hold(edit self, id: LeafId) { @child.give_way(id) }
pub fn Garden.let_go(edit self) { @child.stop_giving_way() }
pub fn Garden.toggle_help(edit self) { @child.toggle_help() }
pub fn Garden.start_shower(edit self) { @weather.start_shower() }

pub fn Garden.replant(edit self) {
  claim @is_withering

  // A withering plant has had its chance, though its pot takes a while to drain.
  if not @is_withering { @pot.plant_out() }
  @is_withering = true
  @child.start_over(10)
}

// ## What happens by itself

pub fn Garden.step(edit self) {
  // In the step that replaces a plant, the new one's leaves are all straight.
  claim if @stature == 0 {
    every leaf in @leaves { leaf.spring.is_at_rest() }
  } else {
    @is_bent_one_step_from(old self)
  }

  // Nothing that the child had in mind for the old plant is done to the new one.
  claim if @stature == 0 { @child.has_no_plans() }

  // While the player holds a leaf, the child changes nothing. Only a new plant ends the hold.
  claim if old @child.gives_way {
    Leaf.turn never called and Leaf.trim never called and Garden.replant never called
  }

  claim @child.gives_way == (old @child.gives_way and @stature != 0)

  // However wet the rest of the plant is, a still leaf with no bead on it doesn't stir.
  claim @keeps_dry_leaves_still(old self)

  // In a puzzle nothing evaporates, so the pot keeps all that it gets.
  claim if old @is_puzzle { Ledger.evaporate never called }

  // The child's plans are rehearsed on a ledger of their own.
  claim never uses Ledger.land except [Garden.move_drops, forecast.spills]
  claim never uses Ledger.deliver except [Garden.move_drops]
  claim never uses Ledger.soak except [Garden.move_drops]

  // No catch is forgotten before its leaf has felt it, and no credit before its plant has gone.
  claim never uses Ledger.weigh except [Leaf.step]
  claim never uses Ledger.forget_plant except [Garden.replace_plant]

  @seconds += step_seconds
  if @child.step(@leaves) is some(chore) { @carry_out(chore) }
  @grow()
  @move_water()
  @trails.step()
  for edit clipping in @clippings { clipping.step() }
  @clippings.retain(clipping => clipping.opacity() > 0)
}

fn Garden.grow(edit self) {
  claim if @stature == 0 {
    @is_fresh() and @child.has_no_plans()
  } else {
    @has_same_loads_as(old self) and identical(@ledger, old @ledger)
  }

  claim @child.gives_way == (old @child.gives_way and @stature != 0)
  claim @has_fair_flowers_since(old self)

  if @pot.seconds_in_bloom > admiring_seconds and @child.is_in_charge() { @replant() }
  @stature = approach(@stature, if @is_withering { 0 } else { 1 }, 0.42)
  prove if @stature == 0 { @is_withering }
  if @stature == 0 { @replace_plant() }
  for edit leaf in @leaves {
    leaf.grow_to(smoothstep(0, 1, @stature))
    if not @is_puzzle { leaf.heal() }
  }
}

fn Garden.replace_plant(edit self) {
  claim @is_fresh() and @child.has_no_plans() and identical(@stature, old @stature)
  claim not @child.gives_way and not @is_withering and @plant_number == old @plant_number + 1
  claim @ledger.chains.is_empty() and every speck in @ledger.specks { speck.route.is_empty() }

  for done, edit leaf in @leaves {
    // The old leaves end up dry, so no speck goes with them.
    invariant @has_every_leaf() and every id in 0..done { @leaves[id].beads.is_empty() }
    invariant @air_agrees([]) and @leaves_agree() and @soil_agrees([]) and @pot_agrees([])

    @drops.append(leaf.shake_dry(edit @ledger, edit @rng))
  }

  @ledger.forget_plant()
  @child.forget_plant()
  @plant_number += 1
  (@leaves, @trails, @is_withering) = (grow_leaves(edit @rng, 0), Trails(), false)
}

fn Garden.carry_out(edit self, chore: Chore) {
  claim @has_same_loads_as(old self) and identical(@ledger, old @ledger)

  if needs_trim(@leaves[chore.leaf], chore.pose) { @cut(chore.leaf, chore.pose.kept) }
  @leaves[chore.leaf].turn(chore.pose.facing, chore.pose.tilt)
}

fn Garden.cut(edit self, id: LeafId, kept: F32) {
  if @leaves[id].trim(kept) is some(clipping) { @clippings.push(clipping) }
}

fn Garden.move_water(edit self) {
  claim @is_bent_one_step_from(old self) and identical(@stature, old @stature)
  claim @keeps_dry_leaves_still(old self) and identical(@child, old @child)
  claim @has_only_airborne_drops()
  claim @pot.planted_out == old @pot.planted_out and @plants_pulled_up() == old @plants_pulled_up()

  prove every leaf in @leaves {
    if leaf.beads.is_empty() { leaf.push(@ledger) == 0 }
  } by {
    is_unloaded(leaf, @ledger)
  }

  if @weather.step(edit @rng) is some(raindrop) { @drops.push(raindrop) }
  @step_leaves()
  @move_drops()
  if @is_puzzle {
    @soil.seep()
  } else {
    @dry_soil()
    @dry_pot()
  }
}

// A step in which the water holds still, and only the trails finish unrolling.
pub fn Garden.linger(edit self) { @trails.step() }

pub fn Garden.run_for(edit self, seconds: Int) {
  for _ in 0..seconds * space.steps_per_second { @step() }
}

fn Garden.step_leaves(edit self) {
  claim @is_bent_one_step_from(old self)

  for done, edit leaf in @leaves {
    invariant every id in 0..done {
      @leaves[id].spring.is_one_step_after(
        (old @leaves)[id].spring,
        (old @leaves)[id].push(old @ledger),
      ) and @ledger.caught_by(id) == 0
    }

    invariant every id in done..leaf_count {
      @ledger.carried_by(id) == (old @ledger).carried_by(id)
        and @ledger.caught_by(id) == (old @ledger).caught_by(id)
    }

    @drops.append(leaf.step(edit @ledger, edit @rng))
  }
}

fn Garden.move_drops(edit self) {
  // A speck only lands on the leaf that stopped its drop, and is only delivered or soaked up if
  // that's in the pot or the soil.
  claim before Leaf.receive(leaf, drop, _, _, _, _) { leaf.intercept(drop) is not none }
  claim never uses Ledger.land except [Leaf.receive]
  claim before Ledger.deliver(_, speck) {
    any landing.find(drop, _) returned _ { drop.speck == speck and drop.is_in_pot() }
  }

  claim before Ledger.soak(_, speck) {
    any landing.find(drop, _) returned _ { drop.speck == speck and drop.is_in_soil() }
  }

  // Every drop is looked at, and one that has landed is taken by whatever it landed on.
  claim landing.find.calls.size == old @drops.size
  claim after landing.find(drop, _) returned some(:soil) { Ledger.soak(_, drop.speck) called }
  claim after landing.find(drop, _) returned some(:pot) { Ledger.deliver(_, drop.speck) called }
  claim after landing.find(drop, _) returned some(:leaf(id, _)) {
    Ledger.land(_, drop.speck, id) called
  }

  claim @has_only_airborne_drops()
  claim every id in 0..leaf_count { identical(@leaves[id].spring, (old @leaves)[id].spring) }

  for edit drop in @drops { drop.fly() }
  flying = replace(edit @drops, [])
  for done, drop in flying {
    invariant @has_every_leaf() and @trails.show_busiest(@ledger.chains)
    invariant @has_only_airborne_drops()
    invariant every id in 0..leaf_count { @ledger.caught_by(id) <= @ledger.carried_by(id) }
    invariant @air_agrees(flying[done..])
      and @leaves_agree()
      and @soil_agrees([])
      and @pot_agrees([])

    match landing.find(drop, @leaves) {
      some(:leaf(id, along)) => {
        place = @leaves[id].landing_place(along)
        @leaves[id].receive(drop, along, place, edit @ledger, edit @rng)
      }
      some(:pot) => {
        chain = @ledger.deliver(drop.speck)
        @trails.note_delivery(chain, @ledger.chains)
        @pot.fill(drop.speck)
      }
      some(:soil) => {
        @ledger.soak(drop.speck)
        @soil.soak(drop.speck, drop.at.x)
      }
      none => @drops.push(drop)
    }
  }
}

fn Garden.dry_soil(edit self) {
  dried = @soil.step(@weather.sun, edit @rng)
  for done, seep in dried {
    invariant @air_agrees([])
      and @leaves_agree()
      and @soil_agrees(dried[done..])
      and @pot_agrees([])

    @ledger.evaporate(seep.speck)
    @weather.lift(seep.speck, seep.at())
  }
}

fn Garden.dry_pot(edit self) {
  dried = @pot.step(is_drying: @is_withering)
  for done, speck in dried {
    invariant @air_agrees([])
      and @leaves_agree()
      and @soil_agrees([])
      and @pot_agrees(dried[done..])

    @ledger.evaporate(speck)
    @weather.lift(speck, shelter.pot_mouth + vec2(between(edit @rng, -5, 5), 1))
  }
}
