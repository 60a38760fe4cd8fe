// Where each speck of water is, and which leaves it has touched. Other modules can only change a
// Ledger through these methods, so its rules hold however the water moves.

pub const speck_count = 2400
pub const leaf_count = 14

pub type SpeckId = Int where 0 <= it < speck_count
pub type LeafId = Int where 0 <= it < leaf_count

// The cloud and the mist count as air.
pub type Place = air | leaf(LeafId) | soil | pot

// `route` has the leaves that the speck has touched since it last evaporated, in the order in which
// it first touched them.
pub data Speck { place: Place = :air, route: List<LeafId> = [] }

// A route that has led to the pot, and how many specks have taken it.
pub data Chain { route: List<LeafId>, deliveries: Int }

// The specks that are on a leaf, and those that have just struck it. Only a Ledger can make one.
// It can't be copied, so one weighing can't push a spring twice.
pub unique type Load {
  pub readonly leaf: LeafId,
  pub readonly carried: Size,
  pub readonly caught: Size,
}

// `carried` and `caught` have a count for each leaf.
pub type Ledger {
  pub readonly specks: List<Speck>,
  pub readonly chains: List<Chain> = [],
  carried: List<Size>,
  caught: List<Size>,
} where specks.size == speck_count and carried.size == leaf_count and caught.size == leaf_count
  claim every leaf in 0..leaf_count {
    @carried[leaf] == @specks.count(speck => speck.place == :leaf(leaf))
  }
  // No route is listed twice, which would split its count, and none is listed before it delivers.
  claim every later in 0..@chains.size {
    every earlier in 0..later { @chains[earlier].route != @chains[later].route }
  }
  claim every chain in @chains { chain.deliveries > 0 }
  // No leaf is on a route twice, so a route's size is how many leaves it has.
  claim every speck in @specks { has_no_repeats(speck.route) }
  claim every chain in @chains { has_no_repeats(chain.route) }
  // These two hold for any method that's added later too.
  claim every method except [land] {
    every id, speck in @specks {
      speck.route.is_empty() or speck.route == (old @specks)[id].route
    }
  }
  claim every method except [deliver, forget_plant] { @chains == old @chains }

spec fn has_no_repeats(route: [LeafId]) -> Bool {
  every later in 0..route.size {
    every earlier in 0..later { route[earlier] != route[later] }
  }
}

pub fn Ledger.new() -> Ledger {
  claim every speck in result.specks { speck.place == :air and speck.route.is_empty() }
  claim result.chains.is_empty() and every count in result.caught { count == 0 }

  Ledger {
    specks: List.filled(speck_count, Speck {}),
    carried: List.filled(leaf_count, 0),
    caught: List.filled(leaf_count, 0),
  }
}

// ## Counting

pub data Tally { air: Int = 0, leaves: Int = 0, soil: Int = 0, pot: Int = 0 }

pub fn Ledger.tally(self) -> Tally {
  claim result.air + result.leaves + result.soil + result.pot == speck_count
  claim result.air == @specks.count(speck => speck.place == :air)
  claim result.soil == @specks.count(speck => speck.place == :soil)
  claim result.pot == @specks.count(speck => speck.place == :pot)

  var tally = Tally {}
  for counted, speck in @specks {
    invariant tally.air + tally.leaves + tally.soil + tally.pot == counted

    match speck.place {
      :air => tally.air += 1
      :leaf(_) => tally.leaves += 1
      :soil => tally.soil += 1
      :pot => tally.pot += 1
    }
  }

  tally
}

// How many times a speck should be seen in a place: once if it's there, and otherwise never.
pub spec fn Ledger.times_at(self, id: SpeckId, place: Place) -> Int {
  if @specks[id].place == place { 1 } else { 0 }
}

pub spec fn Ledger.carried_by(self, leaf: LeafId) -> Int { @carried[leaf] }
pub spec fn Ledger.caught_by(self, leaf: LeafId) -> Int { @caught[leaf] }

// How many deliveries a leaf has had a part in.
pub fn Ledger.credit(self, leaf: LeafId) -> Int {
  @chains.sum(chain => if chain.route.has(leaf) { chain.deliveries } else { 0 })
}

// What's on a leaf, and what it has caught since it was last weighed.
pub fn Ledger.weigh(edit self, leaf: LeafId) -> Load {
  claim result.leaf == leaf
  claim result.carried == @specks.count(speck => speck.place == :leaf(leaf))
  claim result.caught == old @caught[leaf] and @caught[leaf] == 0
  claim every other in 0..leaf_count { other == leaf or @caught[other] == (old @caught)[other] }
  claim @specks == old @specks and @chains == old @chains

  Load { leaf, carried: @carried[leaf], caught: replace(edit @caught[leaf], 0) }
}

// ## Moving a speck

// Each of the five moves says twice where its speck has to be. `require` checks that as the page
// runs, so a wrong move panics before it spoils the counts, even in code that hasn't been proved
// yet. `proved require` never runs, but makes each caller prove that the check can't fail.

spec fn differ_only_at(id: SpeckId, before: [Speck], after: [Speck]) -> Bool {
  before.size == after.size
    and every other in 0..before.size { other == id or after[other] == before[other] }
}

// This is the only way for a leaf to join a route.
pub fn Ledger.land(edit self, id: SpeckId, leaf: LeafId) {
  require @specks[id].place == :air
  proved require @specks[id].place == :air
  spec route = old @specks[id].route
  claim @specks[id].place == :leaf(leaf)
  claim @specks[id].route == if route.has(leaf) { route } else { route + [leaf] }
  claim every other in 0..leaf_count {
    @caught[other] == (old @caught)[other] + (if other == leaf { 1 } else { 0 })
  }

  claim differ_only_at(id, old @specks, @specks) and @chains == old @chains

  if not @specks[id].route.has(leaf) { @specks[id].route.push(leaf) }
  @specks[id].place = :leaf(leaf)
  @carried[leaf] += 1
  @caught[leaf] += 1
}

pub fn Ledger.leave(edit self, id: SpeckId, leaf: LeafId) {
  require @specks[id].place == :leaf(leaf)
  proved require @specks[id].place == :leaf(leaf)
  claim @specks[id].place == :air and @specks[id].route == old @specks[id].route
  claim differ_only_at(id, old @specks, @specks) and @chains == old @chains
  claim @caught == old @caught

  @specks[id].place = :air
  @carried[leaf] -= 1
}

pub fn Ledger.soak(edit self, id: SpeckId) {
  require @specks[id].place == :air
  proved require @specks[id].place == :air
  claim @specks[id].place == :soil and @specks[id].route == old @specks[id].route
  claim differ_only_at(id, old @specks, @specks) and @chains == old @chains
  claim @caught == old @caught

  @specks[id].place = :soil
}

// The chain at this position has gained one delivery, or is a new one that has its first. All the
// rest are as they were, and where they were.
pub spec fn gained_one(position: Int, before: [Chain], after: [Chain]) -> Bool {
  0 <= position <= before.size
    and after.size == max(before.size, position + 1)
    and (every other in 0..before.size { other == position or after[other] == before[other] })
    and if position == before.size {
      after[position].deliveries == 1
    } else {
      after[position].route == before[position].route
        and after[position].deliveries == before[position].deliveries + 1
    }
}

// Puts a speck in the pot, and returns the position of the chain that brought it.
pub fn Ledger.deliver(edit self, id: SpeckId) -> Size {
  require @specks[id].place == :air
  proved require @specks[id].place == :air
  spec touched = old @specks[id].route
  claim @specks[id].place == :pot and @specks[id].route == touched
  claim result < @chains.size and @chains[result].route == touched
  claim gained_one(result, old @chains, @chains)
  claim every leaf in 0..leaf_count {
    @credit(leaf) == (old self).credit(leaf) + (if touched.has(leaf) { 1 } else { 0 })
  }

  claim differ_only_at(id, old @specks, @specks) and @caught == old @caught

  @specks[id].place = :pot
  route = @specks[id].route
  if @chains.find_where(chain => chain.route == route) is some(known) {
    @chains[known].deliveries += 1
    return known
  }

  @chains.push(Chain { route, deliveries: 1 })
  @chains.size - 1
}

// A speck that returns to the air starts afresh, so that one shower's leaves get no credit for the
// next shower's deliveries.
pub fn Ledger.evaporate(edit self, id: SpeckId) {
  require @specks[id].place is :soil | :pot
  proved require @specks[id].place is :soil | :pot
  claim @specks[id].place == :air and @specks[id].route.is_empty()
  claim differ_only_at(id, old @specks, @specks) and @chains == old @chains
  claim @caught == old @caught

  @specks[id] = Speck {}
}

// A new plant's leaves take over the old ones' ids, but mustn't take over their credit or be
// bent by their catches.
pub fn Ledger.forget_plant(edit self) {
  claim every id in 0..speck_count {
    @specks[id].place == (old @specks)[id].place and @specks[id].route.is_empty()
  }

  claim @chains.is_empty() and every count in @caught { count == 0 }

  @specks = @specks.map(speck => Speck { place: speck.place })
  @chains = []
  @caught = List.filled(leaf_count, 0)
}
