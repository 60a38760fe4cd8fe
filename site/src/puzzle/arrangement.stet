// What the player has done to a puzzle's plant. A score depends on this alone.
import ../garden/blade { Pose, shortest_trim }
import ../garden/garden { Garden }
import ../rules/ledger { LeafId, leaf_count }
import ./puzzle { Puzzle }

// `changes` has a pose for each leaf that's been turned or cut, and none for the rest.
pub type Arrangement { pub readonly puzzle: Puzzle, pub readonly changes: List<Pose?> }
  where changes.size == leaf_count
  // No more leaves are ever changed than the puzzle allows.
  claim @changes.count(change => change is not none) <= @puzzle.allowance

pub fn Arrangement.untouched(puzzle: Puzzle) -> Arrangement {
  claim result.puzzle == puzzle and every change in result.changes { change is none }

  Arrangement { puzzle, changes: List.filled(leaf_count, none) }
}

// Returns none unless a player could have made these changes.
pub fn Arrangement.if_allowed(puzzle: Puzzle, changes: [Pose?]) -> Arrangement? {
  if changes.size != leaf_count { return none }
  if changes.count(change => change is not none) > puzzle.allowance { return none }
  for leaf in Arrangement.untouched(puzzle).staged(0).leaves {
    pose = changes[leaf.id] else continue
    if pose.facing.abs() != 1 or not shortest_trim <= pose.kept <= 1 { return none }
    if leaf.nearest_possible(pose) != pose { return none }
  }

  Arrangement { puzzle, changes }
}

pub fn Arrangement.pose(self, id: LeafId) -> Pose { @changes[id] else @puzzle.plant[id].pose }
pub fn Arrangement.is_changed(self, id: LeafId) -> Bool { @changes[id] is not none }
pub fn Arrangement.changed_count(self) -> Int { @changes.count(change => change is not none) }
pub fn Arrangement.is_at_limit(self) -> Bool { @changed_count() >= @puzzle.allowance }
pub fn Arrangement.refuses(self, id: LeafId) -> Bool { @is_at_limit() and not @is_changed(id) }

pub fn Arrangement.change(edit self, id: LeafId, pose: Pose) {
  spec has_room = old @changes[id] is not none or old (@changed_count() < @puzzle.allowance)
  claim if has_room and pose != old @pose(id) {
    identical(@changes[id], some(pose))
  } else {
    identical(self, old self)
  }

  claim @differs_only_at(id, old self)

  if pose != @pose(id) and not @refuses(id) { @changes[id] = pose }
}

pub fn Arrangement.put_back(edit self, id: LeafId) {
  claim @changes[id] is none and @differs_only_at(id, old self)

  @changes[id] = none
}

// Makes one more leaf as it is in `goal`, and returns which. The leaves are numbered from the top.
pub fn Arrangement.step_toward(edit self, goal: Arrangement) -> LeafId? {
  proved require goal.puzzle == @puzzle

  // Whatever has been changed, the limit never leaves it stuck short of the goal.
  claim (result is none) == (old @changes == goal.changes)
  claim if result is some(id) {
    old @changes[id] != goal.changes[id]
      and identical(@changes[id], goal.changes[id])
      and @differs_only_at(id, old self)
  } else {
    identical(self, old self)
  }

  // It only passes over a higher leaf that already has its pose, or that the limit refuses.
  claim if result is some(id) {
    every higher in 0..id {
      (old self).pose(higher) == goal.pose(higher) or (old self).refuses(higher)
    }
  }

  var only_marked: LeafId? = none
  for id in 0..leaf_count {
    invariant if only_marked is none {
      every higher in 0..id { @changes[higher] == goal.changes[higher] or @refuses(higher) }
    }

    // A leaf that the limit refuses has to wait until another has been put back.
    if @changes[id] == goal.changes[id] or @refuses(id) { continue }
    if @pose(id) != goal.pose(id) {
      @changes[id] = goal.changes[id]
      return id
    }

    if only_marked is none { only_marked = id }
  }

  proof has_a_spare(@changes, goal.changes)

  // One that was turned back to where it began looks right, but still counts toward the limit.
  if only_marked is some(id) { @changes[id] = goal.changes[id] }
  only_marked
}

// If every change of mine is one of theirs, and I lack one of theirs, then I have fewer.
proof fn has_a_spare(mine: [Pose?], theirs: [Pose?]) {
  require mine.size == theirs.size

  spec spare = theirs.count(change => change is not none) - mine.count(change => change is not none)
  claim if every id, change in mine { change is none or theirs[id] is not none } {
    spare >= 0
      and (spare > 0 or every id, change in mine { change is not none or theirs[id] is none })
  }

  if mine.size > 0 {
    has_a_spare(mine[..mine.size - 1], theirs[..theirs.size - 1])
  }
}

pub spec fn Arrangement.differs_only_at(self, id: LeafId, before: Arrangement) -> Bool {
  @puzzle == before.puzzle and every other in 0..leaf_count {
    other == id or identical(@changes[other], before.changes[other])
  }
}

// The plant, dry and at rest, under a cloud that will drop this many specks.
pub fn Arrangement.staged(self, rainfall: Size) -> Garden {
  poses = List.filled_by(leaf_count, id => @pose(id))
  Garden.staged(@puzzle.plant, poses, @puzzle.cloud_x, rainfall)
}
