// How the child decides what to do. She works up the plant from its lowest leaf, imagines each leaf
// in many poses, and prefers the one whose water would have the best chance of reaching the pot.
import ../rules/ledger { LeafId, leaf_count }
import ./blade { Pose }
import ./forecast
import ./leaf { Leaf }

// A pose has to be this much better than the present one to be worth the walk.
const worthwhile_gain: F32 = 1.2

const poses: [Pose; _] = [
  Pose { tilt: -0.15 },
  Pose { tilt: -0.05 },
  Pose { tilt: 0.05 },
  Pose { tilt: 0.2 },
  Pose { tilt: 0.4 },
  Pose { tilt: 0.65 },
  Pose { tilt: 0.95 },
  Pose { tilt: -0.15, kept: 0.8 },
  Pose { tilt: 0.1, kept: 0.8 },
  Pose { tilt: -0.1, kept: 0.6 },
  Pose { tilt: -0.1, kept: 0.45 },
  Pose { facing: -1, tilt: 0 },
  Pose { facing: -1, tilt: 0.5 },
  Pose { facing: -1, tilt: 0, kept: 0.6 },
]

pub data Chore { leaf: LeafId, pose: Pose }

// `chance` is the share of the leaf's water that would reach the pot.
data Idea { pose: Pose, chance: F32 }

// A whole, level leaf catches the most water, and is the most fun to watch.
fn Idea.appeal(self) -> F32 {
  @chance * (1 - @pose.tilt.abs() * 0.7) * (0.7 + @pose.kept * 0.3)
}

// `ideas` are those that she's had so far for `leaf`. The first is to leave it as it is.
pub type Planner {
  chances: List<F32> = List.filled(leaf_count, 0),
  leaf: LeafId = leaf_count - 1,
  ideas: List<Idea> = [],
}

pub fn Planner.new() -> Planner { Planner {} }

// It knows nothing of any leaf.
pub spec fn Planner.is_blank(self) -> Bool {
  @ideas.is_empty() and every chance in @chances { chance == 0 }
}

pub type Thought = undecided | found(Chore) | satisfied

// Imagines just one pose, so that no frame has much to do.
pub fn Planner.think(edit self, leaves: [Leaf]) -> Thought {
  leaf = leaves[@leaf]
  if @ideas.size <= poses.size {
    pose = if @ideas.is_empty() { leaf.aim } else { poses[@ideas.size - 1] }
    possible = leaf.nearest_possible(pose)
    @ideas.push(Idea { pose: possible, chance: @chance_with(possible, leaves) })
    return :undecided
  }

  chosen = choose(replace(edit @ideas, []))
  @chances[leaf.id] = chosen.chance
  @leaf = (leaf.id - 1).floor_mod(leaf_count)
  if is_a_change(leaf, chosen.pose) { return :found(Chore { leaf: leaf.id, pose: chosen.pose }) }
  if leaf.id == 0 { :satisfied } else { :undecided }
}

fn choose(ideas: [Idea]) -> Idea {
  present = ideas[0]
  best = ideas.max_by(idea => idea.appeal()) else present
  if best.appeal() > present.appeal() * worthwhile_gain + 0.03 { best } else { present }
}

fn is_a_change(leaf: Leaf, pose: Pose) -> Bool {
  pose.facing != leaf.aim.facing or pose.tilt != leaf.aim.tilt or needs_trim(leaf, pose)
}

// A leaf may have grown a little while she was thinking, which isn't worth a cut.
pub fn needs_trim(leaf: Leaf, pose: Pose) -> Bool { pose.kept < leaf.blade.pose.kept - 0.1 }

fn Planner.chance_with(self, pose: Pose, leaves: [Leaf]) -> F32 {
  drops = forecast.spills(leaves[@leaf], pose)
  total = drops.sum(drop => match forecast.flight(drop, leaves).ends {
    :leaf(id, _) => @chances[id] * 0.95
    :pot => 1
    :soil => 0
  })

  total / F32(max(drops.size, 1))
}
