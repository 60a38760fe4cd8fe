// Turns what the player does into changes to the garden.
import shading { Vec2, abs, vec2 }
import ./garden/blade { Pose }
import ./garden/garden { Garden }
import ./garden/weather { cloud_radius }
import ./rules/ledger { LeafId, leaf_count }

// How far from its midrib a leaf can be grasped.
const reach: F32 = 6

pub type Tool = turn | trim

pub type Gesture =
  | choose(Tool)
  | press(Vec2)
  | move(Vec2)
  | release
  | withdraw
  | select(by: Int)
  | tilt(by: F32)
  | flip
  | snip
  | call_rain
  | replant
  | toggle_help

// These keep a leaf from jumping as a drag begins. It turns about `pivot`, which is measured from
// its base, and is never ahead of where it was grasped. `slack` is its tilt less the pointer's
// bearing at that moment.
data Grip { pivot: Vec2, slack: F32 }

// `leaf` is the one that the player has hold of, is pointing at, or has picked with the keys, and
// `plant_number` says which plant it's on. `grip` is there during a drag.
pub type Hand {
  pub readonly tool: Tool = :turn,
  pub readonly leaf: LeafId? = none,
  pub readonly pointing_along: F32? = none,
  grip: Grip? = none,
  plant_number: Int = 1,
}

pub fn Hand.new() -> Hand { Hand {} }

fn Hand.let_go(edit self) { (@leaf, @pointing_along, @grip) = (none, none, none) }

// It lets go of its leaf if the plant has been replaced.
pub fn Hand.keep_up_with(edit self, garden: Garden) {
  if @plant_number != garden.plant_number { @let_go() }
  @plant_number = garden.plant_number
}

// A leaf that's only pointed at, or picked with the keys, isn't held.
fn Hand.held_leaf(self) -> LeafId? {
  if @grip is none { none } else { @leaf }
}

pub fn Hand.apply(edit self, gesture: Gesture, edit garden: Garden) {
  claim garden.child.gives_way == (@held_leaf() is not none)

  @keep_up_with(garden)
  match gesture {
    :choose(tool) => @tool = tool
    :press(at) => @press(at, edit garden)
    :move(at) => if @grip is some(grip) { @drag(at, grip, edit garden) } else { @point(at, garden) }
    :release => @grip = none
    :withdraw => @let_go()
    :select(by) => @select(by)
    :tilt(by) => @adjust(edit garden, pose => Pose { ..pose, tilt: pose.tilt + by })
    :flip => @adjust(edit garden, pose => Pose { ..pose, facing: -pose.facing })
    :snip => if @leaf is some(id) { garden.trim(id, garden.leaves[id].blade.pose.kept - 0.15) }
    :call_rain => garden.start_shower()
    :replant => garden.replant()
    :toggle_help => garden.toggle_help()
  }

  if @held_leaf() is some(id) { garden.hold(id) } else { garden.let_go() }
}

fn Hand.point(edit self, at: Vec2, garden: Garden) {
  in_reach = garden.leaves.filter_map(leaf => (leaf.id, try leaf.midrib.nearest(at, reach)))
  nearest = in_reach.min_by(((_, place)) => place.distance)
  @leaf = nearest.map(((id, _)) => id)
  @pointing_along = nearest.map(((_, place)) => place.along)
}

fn Hand.press(edit self, at: Vec2, edit garden: Garden) {
  @point(at, garden)
  (some(id), some(along)) = (@leaf, @pointing_along) else {
    from_cloud = at - garden.weather.cloud_center()
    if abs(from_cloud.x) < cloud_radius + 4 and abs(from_cloud.y) < 10 { garden.start_shower() }
    return
  }

  blade = garden.leaves[id].blade
  match @tool {
    :turn => @grip = Grip(at - blade.base, blade.pose)
    :trim => garden.trim(id, along / blade.full_length)
  }
}

// The angle below level, whichever side it's on.
fn bearing(offset: Vec2) -> F32 { offset.y.atan2(max(abs(offset.x), 4)) }

fn Grip.new(from_base: Vec2, pose: Pose) -> Grip {
  pivot = vec2(if from_base.x * pose.facing < 0 { from_base.x } else { 0 }, 0)
  Grip { pivot, slack: pose.tilt - bearing(from_base - pivot) }
}

fn Hand.drag(self, at: Vec2, grip: Grip, edit garden: Garden) {
  id = @leaf else return
  offset = at - garden.leaves[id].blade.base - grip.pivot
  @adjust(edit garden, pose => {
    facing = if abs(offset.x) > 3 { offset.x.sign() } else { pose.facing }
    Pose { ..pose, facing, tilt: bearing(offset) + grip.slack }
  })
}

fn Hand.select(edit self, by: Int) {
  next = if @leaf is some(id) { (id + by).floor_mod(leaf_count) } else { 0 }
  @let_go()
  @leaf = next
}

fn Hand.adjust(self, edit garden: Garden, change: fn(Pose) -> Pose) {
  id = @leaf else return
  pose = change(garden.leaves[id].aim)
  garden.turn(id, pose.facing, pose.tilt)
}
