// Turns what the player does into requests, and those into changes to the garden.
import shading { Vec2, abs, vec2 }
import ./garden/blade { Pose }
import ./garden/garden { Garden }
import ./garden/weather { cloud_radius }
import ./rules/ledger { LeafId, leaf_count }

// How far from its midrib a leaf can be grasped.
const reach: F32 = 6

// One press of a key tilts a leaf by this many radians, or snips off this share of its full length.
// The puzzles' solutions are counted in these presses.
pub const key_tilt: F32 = 0.08
pub const key_snip: F32 = 0.15

// Only a puzzle has the third tool.
pub type Tool = turn | trim | put_back

pub type Gesture =
  | choose(Tool)
  | press(Vec2)
  | move(Vec2)
  | release
  | move_away
  | withdraw
  | select(by: Int)
  | tilt(by: F32)
  | flip
  | snip
  | call_rain
  | replant
  | toggle_help
  | put_back
  | undo
  | hint
  | try_again

// The garden and a puzzle each grant some of these, by their own rules.
pub type Request =
  | turn(LeafId, Pose)
  | trim(LeafId, kept: F32)
  | put_back(LeafId)
  | rain
  | replant
  | toggle_help
  | undo
  | hint
  | try_again

// These keep a leaf from jumping as a drag begins. It turns about `pivot`, which is measured from
// its base, and is never ahead of where it was grasped. `slack` is its tilt less the pointer's
// bearing at that moment, and `pointer` is where that was last seen, from the base.
data Grip { pivot: Vec2, slack: F32, pointer: Vec2 }

// `leaf` is the one that the player has hold of, is pointing at, or has picked with the keys, and
// `plant_number` says which plant it's on. `grip` is there during a drag.
pub type Hand {
  pub readonly tool: Tool = :turn,
  pub readonly leaf: LeafId? = none,
  pub readonly pointing_along: F32? = none,
  grip: Grip? = none,
  plant_number: Int = 1,
}

pub fn Hand.new() -> Hand { Hand {} }

fn Hand.let_go(edit self) { (@leaf, @pointing_along, @grip) = (none, none, none) }

// It lets go of its leaf if the plant has been replaced.
pub fn Hand.keep_up_with(edit self, garden: Garden) {
  if @plant_number != garden.plant_number { @let_go() }
  @plant_number = garden.plant_number
}

// A leaf that's only pointed at, or picked with the keys, isn't held.
pub fn Hand.held_leaf(self) -> LeafId? {
  if @grip is none { none } else { @leaf }
}

pub fn Hand.release(edit self) { @grip = none }

pub fn Hand.pick(edit self, id: LeafId) {
  @let_go()
  @leaf = id
}

pub fn Hand.apply(edit self, gesture: Gesture, edit garden: Garden) {
  claim garden.child.gives_way == (@held_leaf() is not none)

  match @follow(gesture, garden) {
    some(:turn(id, pose)) => garden.turn(id, pose.facing, pose.tilt)
    some(:trim(id, kept)) => garden.trim(id, kept)
    some(:rain) => garden.start_shower()
    some(:replant) => garden.replant()
    some(:toggle_help) => garden.toggle_help()
    some(:put_back(_) | :undo | :hint | :try_again) | none => {}
  }

  @lead_child(edit garden)
}

pub fn Hand.lead_child(self, edit garden: Garden) {
  if @held_leaf() is some(id) { garden.hold(id) } else { garden.let_go() }
}

// Moves the hand, and returns what the gesture asks for.
pub fn Hand.follow(edit self, gesture: Gesture, garden: Garden) -> Request? {
  @keep_up_with(garden)
  match gesture {
    :choose(tool) => @tool = tool
    :press(at) => return @press(at, garden)
    :move(at) if @grip is not none => return @drag(at, garden)
    :move(at) => @point(at, garden)
    :release => @release()
    :move_away | :withdraw => @let_go()
    :select(by) => @select(by)
    :tilt(by) => return @adjust(garden, pose => Pose { ..pose, tilt: pose.tilt + by })
    :flip => return @adjust(garden, pose => Pose { ..pose, facing: -pose.facing })
    :snip => return @leaf.map(id => :trim(id, garden.leaves[id].blade.pose.kept - key_snip))
    :call_rain => return :rain
    :replant => return :replant
    :toggle_help => return :toggle_help
    :put_back => return @leaf.map(id => :put_back(id))
    :undo => return :undo
    :hint => return :hint
    :try_again => return :try_again
  }

  none
}

fn Hand.point(edit self, at: Vec2, garden: Garden) {
  in_reach = garden.leaves.filter_map(leaf => (leaf.id, try leaf.midrib.nearest(at, reach)))
  nearest = in_reach.min_by(((_, place)) => place.distance)
  @leaf = nearest.map(((id, _)) => id)
  @pointing_along = nearest.map(((_, place)) => place.along)
}

fn Hand.press(edit self, at: Vec2, garden: Garden) -> Request? {
  @point(at, garden)
  (some(id), some(along)) = (@leaf, @pointing_along) else {
    from_cloud = at - garden.weather.cloud_center()
    return if abs(from_cloud.x) < cloud_radius + 4 and abs(from_cloud.y) < 10 {
      :rain
    } else {
      none
    }
  }

  blade = garden.leaves[id].blade
  match @tool {
    :turn => @grip = Grip(at - blade.base, blade.pose)
    :trim => return :trim(id, along / blade.full_length)
    :put_back => return :put_back(id)
  }

  none
}

// The angle below level, whichever side it's on.
fn bearing(offset: Vec2) -> F32 { offset.y.atan2(max(abs(offset.x), 4)) }

fn Grip.new(from_base: Vec2, pose: Pose) -> Grip {
  pivot = vec2(if from_base.x * pose.facing < 0 { from_base.x } else { 0 }, 0)
  Grip { pivot, slack: pose.tilt - bearing(from_base - pivot), pointer: from_base }
}

fn Hand.drag(edit self, at: Vec2, garden: Garden) -> Request? {
  (from_base, grip) = (at - garden.leaves[try @leaf].blade.base, try @grip)

  // A browser may report a move when only the pressure has changed, and that turns nothing.
  if from_base == grip.pointer { return none }
  @grip = Grip { ..grip, pointer: from_base }
  offset = from_base - grip.pivot
  @adjust(garden, pose => {
    facing = if abs(offset.x) > 3 { offset.x.sign() } else { pose.facing }
    Pose { ..pose, facing, tilt: bearing(offset) + grip.slack }
  })
}

fn Hand.select(edit self, by: Int) {
  @pick(if @leaf is some(id) { (id + by).floor_mod(leaf_count) } else { 0 })
}

fn Hand.adjust(self, garden: Garden, change: fn(Pose) -> Pose) -> Request? {
  id = try @leaf
  :turn(id, change(garden.leaves[id].aim))
}
