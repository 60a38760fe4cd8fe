// Turns what the player does into changes to the garden.
import shading { Vec2, abs }
import ./garden/blade { Pose }
import ./garden/garden { Garden }
import ./garden/weather { cloud_radius }
import ./rules/ledger { LeafId, leaf_count }

// How far from its midrib a leaf can be grasped.
const reach: F32 = 6

pub type Tool = turn | trim

pub type Gesture =
  | choose(Tool)
  | press(Vec2)
  | move(Vec2)
  | release
  | withdraw
  | select(by: Int)
  | tilt(by: F32)
  | flip
  | snip
  | call_rain
  | replant
  | toggle_help

// `leaf` is the one that the player has hold of, is pointing at, or has picked with the keys.
// `slack` is there during a drag. It's the leaf's tilt less the pointer's bearing when the drag
// began, and keeps the leaf from jumping. `plant_number` says which plant the leaf is on.
pub type Hand {
  pub readonly tool: Tool = :turn,
  pub readonly leaf: LeafId? = none,
  pub readonly pointing_along: F32? = none,
  slack: F32? = none,
  plant_number: Int = 1,
}

pub fn Hand.new() -> Hand { Hand {} }

fn Hand.let_go(edit self) { (@leaf, @pointing_along, @slack) = (none, none, none) }

// It lets go of its leaf if the plant has been replaced.
pub fn Hand.keep_up_with(edit self, garden: Garden) {
  if @plant_number != garden.plant_number { @let_go() }
  @plant_number = garden.plant_number
}

pub fn Hand.apply(edit self, gesture: Gesture, edit garden: Garden) {
  @keep_up_with(garden)
  match gesture {
    :choose(tool) => @tool = tool
    :press(at) => @press(at, edit garden)
    :move(at) => if @slack is some(slack) {
      @drag(at, slack, edit garden)
    } else {
      @point(at, garden)
    }
    :release => @slack = none
    :withdraw => @let_go()
    :select(by) => @select(by)
    :tilt(by) => @adjust(edit garden, pose => Pose { ..pose, tilt: pose.tilt + by })
    :flip => @adjust(edit garden, pose => Pose { ..pose, facing: -pose.facing })
    :snip => if @leaf is some(id) { garden.trim(id, garden.leaves[id].blade.pose.kept - 0.15) }
    :call_rain => garden.start_shower()
    :replant => garden.replant()
    :toggle_help => garden.toggle_help()
  }
}

fn Hand.point(edit self, at: Vec2, garden: Garden) {
  in_reach = garden.leaves.filter_map(leaf => (leaf.id, try leaf.midrib.nearest(at, reach)))
  nearest = in_reach.min_by(((_, place)) => place.distance)
  @leaf = nearest.map(((id, _)) => id)
  @pointing_along = nearest.map(((_, place)) => place.along)
}

fn Hand.press(edit self, at: Vec2, edit garden: Garden) {
  @point(at, garden)
  (some(id), some(along)) = (@leaf, @pointing_along) else {
    from_cloud = at - garden.weather.cloud_center()
    if abs(from_cloud.x) < cloud_radius + 4 and abs(from_cloud.y) < 10 { garden.start_shower() }
    return
  }

  blade = garden.leaves[id].blade
  match @tool {
    :turn => @slack = blade.pose.tilt - bearing(at - blade.base)
    :trim => garden.trim(id, along / blade.full_length)
  }
}

// The angle below level, whichever side it's on.
fn bearing(offset: Vec2) -> F32 { offset.y.atan2(max(abs(offset.x), 4)) }

fn Hand.drag(self, at: Vec2, slack: F32, edit garden: Garden) {
  id = @leaf else return
  offset = at - garden.leaves[id].blade.base
  @adjust(edit garden, pose => {
    facing = if abs(offset.x) > 3 { offset.x.sign() } else { pose.facing }
    Pose { ..pose, facing, tilt: bearing(offset) + slack }
  })
}

fn Hand.select(edit self, by: Int) {
  next = if @leaf is some(id) { (id + by).floor_mod(leaf_count) } else { 0 }
  @let_go()
  @leaf = next
}

fn Hand.adjust(self, edit garden: Garden, change: fn(Pose) -> Pose) {
  id = @leaf else return
  pose = change(garden.leaves[id].aim)
  garden.turn(id, pose.facing, pose.tilt)
}
