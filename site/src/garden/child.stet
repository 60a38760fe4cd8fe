// The child, who reaches the leaves with a long pole. She follows the player's lead, and when she's
// left alone she works on the plant by herself.
import shading { Vec2, abs, vec2 }
import ../rules/ledger { LeafId }
import ./leaf { Leaf }
import ./planner { Chore, Planner, needs_trim }
import ./space { approach, ground, step_seconds }

const running_speed: F32 = 30

// She waits this many seconds after the player has moved or let go, before a move of her own.
const courtesy: F32 = 20

// Each number is how many seconds are left.
type Activity = watching(F32) | thinking | reaching(Chore) | holding(LeafId, F32)

// `pace` is her speed to the right, and `patience` is what's left of her courtesy. She `gives_way`
// for as long as the player is holding a leaf.
pub type Child {
  pub readonly x: F32 = 108,
  pub readonly pace: F32 = 0,
  pub readonly pole_tip: Vec2 = vec2(115, ground - 22),
  pub readonly helps: Bool = true,
  pub readonly gives_way: Bool = false,
  activity: Activity = :watching(8),
  planner: Planner = Planner(),
  patience: F32 = 0,
}
  claim if @gives_way { @activity is :watching(_) | :holding(_, _) }

pub fn Child.new(helps: Bool = true) -> Child { Child { helps } }

pub fn Child.is_in_charge(self) -> Bool { @helps and not @gives_way and @patience == 0 }

pub spec fn Child.has_no_plans(self) -> Bool { @activity is :watching(_) and @planner.is_blank() }

pub fn Child.toggle_help(edit self) {
  (@helps, @patience) = (not @helps, 0)
  @start_over(0)
}

// She drops her plans, and watches for some seconds.
pub fn Child.start_over(edit self, seconds: F32) {
  (@activity, @planner) = (:watching(seconds), Planner())
}

// She lets the next plant grow before she makes plans for it.
pub fn Child.forget_plant(edit self) {
  claim @has_no_plans()

  @stop_giving_way()
  @start_over(if @activity is :watching(left) { max(left, 3) } else { 3 })
}

// The player is working on this leaf.
pub fn Child.follow_player(edit self, leaf: LeafId) {
  (@activity, @planner, @patience) = (:holding(leaf, 2), Planner(), courtesy)
}

// The player has hold of this leaf.
pub fn Child.give_way(edit self, leaf: LeafId) {
  @follow_player(leaf)
  @gives_way = true
}

pub fn Child.stop_giving_way(edit self) {
  if @gives_way { (@gives_way, @patience) = (false, courtesy) }
}

// Returns a chore at the moment that her pole reaches its leaf.
pub fn Child.step(edit self, leaves: [Leaf]) -> Chore? {
  claim @gives_way == old @gives_way and if @gives_way { result is none }

  @patience = approach(@patience, 0, 1)
  goal = @goal(leaves)
  @move_toward(goal)
  match @activity {
    :watching(left) if left > 0 => @activity = :watching(left - step_seconds)
    :holding(leaf, left) if left > 0 => @activity = :holding(leaf, left - step_seconds)
    :holding(_, _) => @activity = :watching(0.2)
    :watching(_) => if @is_in_charge() { @activity = :thinking }
    :thinking => @think(leaves)
    :reaching(chore) => if goal is some(place) and (place - @pole_tip).length() < 2.5 {
      @activity = :holding(chore.leaf, 0.9)
      return chore
    }
  }

  none
}

fn Child.think(edit self, leaves: [Leaf]) {
  proved require not @gives_way

  @activity = match @planner.think(leaves) {
    :undecided => :thinking
    :found(chore) => :reaching(chore)
    :satisfied => :watching(8)
  }
}

// Where she wants the tip of her pole, if she's using it.
fn Child.goal(self, leaves: [Leaf]) -> Vec2? {
  match @activity {
    :reaching(chore) => {
      leaf = leaves[chore.leaf]
      share = if needs_trim(leaf, chore.pose) { chore.pose.kept } else { 0.35 }
      leaf.midrib.point_at(leaf.blade.full_length * share)
    }
    :holding(id, _) => leaves[id].midrib.point_at(leaves[id].blade.full_length * 0.35)
    :watching(_) | :thinking => none
  }
}

fn Child.move_toward(edit self, goal: Vec2?) {
  // She stands a little to the left of her work, and doesn't shuffle about for small distances.
  distance = if goal is some(place) { place.x - 13 - @x } else { 0 }
  @pace = approach(@pace, if abs(distance) > 7 { distance.sign() * running_speed } else { 0 }, 110)
  @x += @pace * step_seconds

  at_rest = vec2(@x + (if @pace < -1 { -7 } else { 7 }), ground - 22)
  wanted = if goal is some(place) and abs(distance) < 16 { place } else { at_rest }
  @pole_tip = (@pole_tip + vec2(@pace * step_seconds, 0)).mix(wanted, 0.09)
}
