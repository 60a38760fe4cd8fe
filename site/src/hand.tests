import shading { vec2 }
import ./garden/blade { Blade, Midrib, most_tilt, shortest_trim }
import ./garden/shelter { crosses_a_solid, pot_mouth, pot_radius, roof_height }
import ./garden/space { ground }
import ./play { opening_garden }

fn played(gestures: [Gesture]) -> Garden {
  var garden = Garden(1), hand = Hand()
  for gesture in gestures { hand.apply(gesture, edit garden) }
  garden.run_for(2)
  garden
}

test "dragging a leaf across its stalk turns it to face the pointer" {
  leaf = Garden(1).leaves[0]
  goal = leaf.blade.base + vec2(-leaf.blade.pose.facing * 16, 9)
  turned = played([:press(leaf.midrib.middle()), :move(goal), :release, :move(vec2(0, 0))])
  expect turned.leaves[0].blade.midrib().nearest(goal, 2.5) is not none
}

test "pointing at a leaf, or holding it still, changes nothing" {
  leaf = Garden(1).leaves[0]
  at = leaf.midrib.middle()
  for gestures in [[Gesture.move(at), :move(at + 3)], [:press(at), :move(at)]] {
    expect played(gestures).leaves[0].blade.pose.tilt.is_near(leaf.blade.pose.tilt, 0.001)
  }
}

test "a move that goes nowhere asks for nothing, even of a leaf that's swinging round" {
  var garden = Garden(1), hand = Hand()
  garden.turn(0, -1, 0.5)
  for _ in 0..4 { garden.step() }
  at = garden.leaves[0].midrib.middle()
  expect hand.follow(:press(at), garden) is none and hand.follow(:move(at), garden) is none
  expect hand.follow(:move(at + 1), garden) is some(:turn(0, _))
  expect hand.follow(:move(at), garden) is some(:turn(0, _))
}

test "a leaf that's held by its stalk doesn't turn round till it's dragged" {
  leaf = Garden(1).leaves[0]
  at = leaf.blade.base - vec2(4, 0)
  expect played([:press(at), :move(at)]).leaves[0].aim.facing == 1
  expect played([:press(at), :move(at - vec2(5, 0))]).leaves[0].aim.facing == -1
}

test "wherever a leaf is grasped, a tremble hardly moves it" {
  set_time_limit(2m)
  var garden = Garden(1), grasped = 0
  (facing, tilt) = (each(F32(-1), 1), each(-most_tilt, 0, most_tilt))
  for id in 0..leaf_count { garden.turn(id, facing, tilt) }
  garden.run_for(2)
  tilts = garden.leaves.map(leaf => leaf.blade.pose.tilt)
  for x in 0..176 {
    for y in 0..110 by 3 {
      var hand = Hand()
      at = vec2(F32(x), F32(y))
      hand.apply(:press(at), edit garden)
      id = hand.leaf else continue
      for tremble in [Vec2.zero(), vec2(0.4, 0.4), vec2(-0.4, -0.4)] {
        hand.apply(:move(at + tremble), edit garden)
        aim = garden.leaves[id].aim
        expect aim.facing == facing and aim.tilt.is_near(tilts[id], 0.2)
      }

      grasped += 1
    }
  }

  expect grasped > 1000
}

test "the shears cut where they're pressed, and the leaf later grows back" {
  var garden = played([:choose(:trim), :press(Garden(1).leaves[0].midrib.point_at(14))])
  expect garden.leaves[0].midrib.length.is_near(14, 0.01)
  garden.run_for(80)
  expect garden.leaves[0].blade.pose.kept == 1
}

test "the keys can't tilt a leaf upside down, or snip it away" {
  repeated = List.filled(20, Gesture.snip) + List.filled(20, Gesture.tilt(0.1))
  leaves = played([Gesture.select(1)] + repeated + [Gesture.select(-1)] + repeated).leaves
  (top, bottom) = (leaves[0].blade, leaves[leaf_count - 1].blade)
  expect top.pose.kept == shortest_trim and top.pose.tilt == most_tilt

  // The bottom leaf is stopped sooner, where its whole length would meet the ground.
  whole = Blade { ..bottom, pose: Pose { ..bottom.pose, kept: 1 } }
  expect bottom.pose.kept == shortest_trim and 0 <= ground - whole.midrib().tip().y < 0.3
}

test "a touch on the cloud brings the next shower" {
  var garden = Garden(1), hand = Hand()
  garden.run_for(21)
  hand.apply(:press(vec2(170, 14)), edit garden)
  expect not garden.weather.is_raining
  hand.apply(:press(garden.weather.cloud_center()), edit garden)
  expect garden.weather.is_raining
}

test "a drag that outlasts its plant doesn't turn a leaf of the next one" {
  var garden = Garden(1), hand = Hand()
  at = garden.leaves[3].midrib.middle()
  garden.replant()
  hand.apply(:press(at), edit garden)
  garden.run_for(6)
  aim = garden.leaves[3].aim
  hand.apply(:move(at), edit garden)
  expect garden.leaves[3].aim == aim
}

type Picking = hover(LeafId) | grab(LeafId) | next_leaf | let_go | pause(u8)
type Pickings = List<Picking> where it.size <= 6

test "however a leaf was picked, the next plant is left alone till one of its own is" (
  script: Pickings,
) {
  var garden = Garden(1), hand = Hand()
  garden.toggle_help()
  garden.replant()
  for picking in script {
    match picking {
      :hover(id) => hand.apply(:move(garden.leaves[id].midrib.middle()), edit garden)
      :grab(id) => hand.apply(:press(garden.leaves[id].midrib.middle()), edit garden)
      :next_leaf => hand.apply(:select(1), edit garden)
      :let_go => hand.apply(:release, edit garden)
      :pause(steps) => for _ in 0..steps % 20 { garden.step() }
    }
  }

  garden.run_for(5)
  aims = garden.leaves.map(leaf => leaf.aim)
  hand.apply(each(Gesture.move(vec2(0, 0)), :tilt(0.1), :flip, :snip), edit garden)
  expect garden.leaves.map(leaf => leaf.aim) == aims
}

// ## Holding a leaf

// In the opening garden, this is the one above the pot.
const long_leaf = 10

fn aims(garden: Garden) -> List<Pose> { garden.leaves.map(leaf => leaf.aim) }

fn grasp(id: LeafId, garden: Garden) -> Gesture { :press(garden.leaves[id].midrib.middle()) }

test "the child changes nothing while a leaf is held still, nor for 19 seconds afterward" {
  var garden = opening_garden(), hand = Hand()
  arranged = aims(garden)
  hand.apply(grasp(long_leaf, garden), edit garden)
  for second in 0..60 + 19 {
    if second == 60 { hand.apply(:release, edit garden) }
    garden.run_for(1)
    expect aims(garden) == arranged
  }

  garden.run_for(35 - 19)
  expect aims(garden) != arranged
}

test "a plant in bloom stays while it's held, and the child tends the next without a release" {
  var garden = opening_garden(), hand = Hand()
  while not garden.pot.is_in_bloom() { garden.step() }
  hand.apply(grasp(long_leaf, garden), edit garden)
  garden.run_for(30)
  expect garden.plant_number == 1 and garden.stature == 1

  hand.apply(:replant, edit garden)
  garden.run_for(5)
  expect garden.plant_number == 2 and garden.pot.planted_out == 1
  sprouted = aims(garden)
  garden.run_for(35)
  expect aims(garden) != sprouted
}

test "pointing at a leaf, picking it with the keys or pressing the sky doesn't stop the child" {
  var garden = opening_garden(), hand = Hand(), left_alone = opening_garden()
  on_leaf = garden.leaves[long_leaf].midrib.middle()
  gestures = each<List<Gesture>>([:move(on_leaf)], [:select(1)], [:press(vec2(5, 5)), :release])
  for gesture in gestures { hand.apply(gesture, edit garden) }
  garden.run_for(10)
  left_alone.run_for(10)
  expect aims(garden) == aims(left_alone) and aims(garden) != aims(opening_garden())
}

// Whatever the player can do without letting go, apart from pulling up the plant.
type Aside = drag(i8, i8) | tilt | flip | snip | shears | rain | toggle_help
type Asides = List<(Aside, u8)> where it.size <= 5

fn expect_left_alone(edit garden: Garden, steps: Int) {
  for _ in 0..steps {
    (before, stature) = (aims(garden), garden.stature)
    garden.step()
    expect garden.stature >= stature
    for id, aim in aims(garden) {
      expect aim.facing == before[id].facing and aim.tilt == before[id].tilt
      expect aim.kept >= before[id].kept
    }
  }
}

test "whenever a leaf is grasped, the child waits till 20 seconds after it's let go" (
  id: LeafId,
  moment: u8,
  asides: Asides,
  ending: u8,
) {
  set_time_limit(3m)
  var garden = opening_garden(), hand = Hand()
  for _ in 0..Int(moment) * 12 { garden.step() }
  hand.apply(grasp(id, garden), edit garden)
  for (aside, steps) in asides {
    gesture: Gesture = match aside {
      :drag(x, y) => :move(garden.leaves[id].blade.base + vec2(F32(x), F32(y)))
      :tilt => :tilt(0.08)
      :flip => :flip
      :snip => :snip
      :shears => :choose(:trim)
      :rain => :call_rain
      :toggle_help => :toggle_help
    }

    hand.apply(gesture, edit garden)
    expect_left_alone(edit garden, steps)
  }

  if not garden.child.helps { hand.apply(:toggle_help, edit garden) }
  expect_left_alone(edit garden, 25 * 60)
  hand.apply([Gesture.release, :withdraw, :select(1)][ending % 3], edit garden)
  expect_left_alone(edit garden, 20 * 60 - 1)
  for _ in 0..3 { garden.step() }
  expect garden.child.is_in_charge()
}

// ## Solid things

const up = Gesture.tilt(-0.08)
const down = Gesture.tilt(0.08)

// The opening garden without the child's help, and a leaf that's been picked with the keys.
type Keyboard { garden: Garden, hand: Hand = Hand(), id: LeafId }

fn Keyboard.new(id: LeafId) -> Keyboard {
  var keys = Keyboard { garden: opening_garden(), id }
  keys.press(:toggle_help)
  keys.press(:select(1), times: id + 1)
  keys
}

// The leaf is given time to come to rest.
fn Keyboard.press(edit self, gesture: Gesture, times: Int = 1) {
  for _ in 0..times { @hand.apply(gesture, edit @garden) }
  @garden.run_for(2)
}

fn Keyboard.tilt(self) -> F32 { @garden.leaves[@id].blade.pose.tilt }
fn Keyboard.dry_midrib(self) -> Midrib { @garden.leaves[@id].blade.midrib() }

fn rests_at_rim(midrib: Midrib) -> Bool {
  not crosses_a_solid(midrib.points)
    and midrib.nearest(pot_mouth - vec2(pot_radius, 0), 0.3) is not none
}

test "the long leaf stops beneath the roof and at the pot's rim, even when it's been snipped" {
  var keys = Keyboard(long_leaf)
  keys.press(up, times: 12)
  (tip, highest) = (keys.dry_midrib().tip(), keys.tilt())
  expect 0 < tip.y - roof_height(tip.x) < 0.3 and not crosses_a_solid(keys.dry_midrib().points)
  keys.press(down)
  expect keys.tilt().is_near(highest + 0.08, 0.0001)

  keys.press(down, times: 26)
  expect rests_at_rim(keys.dry_midrib())
  lowest = keys.tilt()
  keys.press(:snip, times: 3)
  keys.press(down)
  expect keys.tilt() == lowest and keys.dry_midrib().length < 20
}

test "the long leaf stops at the ground when it's turned round, and at the rim when it's back" {
  var keys = Keyboard(long_leaf)
  keys.press(:flip)
  keys.press(down, times: 26)
  expect 0 <= ground - keys.dry_midrib().tip().y < 0.3
  keys.press(:flip)
  expect rests_at_rim(keys.dry_midrib())
}

test "one quick drag doesn't take a leaf past the pot" {
  var keys = Keyboard(long_leaf)
  keys.press(grasp(long_leaf, keys.garden))
  keys.press(:move(vec2(130, 109)))
  expect rests_at_rim(keys.dry_midrib())
}

test "the top leaf reaches nothing, so it tilts all the way on both sides" {
  var keys = Keyboard(0)
  for _ in 0..2 {
    keys.press(up, times: 28)
    expect keys.tilt() == -1.1
    keys.press(down, times: 28)
    expect keys.tilt() == 1.1
    keys.press(:flip)
  }
}
