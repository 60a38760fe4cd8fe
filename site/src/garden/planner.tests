import shading { Vec2, vec2 }
import ./blade { Blade }
import ./shelter { crosses_a_solid, pot_mouth }

// Only the last leaf is anywhere near the pot.
fn first_chore(from_pot: Vec2, pose: Pose) -> Chore? {
  far = Blade { base: vec2(20, 30), full_length: 25, surface: :waxy }
  near = Blade { ..far, base: pot_mouth + from_pot, pose }
  leaves = List.filled_by(leaf_count, id => Leaf(id, if id == leaf_count - 1 { near } else { far }))
  var planner = Planner()
  loop {
    match planner.think(leaves) {
      :undecided => continue
      :found(chore) => return chore
      :satisfied => return none
    }
  }
}

test "a leaf that faces away from the pot is turned toward it" {
  chore = first_chore(vec2(-26, -10), Pose { facing: -1 }) else panic("there's a leaf to turn")
  expect chore.leaf == leaf_count - 1 and chore.pose.facing == 1 and chore.pose.kept == 1
}

test "a leaf that overshoots the pot, and is too low to tilt, is trimmed" {
  chore = first_chore(vec2(-15, -4), Pose {}) else panic("there's a leaf to trim")
  expect chore.pose.kept < 1
}

test "a leaf that already waters the pot is left alone, and so are those that never could" {
  expect first_chore(vec2(-26, -10), Pose {}) is none
}

test "she only imagines tilts that the whole leaf can take" {
  from_pot = vec2(each(F32(-26), -20, -14), each(F32(-11), -6))
  blade = Blade { base: pot_mouth + from_pot, full_length: 35, surface: :waxy }
  leaves = List.filled_by(leaf_count, id => Leaf(id, blade))
  var planner = Planner()
  for _ in 0..=poses.size { _ = planner.think(leaves) }
  expect planner.ideas.size == poses.size + 1
  for idea in planner.ideas {
    whole = Blade { ..blade, pose: Pose { ..idea.pose, kept: 1 } }
    expect not crosses_a_solid(whole.midrib().points)
  }
}
