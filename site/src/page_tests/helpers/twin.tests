// The garden is deterministic, so a twin of it says what the page should show.
import ../../garden/garden { Garden }
import ../../garden/leaf { Leaf }
import ../../play

// The garden of a page that has just been opened with a GPU.
pub fn first_frame() -> Garden {
  var twin = play.opening_garden()
  for _ in 0..3 { twin.step() }
  twin
}

// This leaf has only dark trees behind it, and has nothing on its other side.
pub fn lone_leaf() -> Leaf {
  first_frame().leaves.max_by(leaf => leaf.blade.base.x) else panic("a plant has leaves")
}
