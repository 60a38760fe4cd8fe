// The eight puzzles, and the stars that a score earns.
import ../garden/blade { Blade }
import ../rules/ledger { leaf_count }
import ./plants

// `allowance` is how many leaves may be changed.
pub table Puzzle | title: Str       | allowance: Int | cloud_x: F32 | plant: [Blade; leaf_count] {
  wrong_way      | "Wrong way"      | 1              | 116          | plants.wrong_way
  two_stairs     | "Two stairs"     | 2              | 78           | plants.two_stairs
  off_the_roof   | "Off the roof"   | 2              | 142          | plants.off_the_roof
  overgrown      | "Overgrown"      | 3              | 98           | plants.overgrown
  the_long_way   | "The long way"   | 3              | 54           | plants.the_long_way
  drip_by_drip   | "Drip by drip"   | 4              | 104          | plants.drip_by_drip
  switchback     | "Switchback"     | 4              | 84           | plants.switchback
  bucket_brigade | "Bucket brigade" | 5              | 66           | plants.bucket_brigade
}

pub fn Puzzle.number(self) -> Int { Int(self) + 1 }

pub const star_scores: [Int; _] = [400, 600, 800]

pub fn stars_for(score: Int) -> Int { star_scores.count(needed => score >= needed) }

test stars_for {
  0    => 0
  399  => 0
  400  => 1
  599  => 1
  600  => 2
  799  => 2
  800  => 3
  1200 => 3
}
