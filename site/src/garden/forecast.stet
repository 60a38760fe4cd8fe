// Works out where a leaf would send its water, by raining on a copy of it. The copy has a ledger of
// its own, so none of this is the garden's water.
import random
import shading { Vec2 }
import ../rules/ledger { Ledger }
import ./blade { Pose }
import ./drop { Drop }
import ./landing { Landing }
import ./leaf { Leaf }
import ./roof

// A rehearsal goes on past its usual length if the leaf is slow to spill.
const usual_steps = 450
const most_steps = 900

const sample_size = 16

// An even sample of the drops that a leaf would spill in this pose.
pub fn spills(leaf: Leaf, pose: Pose) -> List<Drop> {
  var model = leaf.model(pose), ledger = Ledger(), rng = random.new(1), spilled = List<Drop>()

  // The water arrives where the leaf lies when it's dry, so if that part bows through the roof, the
  // water stays behind.
  dry_landing = model.midrib.point_at(min(leaf.usual_landing, model.midrib.length))
  for step in 0..most_steps {
    invariant model.agrees_with(ledger)
    invariant every speck in step..most_steps { ledger.specks[speck].place == :air }

    if step >= usual_steps and spilled.size >= sample_size { break }

    // The water comes in bursts, as it would from the leaf above.
    if step % 90 < 30 {
      raindrop = Drop { speck: step, at: dry_landing, velocity: Vec2.zero() }
      place = model.landing_place(leaf.usual_landing)
      reached = if roof.bars_catch(dry_landing, place) { dry_landing } else { place }
      model.receive(raindrop, leaf.usual_landing, reached, edit ledger, edit rng)
    }

    spilled.append(model.step(edit ledger, edit rng))
  }

  count = min(spilled.size, sample_size)
  List.filled_by(count, k => spilled[k * spilled.size / count])
}

pub data Flight { path: List<Vec2>, ends: Landing }

// Follows a drop to wherever it lands, apart from on the leaf that it came from.
pub fn flight(start: Drop, leaves: [Leaf]) -> Flight {
  var drop = start, path = List<Vec2>()
  loop {
    path.push(drop.at)
    drop.fly()
    ends = landing.find(drop, leaves) else continue
    if ends is :leaf(id, _) and drop.source == id { continue }
    return Flight { path, ends }
  }
}
