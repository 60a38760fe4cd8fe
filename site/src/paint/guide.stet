// Dotted lines that show the player where a leaf's water will go.
import shading { white }
import ../garden/forecast
import ../garden/garden { Garden }
import ../hand { Hand }
import ./shapes { Shape, disc }

const steps_between_dots = 5

pub fn shapes_of(garden: Garden, hand: Hand) -> List<Shape> {
  leaf = garden.leaves[hand.leaf else return []]
  march = (garden.seconds * 20).to_int_clamped(low: 0) % steps_between_dots

  // Flicked drops go all over the place, and would hide the main stream.
  poured = forecast.spills(leaf, leaf.aim).filter(drop => drop.velocity.y > -12)
  var dots = List<Shape>()
  for k in 0..poured.size by 3 {
    path = forecast.flight(poured[k], garden.leaves).path
    for step in march..path.size by steps_between_dots {
      dots.push(disc(path[step], 0.22, white).luminous().faded(0.75))
    }
  }

  dots
}
