import ./garden/garden { Garden }
import ./hand { Hand }
import ./rules/ledger { LeafId, leaf_count }

pub fn all_keys() -> List<Text> { commands.map(command => command.keys) }

// The pointer can be on any leaf, or on none.
test "from any leaf, the keys can get to any other, or to none" {
  var garden = Garden(1), start = Hand()
  for _ in 0..each(1..=leaf_count) { start.apply(:select(1), edit garden) }

  var reached = Set<LeafId?>(), to_try: List<Hand> = [start]
  while to_try.pop() is some(from) {
    for command in commands {
      :gesture(gesture) = command.id else continue
      var hand = copy from
      hand.apply(gesture, edit garden)
      if reached.add(hand.leaf) { to_try.push(hand) }
    }
  }

  expect reached.size == leaf_count + 1
}
