type ChainId = Int where 0 <= it < 9

test "the busiest chains have trails, each in its own color" (deliveries: List<ChainId>) {
  var trails = Trails(), chains = List.filled(9, Chain { route: [], deliveries: 0 })
  for chain in List.filled_by(7, id => ChainId(id)) + deliveries {
    chains[chain].deliveries += 1
    trails.note_delivery(chain, chains)
  }

  busiest = chains.map(chain => chain.deliveries).sorted()
  expect trails.shown.map(trail => chains[trail.chain].deliveries).sorted() == busiest[3..]
  expect trails.shown.map(trail => trail.dye) == Dye.all
  expect Set.of(trails.shown.map(trail => trail.chain)).size == 6
}
