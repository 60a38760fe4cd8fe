// The figures and the advice that the page shows beside the picture.
import ./garden/garden { Garden }
import ./garden/trails { Dye }
import ./hand { Tool }
import ./rules/ledger { LeafId, Tally }

pub data ChainRow { key dye: Dye, leaves: Int, deliveries: Int }

pub data Report {
  tally: Tally = Tally {},
  chains: List<ChainRow> = [],
  flowers: Int = 0,
  child_helps: Bool = true,
  advice: Text = "",
}

pub fn Report.of(garden: Garden, tool: Tool, chosen: LeafId?) -> Report {
  chains = garden.trails.shown.map(trail => {
    chain = garden.ledger.chains[trail.chain]
    ChainRow { dye: trail.dye, leaves: chain.route.size, deliveries: chain.deliveries }
  })

  Report {
    tally: garden.ledger.tally(),
    chains: chains.sorted_by(row => -row.deliveries),
    flowers: garden.pot.planted_out + (if garden.pot.is_in_bloom() { 1 } else { 0 }),
    child_helps: garden.child.helps,
    advice: if chosen is some(id) { describe_leaf(garden, id) } else { advice(garden, tool) },
  }
}

fn describe_leaf(garden: Garden, id: LeafId) -> Text {
  credit = garden.ledger.credit(id).with_noun("speck", "specks")
  "This {garden.leaves[id].blade.surface.name} leaf has helped {credit} to the pot."
}

fn advice(garden: Garden, tool: Tool) -> Text {
  if garden.pot.is_in_bloom() {
    return "It's in bloom! Grow a new plant for the next flower."
  }

  match tool {
    :turn => "Drag the leaves to pass the rain along to the pot."
    :trim => "Press a leaf to cut it short, and make it a chute."
    :put_back => "Press a marked leaf to put it back as it began."
  }
}
