// The figures and the advice that the page shows beside the picture.
import ./game { Game }
import ./garden/blade { Pose }
import ./garden/garden { Garden }
import ./garden/trails { Dye }
import ./hand { Tool }
import ./puzzle/attempt { Attempt }
import ./puzzle/hint { Hint }
import ./puzzle/puzzle { Puzzle }
import ./rules/ledger { LeafId, Tally }

pub data ChainRow { key dye: Dye, leaves: Int, deliveries: Int }

pub type Stage = arranging | raining | scored(Int)
pub data Progress { puzzle: Puzzle, changed: Int, can_undo: Bool, stage: Stage }

// `progress` is there while a puzzle is open.
pub data Report {
  tally: Tally = Tally {},
  chains: List<ChainRow> = [],
  flowers: Int = 0,
  child_helps: Bool = true,
  advice: Text = "",
  progress: Progress? = none,
}

pub fn Report.of(game: Game) -> Report {
  report = Report.of_garden(game.scene().garden, game.player().tool, game.player().leaf)
  attempt = game.attempt else return report
  Report { ..report, advice: puzzle_advice(attempt), progress: progress_in(attempt) }
}

pub fn Report.of_garden(garden: Garden, tool: Tool, chosen: LeafId?) -> Report {
  chains = garden.trails.shown.map(trail => {
    chain = garden.ledger.chains[trail.chain]
    ChainRow { dye: trail.dye, leaves: chain.route.size, deliveries: chain.deliveries }
  })

  Report {
    tally: garden.ledger.tally(),
    chains: chains.sorted_by(row => -row.deliveries),
    flowers: garden.pot.planted_out + (if garden.pot.is_in_bloom() { 1 } else { 0 }),
    child_helps: garden.child.helps,
    advice: if chosen is some(id) { describe_leaf(garden, id) } else { advice(garden, tool) },
  }
}

fn describe_leaf(garden: Garden, id: LeafId) -> Text {
  credit = garden.ledger.credit(id).with_noun("speck", "specks")
  "This {garden.leaves[id].blade.surface.name} leaf has helped {credit} to the pot."
}

fn advice(garden: Garden, tool: Tool) -> Text {
  if garden.pot.is_in_bloom() {
    return "It's in bloom! Grow a new plant for the next flower."
  }

  tool_advice(tool)
}

fn tool_advice(tool: Tool) -> Text {
  match tool {
    :turn => "Drag the leaves to pass the rain along to the pot."
    :trim => "Press a leaf to cut it short, and make it a chute."
    :put_back => "Press a marked leaf to put it back as it began."
  }
}

// ## Puzzles

fn progress_in(attempt: Attempt) -> Progress {
  stage: Stage = match attempt.shower {
    none => :arranging
    some(shower) if shower.is_over() => :scored(shower.score())
    some(_) => :raining
  }

  Progress {
    puzzle: attempt.arrangement.puzzle,
    changed: attempt.arrangement.changed_count(),
    can_undo: attempt.can_undo(),
    stage,
  }
}

fn puzzle_advice(attempt: Attempt) -> Text {
  if attempt.last_hint is some(hint) { return describe_hint(hint) }
  shower = attempt.shower else return arranging_advice(attempt)
  if not shower.is_over() {
    seconds = shower.seconds_left().with_noun("second", "seconds")
    return "The leaves are locked for the shower. {seconds} to go."
  }

  id = attempt.hand.leaf else return "Try again to change the leaves."
  describe_leaf(shower.garden, id)
}

fn describe_hint(hint: Hint) -> Text {
  match hint {
    :set(from, to) => "The child {describe_change(from, to)}."
    :put_back => "The child put this leaf back as it began."
    :nothing_left => "The child has nothing left to set, so let it rain."
  }
}

fn describe_change(from: Pose, to: Pose) -> Text {
  // Each is a verb, and whatever follows its object.
  var deeds = List<(Str, Str)>()
  if to.facing != from.facing { deeds.push(("turned", " round")) }
  if to.tilt != from.tilt {
    deeds.push(("tilted", if to.tilt < from.tilt { " up" } else { " down" }))
  }

  if to.kept != from.kept {
    deeds.push((if to.kept < from.kept { "trimmed" } else { "lengthened" }, ""))
  }

  var told = ""
  for k, (verb, ending) in deeds {
    if k > 0 {
      told.add(if k == deeds.size - 1 { " and " } else { ", " })
    }

    told.add("{verb} {if k == 0 { "this leaf" } else { "it" }}{ending}")
  }

  told
}

// A finger leaves no leaf chosen when it lifts, so the limit is explained without one too.
fn arranging_advice(attempt: Attempt) -> Text {
  (arrangement, tool) = (attempt.arrangement, attempt.hand.tool)
  allowed = arrangement.puzzle.allowance.with_noun("leaf", "leaves")
  if attempt.hand.leaf is some(id) {
    leaf = "This {attempt.dry.leaves[id].blade.surface.name} leaf"
    if arrangement.is_changed(id) { return "{leaf} is changed. You can still work on it." }
    if not arrangement.refuses(id) { return "{leaf} is as it began." }
    return "Only {allowed} may be changed. Put one back to change this one."
  }

  if arrangement.is_at_limit() and tool != :put_back {
    "Only {allowed} may be changed. Let it rain, or put one back."
  } else if tool == :turn {
    "Change {allowed} to pass the rain to the pot, then let it rain."
  } else {
    tool_advice(tool)
  }
}
