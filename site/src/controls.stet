// The toolbar, the keys and the help.
import icons { Icon }
import widgets/dialog { Dialog }
import widgets/shortcuts { Command, Listener }
import ./chooser { Chooser }
import ./hand { Gesture, Tool, key_tilt }
import ./keeping
import ./play
import ./report { Progress }

type Action = gesture(Gesture) | slow_motion | show_best | puzzles | help

const usual_commands: List<Command<Action>> = [
  Command { id: :gesture(:select(1)), label: "Pick the next leaf", keys: "right" },
  Command { id: :gesture(:select(-1)), label: "Pick the previous leaf", keys: "left" },
  Command { id: :gesture(:tilt(-key_tilt)), label: "Tilt it up", keys: "up" },
  Command { id: :gesture(:tilt(key_tilt)), label: "Tilt it down", keys: "down" },
  Command { id: :gesture(:flip), label: "Turn it round", keys: "f" },
  Command { id: :gesture(:snip), label: "Snip its tip", keys: "x" },
  Command { id: :gesture(:withdraw), label: "Let go of it", keys: "escape" },
  Command { id: :gesture(:call_rain), label: "Start a shower", keys: "r" },
  Command { id: :gesture(:replant), label: "Grow a new plant", keys: "n" },
  Command { id: :puzzles, label: "Puzzles", keys: "p" },
  Command { id: :slow_motion, label: "Slow motion", keys: "s" },
  Command { id: :help, label: "Help", keys: "?" },
]

const puzzle_commands: List<Command<Action>> = [
  Command { id: :gesture(:put_back), label: "Put the picked leaf back", keys: "b" },
  Command { id: :gesture(:undo), label: "Undo", keys: "z" },
  Command { id: :gesture(:hint), label: "Hint", keys: "h" },
  Command { id: :show_best, label: "Show my best", keys: "m" },
  Command { id: :gesture(:call_rain), label: "Let it rain", keys: "r" },
  Command { id: :gesture(:try_again), label: "Try again", keys: "t" },
]

// The garden and a puzzle each ignore the other's gestures.
const commands = usual_commands + puzzle_commands

const child_tip = "She tends the plant when you leave it alone"

var listener = Listener()

pub fn press_key(event: KeyEvent) {
  match @listener.press(event, commands) else return {
    :gesture(gesture) => play.send(gesture)
    :slow_motion => play.toggle_slow_motion()
    :show_best => show_best()
    :puzzles => play.show_puzzles(true)
    :help => play.show_help(true)
  }
}

fn show_best() {
  progress = play.figures.progress else return
  if keeping.bests.of(progress.puzzle) is some(best) { play.ask(:restore(best.arrangement)) }
}

pub view Toolbar() {
  live in_puzzle = play.figures.progress is not none

  <div class="toolbar glass" class.in-puzzle={@in_puzzle} role="group" aria-label="Tools">
    <div class="segmented">
      <ToolButton tool={:turn} tip="Drag a leaf to turn it">
        <Icon name={icons.hand}/>"Turn"
      </ToolButton>
      <ToolButton tool={:trim} tip="Press a leaf where you want it cut">
        <Icon name={icons.scissors}/>"Trim"
      </ToolButton>
      if @in_puzzle {
        <ToolButton tool={:put_back} tip="Press a marked leaf to make it as it began">
          <Icon name={icons.eraser}/>"Put back"
        </ToolButton>
      }
    </div>
    if play.figures.progress is some(progress) {
      <PuzzleControls progress={progress}/>
    } else {
      <GardenControls/>
    }
    <IconButton
      label="Slow motion"
      aria-pressed={play.is_slow}
      on.click={play.toggle_slow_motion()}
    >
      <Icon name={icons.snail}/>
    </IconButton>
    if not @in_puzzle {
      <IconButton label="Grow a new plant" on.click={play.send(:replant)}>
        <Icon name={icons.sprout}/>
      </IconButton>
    }
    <button class="ghost" data-tip="Choose one of eight puzzles" on.click={play.show_puzzles(true)}>
      <Icon name={icons.puzzle}/>"Puzzles"
    </button>
    <IconButton label="Help" on.click={play.show_help(true)}><Icon name={icons.info}/></IconButton>
  </div>
  if play.shows_help { <Help/> }
  if play.shows_puzzles { <Chooser/> }
}

view GardenControls() {
  // The pointer rests on the label, but the focus goes to the switch.
  <label data-tip={child_tip}>
    <input
      type="checkbox"
      role="switch"
      data-tip={child_tip}
      checked={play.figures.child_helps}
      on.change={play.send(:toggle_help)}
    />
    "Child helps"
  </label>
  <IconButton label="Start a shower" on.click={play.send(:call_rain)}>
    <Icon name={icons.cloud_rain}/>
  </IconButton>
}

view PuzzleControls(progress: Progress) {
  live is_arranging = progress.stage == :arranging

  <IconButton label="Undo" disabled={not progress.can_undo} on.click={play.send(:undo)}>
    <Icon name={icons.undo_2}/>
  </IconButton>

  <IconButton
    label="Show my best"
    disabled={not @is_arranging or keeping.bests.of(progress.puzzle) is none}
    on.click={show_best()}
  >
    <Icon name={icons.trophy}/>
  </IconButton>

  <button
    class="ghost"
    data-tip="Have the child set one leaf"
    disabled={not @is_arranging}
    on.click={play.send(:hint)}
  >
    <Icon name={icons.lightbulb}/>"Hint"
  </button>

  // It's one button, so that it keeps the focus.
  <button
    class="primary"
    data-tip={
      if @is_arranging { "Score this arrangement" } else { "Dry the plant, and keep your changes" }
    }
    on.click={play.send(if @is_arranging { :call_rain } else { :try_again })}
  >
    if @is_arranging { "Let it rain" } else { "Try again" }
  </button>
}

view ToolButton(tool: Tool, tip: Str, children: view()) {
  <button
    aria-pressed={play.player.tool == tool}
    data-tip={tip}
    on.click={play.send(:choose(tool))}
  >
    children()
  </button>
}

view IconButton(label: Str, children: view(), ...button) {
  <button class="ghost icon" aria-label={label} data-tip={label} ...>children()</button>
}

view Help() {
  <Dialog aria-label="How to play" on.close={play.show_help(false)}>
    <div class="stack">
      // The focus would otherwise go to the button, and scroll a short window to the end.
      <h2 tabindex="-1" autofocus>"How to play"</h2>
      <p>"The roof keeps the pot dry, so the rain has to be passed to it from leaf to leaf."</p>
      <p>
        "Drag a leaf to tilt it, or across its stalk to turn it round. A level leaf fills until it "
        "bows. Trim off its lip, and it's a chute until it grows back."
      </p>
      <p>
        "Water races off the glossy, waxy leaves. It clings to the scalloped, wettable ones, and "
        "drips from underneath."
      </p>
      <p>"Each colored trail is a chain of leaves that has brought water to the pot."</p>
      <shortcuts.Sheet commands={usual_commands}/>
      <PuzzleHelp/>
      <button class="primary" on.click={play.show_help(false)}>
        if play.figures.progress is none { "Back to the garden" } else { "Back to the puzzle" }
      </button>
    </div>
  </Dialog>
}

view PuzzleHelp() {
  <h3>"In a puzzle"</h3>
  <p>
    "Puzzles lists eight, and the garden waits while you play one. You may only turn or cut a few "
    "leaves, and each of those wears a gold bow. Cuts don't grow back, and the child only helps "
    "if you ask."
  </p>
  <p>
    "Press a leaf with Put back to make it as it began, so that you can change another. Undo "
    <Icon name={icons.undo_2}/>
    " takes back one drag, key press, cut, hint or putting back."
  </p>
  <p>
    "If you're stuck, Hint has the child set one leaf as it is in a three-star arrangement, working "
    "down from the top. She puts back any of yours that isn't part of it. Hints cost nothing, and "
    "you can keep asking until it's solved."
  </p>
  <p>
    "Let it rain, or touch the cloud, for one shower of 1,200 specks. The leaves are locked, and "
    "after 30 seconds the pot's count is your score: one star from 400, two from 600 and three "
    "from 800. Try again dries the plant and keeps your changes, but an unfinished shower scores "
    "nothing."
  </p>
  <p>
    "This browser keeps each puzzle's best score. Show my best "
    <Icon name={icons.trophy}/>
    " brings back the arrangement that earned it."
  </p>
  <shortcuts.Sheet commands={puzzle_commands}/>
}
