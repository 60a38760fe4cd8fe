// The toolbar, the keys and the help.
import icons { Icon }
import widgets/dialog { Dialog }
import widgets/shortcuts { Command, Listener }
import ./hand { Gesture }
import ./play

type Action = gesture(Gesture) | slow_motion | help

const commands: List<Command<Action>> = [
  Command { id: :gesture(:select(1)), label: "Pick the next leaf", keys: "right" },
  Command { id: :gesture(:select(-1)), label: "Pick the previous leaf", keys: "left" },
  Command { id: :gesture(:tilt(-0.08)), label: "Tilt it up", keys: "up" },
  Command { id: :gesture(:tilt(0.08)), label: "Tilt it down", keys: "down" },
  Command { id: :gesture(:flip), label: "Turn it round", keys: "f" },
  Command { id: :gesture(:snip), label: "Snip its tip", keys: "x" },
  Command { id: :gesture(:withdraw), label: "Let go of it", keys: "escape" },
  Command { id: :gesture(:call_rain), label: "Start a shower", keys: "r" },
  Command { id: :gesture(:replant), label: "Grow a new plant", keys: "n" },
  Command { id: :slow_motion, label: "Slow motion", keys: "s" },
  Command { id: :help, label: "Help", keys: "?" },
]

const child_tip = "She tends the plant when you leave it alone"

var listener = Listener()
var shows_help = false

pub fn press_key(event: KeyEvent) {
  match @listener.press(event, commands) else return {
    :gesture(gesture) => play.send(gesture)
    :slow_motion => play.toggle_slow_motion()
    :help => @shows_help = true
  }
}

pub view Toolbar() {
  <div class="toolbar glass" role="group" aria-label="Tools">
    <div class="segmented">
      <button
        aria-pressed={play.player.tool == :turn}
        data-tip="Drag a leaf to turn it"
        on.click={play.send(:choose(:turn))}
      >
        <Icon name={icons.hand}/>"Turn"
      </button>
      <button
        aria-pressed={play.player.tool == :trim}
        data-tip="Press a leaf where you want it cut"
        on.click={play.send(:choose(:trim))}
      >
        <Icon name={icons.scissors}/>"Trim"
      </button>
    </div>
    // The pointer rests on the label, but the focus goes to the switch.
    <label data-tip={child_tip}>
      <input
        type="checkbox"
        role="switch"
        data-tip={child_tip}
        checked={play.figures.child_helps}
        on.change={play.send(:toggle_help)}
      />
      "Child helps"
    </label>
    <IconButton label="Start a shower" on.click={play.send(:call_rain)}>
      <Icon name={icons.cloud_rain}/>
    </IconButton>
    <IconButton
      label="Slow motion"
      aria-pressed={play.is_slow}
      on.click={play.toggle_slow_motion()}
    >
      <Icon name={icons.snail}/>
    </IconButton>
    <IconButton label="Grow a new plant" on.click={play.send(:replant)}>
      <Icon name={icons.sprout}/>
    </IconButton>
    <IconButton label="Help" on.click={@shows_help = true}><Icon name={icons.info}/></IconButton>
  </div>
  if @shows_help { <Help/> }
}

view IconButton(label: Str, children: view(), ...button) {
  <button class="ghost icon" aria-label={label} data-tip={label} ...>children()</button>
}

view Help() {
  <Dialog aria-label="How to play" on.close={@shows_help = false}>
    <div class="stack">
      // The focus would otherwise go to the button, and scroll a short window to the end.
      <h2 tabindex="-1" autofocus>"How to play"</h2>
      <p>"The roof keeps the pot dry, so the rain has to be passed to it from leaf to leaf."</p>
      <p>
        "Drag a leaf to tilt it, or across its stalk to turn it round. A level leaf fills until it "
        "bows. Trim off its lip, and it's a chute until it grows back."
      </p>
      <p>
        "Water races off the glossy, waxy leaves. It clings to the scalloped, wettable ones, and "
        "drips from underneath."
      </p>
      <p>"Each colored trail is a chain of leaves that has brought water to the pot."</p>
      <shortcuts.Sheet commands={commands}/>
      <button class="primary" on.click={@shows_help = false}>"Back to the garden"</button>
    </div>
  </Dialog>
}
