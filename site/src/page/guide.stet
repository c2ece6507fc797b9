// The keyboard's shortcuts, and a page of experiments for a class to try.
import icons { Icon }
import widgets/dialog { Dialog }
import widgets/shortcuts { Command }
import ../tools { Tool }
import ./controls
import ./orders { Planting }
import ./planting
import ./stage

type Action = choose(Tool) | pause | plant(Planting) | guide

pub var is_open = false
var listener = shortcuts.Listener()

live commands = Tool.all.map(tool => Command {
  id: Action.choose(tool),
  label: tool.label,
  keys: "{Int(tool) + 1}",
})
  + [
    Command { id: Action.pause, label: "Pause or play", keys: "p" },
    Command { id: Action.plant(:same), label: "Start over", keys: "r" },
    Command { id: Action.plant(:next), label: "Plant a new tree", keys: "n" },
    Command { id: Action.guide, label: "Things to try", keys: "?" },
  ]

pub fn open() { @is_open = true }

pub fn press(event: KeyEvent) {
  asked = @listener.press(event, @commands) else return
  if event.repeat { return }
  match asked {
    :choose(tool) => controls.choose(tool)
    :pause => controls.toggle_pause()
    :plant(which) => planting.ask(which)
    :guide => open()
  }
}

pub view Guide() {
  <Dialog class="guide" aria-label="Things to try" on.close={@is_open = false}>
    // With the focus on the button, a short window would open scrolled past the first experiments.
    <h2 tabindex="-1" autofocus>"Things to try"</h2>
    <ol>
      <li>
        <b>"Find the first to fail. "</b>
        "Raise the drought a little at a time. Are the vessels that turn red wide or narrow?"
      </li>
      <li>
        <b>"Shift the load. "</b>
        "Nick half of the trunk at noon. Which beads speed up, and which cross-links light?"
      </li>
      <li>
        <b>"Move the sun. "</b>
        "Put it low on one side. Which limbs carry the most? What happens to the strain at night?"
      </li>
      <li>
        <b>"Weigh the cross-links. "</b>
        "Start over, cut them all, set the drought to 65%, and press Play. Then start over, add them all, and do the same. Which has more air? Which keeps more leaves?"
      </li>
      <li>
        <b>"Nurse it back. "</b>
        "After a short drought, soak the soil and let night fall. Be quick: a vessel that holds air for 60 seconds is plugged for good, and a leaf that lies fallen for 60 is dead."
      </li>
      <li>
        <b>"Find the point of no return. "</b>
        "Start over, set noon and 100%, play for 20 seconds, and nurse it back. Then start over, and try 10 seconds more each time. What's the longest drought that leaves no plugs and no dead leaves?"
      </li>
      <li>
        <b>"Strike twice. "</b>
        "Set noon and 65% for two minutes, nurse it back, and note the carrying power lost. Does a second drought like it cost the scarred tree as much? What does one of 90% do?"
      </li>
    </ol>
    <p>
      "To start over, press R or its button " <Icon name={icons.rotate_ccw}/>
      ". The same tree is planted afresh, and waits for you to press Play."
    </p>
    <p class="muted">
      "This is a model. A real tree has millions of vessels and takes weeks to dry out, and it mostly grows new vessels in place of refilling old ones."
    </p>
    <p>"Without a mouse, Tab to the picture. {stage.keys_hint}"</p>
    <shortcuts.Sheet commands={@commands}/>
    <button class="primary" on.click={@is_open = false}>"Back to the tree"</button>
  </Dialog>
}
