// The keyboard's shortcuts, and the sheet that lists them beside the rules.
import widgets/dialog
import widgets/shortcuts { Command, Keys }
import ../play
import ../rules/mittens { Mitten }
import ./notes { Notes }

type Shortcut = pick(Mitten) | wait | suggest | take_back | back | help

// The mittens' names run from A to G, so each one's initial picks it.
fn command_to_pick(mitten: Mitten) -> Command<Shortcut> {
  keys = Keys.of(mitten.name.first_bytes(1)) else panic("an initial is a key")
  Command { id: :pick(mitten), label: "Pick {mitten.title}", keys }
}

const commands: List<Command<Shortcut>> = Mitten.all.map(command_to_pick) + [
  Command { id: Shortcut.wait, label: "Wait an hour", keys: "w" },
  Command { id: Shortcut.suggest, label: "Suggest", keys: "s" },
  Command { id: Shortcut.take_back, label: "Take back", keys: "z" },
  Command { id: Shortcut.back, label: "Not yet, or put down", keys: "escape" },
  Command { id: Shortcut.help, label: "How to play", keys: "?" },
]

var listener = shortcuts.Listener()
var shows_help = false

pub fn show_help() { @shows_help = true }

pub fn press(event: KeyEvent) {
  // A held Z would otherwise take back the whole night.
  if event.repeat { return }
  shortcut = @listener.press(event, commands) else return
  match shortcut {
    :pick(mitten) => play.pick(mitten)
    :wait => play.propose(:wait)
    :suggest => play.suggest()
    :take_back => play.take_back()
    :back => if play.proposal is none { play.let_go() } else { play.decline() }
    :help => show_help()
  }
}

pub view Help() {
  if @shows_help {
    <dialog.Dialog class="help" aria-label="How to play" on.close={@shows_help = false}>
      <div class="halves" tabindex="-1" autofocus>
        <div class="leaf">
          <Notes day={play.tonight.day}/>
          <p>
            "A number beside a night is the most memories kept with all seven saved, whatever you pinned."
          </p>
        </div>
        <shortcuts.Sheet commands={commands}/>
        <AboutPins/>
      </div>
      <footer><button on.click={@shows_help = false}>"Close"</button></footer>
    </dialog.Dialog>
  }
}

view AboutPins() {
  <div class="about-pins leaf">
    <h3>"Pins"</h3>
    <p>
      "Press a memory in a mitten's list to "
      <b>"pin"</b>
      " it. A night has up to seven pins, dearest first, and any can be moved up or removed. Pinning takes no time and forbids nothing."
      " Until morning, a night with no pins offers you those of the nearest earlier night that has any, and one press makes them tonight's."
    </p>
    <p>
      "The "
      <b>"best ending"</b>
      " saves all seven. It keeps your first pin if it can, then the second, and so on, and then the most memories. Suggest leads there. Yarn in the twin keeps no memory."
    </p>
    <p>
      "A pin is "
      <b>"safe"</b>
      " once its mitten is paired or has the twin. Until then it "
      <b>"can be kept"</b>
      " if the best ending keeps it, and is "
      <b>"out of reach"</b>
      " if not. Once unravelled, it's "
      <b>"forgotten"</b>
      ". A choice's cost tells you first."
    </p>
  </div>
}
