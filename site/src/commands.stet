// What the page's buttons and keys do. Those that open a dialog go on in dialogs.stet.
import widgets/shortcuts { Command }
import widgets/toasts
import ./bowls { Choice }
import ./dialogs
import ./hand
import ./orders
import ./play
import ./sound
import ./watch
import ./words

pub type Action =
  | undo
  | start_over
  | next_bowl
  | new_bowl
  | show_me
  | take_over
  | back
  | toggle_sound
  | help

pub const listed: List<Command<Action>> = [
  Command { id: :undo, label: "Undo", keys: "z" },
  Command { id: :start_over, label: "Start over", keys: "r" },
  Command { id: :next_bowl, label: "Next bowl", keys: "n" },
  Command { id: :new_bowl, label: "New bowl", keys: "k" },
  Command { id: :show_me, label: "Show me", keys: "s" },
  Command { id: :take_over, label: "Take over from Show me", keys: "t" },
  Command { id: :back, label: "Back from Show me", keys: "escape" },
  Command { id: :toggle_sound, label: "Sound on or off", keys: "m" },
  Command { id: :help, label: "How to play", keys: "?" },
]

// Anyone would try this, so the help needn't list it.
const all: List<Command<Action>> = listed + [Command { id: :undo, label: "Undo", keys: "mod+z" }]

var listener = shortcuts.Listener()

pub fn hear(event: KeyEvent) {
  if @listener.press(event, all) is some(action) { run(action) }
}

pub fn run(action: Action) {
  match action {
    :undo => play.undo_crack()
    :start_over => play.start_over()
    :help => dialogs.open_help()
    :toggle_sound => sound.toggle()
    :show_me => show_me()
    :take_over => dialogs.ask_to_take_over()
    :back => watch.stop()
    :new_bowl => dialogs.open_kiln()
    :next_bowl => go_to(play.bowl.choice().next())
  }
}

fn show_me() {
  if not play.can_watch { return }
  way = orders.way_of(play.bowl) else return toasts.show(words.kiln_failure, kind: :error)
  watch.start(play.game.design, way)
  hand.turn_to_bowl()
}

pub fn go_to(choice: Choice) {
  match choice {
    :ready(bowl) => {
      orders.cancel()
      play.choose(bowl)
    }
    :to_fire(label) => {
      dialogs.close_kiln()
      orders.request(label)
    }
  }

  hand.turn_to_bowl()
}
