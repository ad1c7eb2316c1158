// The things that both a button and a key can do.
import widgets/shortcuts { Command }
import ./bowls { Bowl }
import ./play
import ./sound
import ./watch
import ./ways { way_of }

pub type Action = undo | start_over | next_bowl | show_me | back | toggle_sound | help

pub const listed: List<Command<Action>> = [
  Command { id: :undo, label: "Undo", keys: "z" },
  Command { id: :start_over, label: "Start over", keys: "r" },
  Command { id: :next_bowl, label: "Next bowl", keys: "n" },
  Command { id: :show_me, label: "Show me", keys: "s" },
  Command { id: :back, label: "Back from Show me", keys: "escape" },
  Command { id: :toggle_sound, label: "Sound on or off", keys: "m" },
  Command { id: :help, label: "How to play", keys: "?" },
]

// Anyone would try this, so the help needn't list it.
const all: List<Command<Action>> = listed + [Command { id: :undo, label: "Undo", keys: "mod+z" }]

pub var shows_help = false
var listener = shortcuts.Listener()

pub fn hear(event: KeyEvent) {
  if @listener.press(event, all) is some(action) { run(action) }
}

pub fn run(action: Action) {
  match action {
    :undo => play.undo_crack()
    :start_over => play.start_over()
    :help => @shows_help = true
    :toggle_sound => sound.toggle()
    :show_me => show_me()
    :back => watch.stop()
    :next_bowl => go_to(play.bowl.next())
  }
}

fn show_me() {
  if not play.can_watch { return }
  watch.start(play.game.design, way_of(play.bowl))
  turn_to_bowl()
}

pub fn go_to(bowl: Bowl) {
  play.choose(bowl)
  turn_to_bowl()
}

// On a phone, the shelf is a long way below the bowl.
fn turn_to_bowl() {
  Window.focus("bowl")
  Window.scroll_into_view("bowl")
}

pub fn close_help() { @shows_help = false }
