// The things that both a button and a key can do.
import widgets/shortcuts { Command }
import ./bowls { Bowl }
import ./play
import ./sound

pub type Action = undo | start_over | next_bowl | toggle_sound | help

pub const listed: List<Command<Action>> = [
  Command { id: :undo, label: "Undo", keys: "z" },
  Command { id: :start_over, label: "Start over", keys: "r" },
  Command { id: :next_bowl, label: "Next bowl", keys: "n" },
  Command { id: :toggle_sound, label: "Sound on or off", keys: "m" },
  Command { id: :help, label: "How to play", keys: "?" },
]

// Anyone would try this, so the help needn't list it.
const all: List<Command<Action>> = listed + [Command { id: :undo, label: "Undo", keys: "mod+z" }]

pub var shows_help = false
var listener = shortcuts.Listener()

pub fn hear(event: KeyEvent) {
  if @listener.press(event, all) is some(action) { run(action) }
}

pub fn run(action: Action) {
  match action {
    :undo => play.undo_crack()
    :start_over => play.start_over()
    :help => @shows_help = true
    :toggle_sound => sound.toggle()
    :next_bowl => go_to(play.bowl.next())
  }
}

// On a phone, the shelf is a long way below the bowl.
pub fn go_to(bowl: Bowl) {
  play.choose(bowl)
  Window.focus("bowl")
  Window.scroll_into_view("bowl")
}

pub fn close_help() { @shows_help = false }
