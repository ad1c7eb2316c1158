// The things that both a button and a key can do.
import widgets/shortcuts { Command }
import ./play
import ./sound

pub type Action = undo | start_over | next_bowl | toggle_sound

pub const all: List<Command<Action>> = [
  Command { id: :undo, label: "Undo", keys: "z" },
  Command { id: :undo, label: "Undo", keys: "mod+z" },
  Command { id: :start_over, label: "Start over", keys: "r" },
  Command { id: :next_bowl, label: "Next bowl", keys: "n" },
  Command { id: :toggle_sound, label: "Sound on or off", keys: "m" },
]

var listener = shortcuts.Listener()

pub fn hear(event: KeyEvent) {
  if @listener.press(event, all) is some(action) { run(action) }
}

pub fn run(action: Action) {
  match action {
    :undo => play.undo_crack()
    :start_over => play.start_over()
    :toggle_sound => sound.toggle()
    :next_bowl => {
      play.choose(play.bowl.next())
      Window.focus("bowl")
    }
  }
}
