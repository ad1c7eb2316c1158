// The things that both a button and a key can do.
import widgets/dialog
import widgets/shortcuts { Command }
import widgets/toasts
import ./bowls { Choice }
import ./consent
import ./kiln/draft { Draft }
import ./orders
import ./play
import ./sound
import ./watch
import ./words

pub type Action =
  | undo
  | start_over
  | next_bowl
  | new_bowl
  | show_me
  | take_over
  | back
  | toggle_sound
  | help

pub const listed: List<Command<Action>> = [
  Command { id: :undo, label: "Undo", keys: "z" },
  Command { id: :start_over, label: "Start over", keys: "r" },
  Command { id: :next_bowl, label: "Next bowl", keys: "n" },
  Command { id: :new_bowl, label: "New bowl", keys: "k" },
  Command { id: :show_me, label: "Show me", keys: "s" },
  Command { id: :take_over, label: "Take over from Show me", keys: "t" },
  Command { id: :back, label: "Back from Show me", keys: "escape" },
  Command { id: :toggle_sound, label: "Sound on or off", keys: "m" },
  Command { id: :help, label: "How to play", keys: "?" },
]

// Anyone would try this, so the help needn't list it.
const all: List<Command<Action>> = listed + [Command { id: :undo, label: "Undo", keys: "mod+z" }]

pub var shows_help = false
pub var shows_kiln = false

live is_asking = take_over.running or ask_to_give_away.running

// A running crack waits while the player's attention is elsewhere, and so does Show me.
pub live is_paused = @shows_help or @shows_kiln or @is_asking or orders.is_pending

var listener = shortcuts.Listener()

pub fn hear(event: KeyEvent) {
  if @listener.press(event, all) is some(action) { run(action) }
}

pub fn run(action: Action) {
  match action {
    :undo => play.undo_crack()
    :start_over => play.start_over()
    :help => @shows_help = true
    :toggle_sound => sound.toggle()
    :show_me => show_me()
    :take_over => take_over()
    :back => watch.stop()
    :new_bowl => @shows_kiln = true
    :next_bowl => go_to(play.bowl.choice().next())
  }
}

fn show_me() {
  if not play.can_watch { return }
  way = orders.way_of(play.bowl) else return toasts.show(words.kiln_failure, kind: :error)
  watch.start(play.game.design, way)
  turn_to_bowl()
}

action take_over() {
  skip if running

  if not play.can_take_over { return }
  agreed = await consent.to_replace(play.cracks_at_stake(), play.bowl) else return
  play.take_over(agreed)
  turn_to_bowl()
}

pub fn go_to(choice: Choice) {
  match choice {
    :ready(bowl) => {
      orders.cancel()
      play.choose(bowl)
    }
    :to_fire(label) => {
      close_kiln()
      orders.request(label)
    }
  }

  turn_to_bowl()
}

pub fn make_room(unwanted: Draft) {
  orders.make_room(unwanted)
  turn_to_bowl()
}

pub action ask_to_give_away(draft: Draft) {
  skip if running

  is_sure = await dialog.confirm(
    "Give away {draft.label.title()}?",
    detail: "Its piece and its cracks will be gone. You can always fire the same bowl again.",
    accept: "Give away",
    is_destructive: true,
  )

  if is_sure { play.give_away(draft) }
}

// On a phone, the shelf is a long way below the bowl.
fn turn_to_bowl() {
  Window.focus("bowl")
  Window.scroll_into_view("bowl")
}

pub fn close_help() { @shows_help = false }
pub fn close_kiln() { @shows_kiln = false }
