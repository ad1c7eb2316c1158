// Which dialog is open, and what comes of answering one. app.stet draws them.
import ./hand
import ./kiln/draft { Draft }
import ./orders
import ./play
import ./questions

pub var shows_help = false
pub var shows_kiln = false
live is_asking = ask_to_take_over.running or ask_to_give_away.running
pub live is_open = @shows_help or @shows_kiln or @is_asking or orders.waiting_for_room is not none

pub fn open_help() { @shows_help = true }
pub fn close_help() { @shows_help = false }
pub fn open_kiln() { @shows_kiln = true }
pub fn close_kiln() { @shows_kiln = false }

pub action ask_to_take_over() {
  skip if running

  if not play.can_take_over { return }
  agreed = await questions.consent_to_take_over(play.cracks_at_stake(), play.bowl) else return
  play.take_over(agreed)
  hand.turn_to_bowl()
}

pub action ask_to_give_away(draft: Draft) {
  skip if running

  if await questions.agrees_to_give_away(draft.label) { play.give_away(draft) }
}

// This answers a full shelf's question.
pub fn make_room(unwanted: Draft) {
  orders.make_room(unwanted)
  hand.turn_to_bowl()
}
