// The bowl on the table, and everything that changes it.
import storage
import ./attempt { Attempt, new_history }
import ./bowls { Bowl, nine }
import ./collection { Piece }
import ./kiln/draft { Draft }
import ./kiln_shelf
import ./orders
import ./pieces
import ./questions { Consent }
import ./rules/game { Game, Phase }
import ./rules/glaze { Ending }
import ./rules/move { Move }
import ./rules/tip { Steering }
import ./rules/vector { Vector }
import ./saving
import ./scenes
import ./sound
import ./tries
import ./watch

const steps_a_tick = 3

live last_chosen = storage.slot("last_bowl", Bowl.first_frost)
pub var bowl = Bowl.first_frost
pub var game = Game(Bowl.first_frost.design())
var history = new_history()

// An unfinished bowl waits here, with its Undo steps, while the player looks at another.
var set_aside = Map<Bowl, Attempt>()

// The finished bowl that's on display in place of the game, if any.
pub var on_display: Piece? = none

pub live phase: Phase = if @on_display is none { @game.phase() } else { :finished }
live crack_count = @on_display?.crack_count() else @game.glaze.crack_count

// The player's game is left alone while a way is shown, or another bowl is being fired.
live is_at_hand = not watch.is_on and orders.in_kiln is none
pub live can_undo = @is_at_hand and @on_display is none and @history.can_undo()
pub live can_start_over = @is_at_hand and @crack_count > 0
pub live can_watch = @is_at_hand and @phase != :running
pub live can_take_over = orders.in_kiln is none and not watch.moves_on_offer.is_empty()

// Whatever the player has done, the game and the piece on display are those of the chosen bowl.
tested claim @game.design == @bowl.design()
tested claim if @on_display is some(piece) { piece.bowl == @bowl }
tested claim if watch.demo is some(demo) { demo.game.design == @game.design and @phase != :running }

task pick_up_where_left {
  kept = nine + kiln_shelf.drafts.map(draft => Bowl.kiln(draft))
  tries.drop_unreadable(kept)
  tries.count_cracks()
  if kept.has(@last_chosen.value) { take_in_saved_try(@last_chosen.value) }
  put_on_table(@last_chosen.value)
  next = pieces.shown.first_unfinished() else Bowl.first_frost
  if @game.glaze.crack_count == 0 and next != @bowl { choose(next) }
}

pub fn choose(bowl: Bowl) {
  watch.stop()
  if @phase == :running { @history.undo(edit @game) }
  if @game.phase() != :finished {
    @set_aside[@bowl] = Attempt { game: @game, history: @history }
  }

  if bowl != @bowl { take_in_saved_try(bowl) }
  put_on_table(bowl)
  @last_chosen.set(bowl)
}

// If the saved try isn't the one that's waiting here, then it's from before a reload, or another
// tab has saved it since.
fn take_in_saved_try(bowl: Bowl) {
  saved = tries.look_up(bowl)
  if saved is :outdated { return }

  // Another tab may have given it away.
  if bowl is :kiln(draft) and not kiln_shelf.has(draft.label) { @set_aside.swap_remove(bowl) }
  moves: List<Move> = match saved {
    :current(latest) => latest
    :fallback(_) => []
    :outdated | :missing => return
  }

  if @set_aside.get(bowl) is some(waiting) and waiting.game.moves == moves { return }
  attempt = Attempt.replayed(bowl, moves) else return tries.drop(bowl)
  @set_aside[bowl] = attempt
}

// Goes back to the attempt at this bowl, or begins one. If that has no cracks and the shelf has a
// piece, the piece is shown, and the attempt waits behind it until the player starts over.
fn put_on_table(bowl: Bowl) {
  attempt = @set_aside.swap_remove(bowl) else Attempt(bowl)
  @bowl = bowl
  @game = attempt.game
  @history = attempt.history
  @on_display = if @game.glaze.crack_count == 0 { pieces.shown.piece_of(bowl) } else { none }
  scenes.begin_fresh()
}

pub fn give_away(draft: Draft) {
  saving.give_away(draft)
  @set_aside.retain((waiting, _) => not waiting.has_label(draft.label))
  if @bowl.has_label(draft.label) { put_on_table(@bowl) }
}

pub fn start_crack(aim: Vector) {
  if not @is_at_hand or @phase != :aiming { return }
  @history.record(@game)
  _ = @game.start(aim)
}

// Takes back the last crack, even if it's still running.
pub fn undo_crack() {
  if not @can_undo { return }
  @history.undo(edit @game)
  saving.save_try(@bowl, @game.moves)
}

// This can be undone too, as far as the last crack that had ended.
pub fn start_over() {
  if @phase == :running { undo_crack() }
  if not @can_start_over { return }
  if @phase != :finished { @history.record(@game) }
  @game = Game(@bowl.design())
  @on_display = none
  scenes.begin_fresh()
  saving.save_try(@bowl, [])
}

// How many of the player's cracks Take over would replace. The saved try may have more than the one
// on the table, if it's another tab's or a fallback.
pub fn cracks_at_stake() -> Int {
  on_table = if @phase == :finished { 0 } else { @crack_count }
  match tries.look_up(@bowl) {
    :current(moves) | :fallback(moves) => max(on_table, moves.size)
    :outdated | :missing => on_table
  }
}

// This is like starting over and then making Show me's cracks, so Undo leads back to the old try.
pub fn take_over(_agreed: Consent) {
  claim never uses pieces.add
  claim never uses pieces.save

  if not @can_take_over { return }
  if @phase != :finished and @crack_count > 0 { @history.record(@game) }
  attempt = Attempt.replayed(@bowl, watch.moves_on_offer, history: @history)
    else panic("Show me's cracks can be made again")
  watch.hand_over()
  @game = attempt.game
  @history = attempt.history
  @on_display = none
  saving.save_try(@bowl, @game.moves)
}

pub fn advance(seconds: F64, steering: Steering) {
  if @phase != :running { return }
  (steps_before, alone_before) = (@game.glaze.steps.size, @game.alone_count())
  ending = @game.run(seconds, steering)
  make_sounds(steps_before, alone_before, ending)
  if ending is none { return }
  if Piece.of(@bowl, @game) is some(piece) {
    finish(piece)
  } else {
    saving.end_crack(@bowl, @game.moves)
  }
}

fn make_sounds(steps_before: Int, alone_before: Int, ending: Ending?) {
  is_tick_due = @game.glaze.steps.size / steps_a_tick > steps_before / steps_a_tick
  if is_tick_due and @game.tip is some(tip) { sound.tick(tip.tightness(@game.glaze)) }
  if ending is some(how) { sound.end(how) }
  for count in alone_before..@game.alone_count() {
    sound.bloom(count, 0.15 * F64(count - alone_before + 1))
  }
}

fn finish(piece: Piece) {
  @on_display = piece
  @history.clear()
  sound.finish()
  saving.finish(piece)
}
