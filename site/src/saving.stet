// What playing, finishing and giving away save, and what happens if the browser refuses. The tries,
// the pieces and the kiln shelf each have a file that reads and writes just them.
import widgets/toasts
import ./bowls { Bowl }
import ./collection { Piece }
import ./kiln/draft { Draft }
import ./kiln_shelf
import ./pieces
import ./rules/move { Move }
import ./tries
import ./words

// If this fails, the card names the bowl until its next save works.
pub fn save_try(bowl: Bowl, moves: [Move]) {
  // A kiln bowl joins its shelf with the first crack that ends, and until then has nothing to save.
  if moves.is_empty() and bowl is :kiln(draft) and not kiln_shelf.has(draft.label) {
    return tries.drop(bowl)
  }

  keep_on_shelf(bowl)
  tries.save(bowl, moves)
}

// For a crack that has ended without finishing its bowl. Pieces have the first call on any room.
pub fn end_crack(bowl: Bowl, moves: [Move]) {
  save_pieces()
  save_try(bowl, moves)
}

// The piece is shown at once. Until it's saved, the card names it, and the bowl's saved try stays
// as a fallback, so that a reload can't lose both.
pub fn finish(piece: Piece) {
  tries.keep_as_fallback(piece.bowl)
  pieces.add(piece)
  save_pieces()
}

// The bowl's try, its piece and its place on the kiln shelf all go, which may make room for others.
// If the browser won't let the piece go, a toast says so, and it goes with its shelf's next save.
pub fn give_away(draft: Draft) {
  tries.drop(:kiln(draft))
  is_piece_gone = pieces.give_away(draft.label)
  if not is_piece_gone {
    toasts.show(words.not_given_away, kind: :error, duration: 0s)
  }

  kiln_shelf.remove(draft.label)
  save_pieces()
}

// A piece that still can't be saved waits for the next call.
fn save_pieces() {
  for piece in copy pieces.unsaved.pieces {
    keep_on_shelf(piece.bowl)
    if pieces.save(piece) or save_in_room_of_fallback(piece) { tries.end_fallback(piece.bowl) }
  }
}

// If the piece doesn't fit even so, the fallback is put back.
fn save_in_room_of_fallback(piece: Piece) -> Bool {
  if not tries.lend_room(piece.bowl) { return false }
  is_saved = pieces.save(piece)
  if not is_saved { tries.restore_fallback(piece.bowl) }
  is_saved
}

fn keep_on_shelf(bowl: Bowl) {
  if bowl is :kiln(draft) { kiln_shelf.join(draft) }
}
