// The moves of each bowl's unfinished try, as they're saved in the browser. Each bowl has a key of
// its own, so that saving or losing one never touches another.
import bytes { Bytes }
import codec
import storage
import ./bowls { Bowl }
import ./rules/move { Move }

// This is saved as bytes, since JSON would take twice the room, which the shelf has to share.
data Try { moves: List<Move> }
Try is Bytes

// The bowls whose latest save failed.
pub var unsaved = Set<Bowl>()

// The try that was saved when a bowl was finished stays saved until its piece is, so that a reload
// can't lose both. To this tab, it has already ended.
var finished = Map<Bowl, List<Move>>()

// How many cracks each try has, by its key.
var crack_counts = Map<Text, Int>()
live other_tabs = storage.watch("try/", on.outside_change: count_cracks())

pub fn crack_count(bowl: Bowl) -> Int { @crack_counts.get(key_of(bowl)) else 0 }

// Where this tab couldn't save, its own try is newer than the one that's there.
pub fn count_cracks() {
  var counts = Map<Text, Int>()
  for key in Storage.keys(:local) {
    if key.starts_with("try/") and moves_at(key) is some(moves) { counts[key] = moves.size }
  }

  for bowl, _ in @finished {
    if is_finished(bowl) { counts.swap_remove(key_of(bowl)) }
  }

  for bowl in @unsaved { counts[key_of(bowl)] = crack_count(bowl) }
  @crack_counts = counts
}

fn key_of(bowl: Bowl) -> Text { "try/{bowl.name()}" }

fn text_of(moves: [Move]) -> Text { codec.base64(bytes.encode(Try { moves })) }

fn moves_in(text: Str) -> List<Move>? { bytes.try_decode<Try>(try codec.from_base64(text))?.moves }

fn moves_at(key: Str) -> List<Move>? { moves_in(try Storage.get(:local, key)) }

pub fn saved_moves(bowl: Bowl) -> List<Move> { moves_at(key_of(bowl)) else [] }

// Whether the saved try is still one that this tab finished, and not a new one from any tab.
fn is_finished(bowl: Bowl) -> Bool {
  @finished.get(bowl) is some(moves) and moves == saved_moves(bowl)
}

fn write(bowl: Bowl, moves: [Move]) -> Bool {
  claim before Storage.set(_, key, _) { key == "try/{bowl.name()}" }

  Storage.set(:local, key_of(bowl), text_of(moves))
}

// A try that has ended is saved with no moves, so that other tabs can tell it from one that's lost.
pub fn save(bowl: Bowl, moves: [Move]) {
  claim before Storage.set(_, key, _) { key == "try/{bowl.name()}" }

  @crack_counts[key_of(bowl)] = moves.size
  if moves.is_empty() and is_finished(bowl) {
    @unsaved.swap_remove(bowl)
  } else if write(bowl, moves) {
    @unsaved.swap_remove(bowl)
    @finished.swap_remove(bowl)
  } else {
    @unsaved.add(bowl)
  }
}

pub fn finish(bowl: Bowl) {
  @finished[bowl] = saved_moves(bowl)
  save(bowl, [])
}

// Ends a finished try if its piece can be saved. A piece that doesn't fit is lent the try's room.
pub fn end_once_saved(bowl: Bowl, save_piece: fn() -> Bool) {
  moves = if is_finished(bowl) { saved_moves(bowl) } else { [] }
  if save_piece() {
    if not moves.is_empty() and not write(bowl, []) { @unsaved.add(bowl) }
  } else {
    if moves.is_empty() or not write(bowl, []) { return }
    if not save_piece() {
      // It had this room a moment ago, and the card already warns of this bowl.
      _ = write(bowl, moves)
      return
    }
  }

  @finished.swap_remove(bowl)
}

pub fn read(bowl: Bowl) -> List<Move>? {
  if is_finished(bowl) { [] } else { moves_at(key_of(bowl)) }
}

pub fn drop(bowl: Bowl) {
  claim before Storage.set(_, key, _) { key == "try/{bowl.name()}" }

  _ = Storage.set(:local, key_of(bowl), none)
  @unsaved.swap_remove(bowl)
  @finished.swap_remove(bowl)
  @crack_counts.swap_remove(key_of(bowl))
}

// These could otherwise take up the room that a piece needs.
pub fn drop_unreadable(bowls: [Bowl]) {
  for bowl in bowls {
    if Storage.get(:local, key_of(bowl)) is some(text) and moves_in(text) is none { drop(bowl) }
  }
}
