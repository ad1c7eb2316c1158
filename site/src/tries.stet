// The moves of each bowl's unfinished try, as they're saved in the browser. Each bowl has a key of
// its own, so that saving or losing one never touches another.
import bytes { Bytes }
import codec
import storage
import ./bowls { Bowl }
import ./rules/move { Move }

// This is saved as bytes, since JSON would take twice the room, which the shelf has to share.
data Try { moves: List<Move> }
Try is Bytes

// The bowls whose latest save failed.
pub var unsaved = Set<Bowl>()

// How many cracks each try has, by its key.
var crack_counts = Map<Text, Int>()
live other_tabs = storage.watch("try/", on.outside_change: count_cracks())

pub fn crack_count(bowl: Bowl) -> Int { @crack_counts.get(key_of(bowl)) else 0 }

// Where this tab couldn't save, its own try is newer than the one that's there.
pub fn count_cracks() {
  var counts = Map<Text, Int>()
  for key in Storage.keys(:local) {
    if key.starts_with("try/") and moves_at(key) is some(moves) { counts[key] = moves.size }
  }

  for bowl in @unsaved { counts[key_of(bowl)] = crack_count(bowl) }
  @crack_counts = counts
}

fn key_of(bowl: Bowl) -> Text { "try/{bowl.name()}" }

fn text_of(moves: [Move]) -> Text { codec.base64(bytes.encode(Try { moves })) }

fn moves_in(text: Str) -> List<Move>? { bytes.try_decode<Try>(try codec.from_base64(text))?.moves }

fn moves_at(key: Str) -> List<Move>? { moves_in(try Storage.get(:local, key)) }

// A try that has ended is saved with no moves, so that other tabs can tell it from one that's lost.
pub fn save(bowl: Bowl, moves: [Move]) {
  claim before Storage.set(_, key, _) { key == "try/{bowl.name()}" }

  is_saved = Storage.set(:local, key_of(bowl), text_of(moves))
  if is_saved { @unsaved.swap_remove(bowl) } else { @unsaved.add(bowl) }
  @crack_counts[key_of(bowl)] = moves.size
}

pub fn read(bowl: Bowl) -> List<Move>? { moves_at(key_of(bowl)) }

pub fn drop(bowl: Bowl) {
  claim before Storage.set(_, key, _) { key == "try/{bowl.name()}" }

  _ = Storage.set(:local, key_of(bowl), none)
  @unsaved.swap_remove(bowl)
  @crack_counts.swap_remove(key_of(bowl))
}

// These could otherwise take up the room that a piece needs.
pub fn drop_unreadable(bowls: [Bowl]) {
  for bowl in bowls {
    if Storage.get(:local, key_of(bowl)) is some(text) and moves_in(text) is none { drop(bowl) }
  }
}
