// The moves of each bowl's unfinished try, as they're saved in the browser. Each bowl has a key of
// its own, so that saving or losing one never touches another. saving.stet says when they're saved.
import bytes { Bytes }
import codec
import storage
import ./bowls { Bowl }
import ./rules/move { Move }

// This is saved as bytes, since JSON would take twice the room, which the shelf has to share.
data Try { moves: List<Move> }
Try is Bytes

// What the browser's copy of a bowl's try is to this tab.
pub type Saved =
  // It's the latest from any tab. A try that has ended has no moves, unlike one that's missing.
  | current(List<Move>)

  // This tab has finished the bowl since, so the try is only for a reload that loses the piece.
  | fallback(List<Move>)

  // This tab has a newer try, which the browser refused.
  | outdated
  | missing

// The bowls whose latest save failed.
pub var refused = Set<Bowl>()

// What was saved when each of these bowls was finished. It's a fallback until any tab replaces it.
var fallbacks = Map<Bowl, List<Move>>()

// How many cracks each half-finished bowl has, by its key, so that drawing a shelf reads nothing.
var crack_counts = Map<Text, Int>()
live other_tabs = storage.watch("try/", on.outside_change: count_cracks())

pub fn look_up(bowl: Bowl) -> Saved {
  if @refused.has(bowl) { return :outdated }
  if fallback_of(bowl) is some(moves) { return :fallback(moves) }
  :current(moves_at(key_of(bowl)) else return :missing)
}

// The cracks that the player would find on this bowl, which the shelf marks it with.
pub fn cracks_to_resume(bowl: Bowl) -> Int { @crack_counts.get(key_of(bowl)) else 0 }

pub fn count_cracks() {
  var counts = Map<Text, Int>()
  for key in Storage.keys(:local) {
    if key.starts_with("try/") and moves_at(key) is some(moves) { counts[key] = moves.size }
  }

  for bowl, _ in @fallbacks {
    if fallback_of(bowl) is not none { counts.swap_remove(key_of(bowl)) }
  }

  for bowl in @refused { counts[key_of(bowl)] = cracks_to_resume(bowl) }
  @crack_counts = counts
}

// Only a try that has a crack replaces a fallback.
pub fn save(bowl: Bowl, moves: [Move]) {
  claim before Storage.set(_, key, _) { key == "try/{bowl.name()}" }

  @crack_counts[key_of(bowl)] = moves.size
  if moves.is_empty() and fallback_of(bowl) is not none {
    @refused.swap_remove(bowl)
  } else if write(bowl, moves) {
    @refused.swap_remove(bowl)
    @fallbacks.swap_remove(bowl)
  } else {
    @refused.add(bowl)
  }
}

pub fn drop(bowl: Bowl) {
  claim before Storage.set(_, key, _) { key == "try/{bowl.name()}" }

  _ = Storage.set(:local, key_of(bowl), none)
  @refused.swap_remove(bowl)
  @fallbacks.swap_remove(bowl)
  @crack_counts.swap_remove(key_of(bowl))
}

// These could otherwise take up the room that a piece needs.
pub fn drop_unreadable(bowls: [Bowl]) {
  for bowl in bowls {
    if Storage.get(:local, key_of(bowl)) is some(text) and moves_in(text) is none { drop(bowl) }
  }
}

// Ends the try for this tab, and leaves it in the browser.
pub fn keep_as_fallback(bowl: Bowl) {
  @fallbacks[bowl] = moves_at(key_of(bowl)) else []
  @refused.swap_remove(bowl)
  @crack_counts.swap_remove(key_of(bowl))
}

// Ends it in the browser too, unless a new try has taken its place.
pub fn end_fallback(bowl: Bowl) {
  if has_cracks_to_fall_back_on(bowl) and not write(bowl, []) { @refused.add(bowl) }
  @fallbacks.swap_remove(bowl)
}

// Takes a fallback out of the browser until it's restored or ended. Returns whether that made room.
pub fn lend_room(bowl: Bowl) -> Bool { has_cracks_to_fall_back_on(bowl) and write(bowl, []) }

pub fn restore_fallback(bowl: Bowl) {
  // It had this room a moment ago, and the card already warns of this bowl.
  if @fallbacks.get(bowl) is some(moves) { _ = write(bowl, moves) }
}

fn has_cracks_to_fall_back_on(bowl: Bowl) -> Bool {
  fallback_of(bowl) is some(moves) and not moves.is_empty()
}

fn fallback_of(bowl: Bowl) -> List<Move>? {
  moves = try @fallbacks.get(bowl)
  if moves == (moves_at(key_of(bowl)) else []) { moves } else { none }
}

fn write(bowl: Bowl, moves: [Move]) -> Bool {
  claim before Storage.set(_, key, _) { key == "try/{bowl.name()}" }

  Storage.set(:local, key_of(bowl), text_of(moves))
}

fn key_of(bowl: Bowl) -> Text { "try/{bowl.name()}" }

fn text_of(moves: [Move]) -> Text { codec.base64(bytes.encode(Try { moves })) }

fn moves_in(text: Str) -> List<Move>? { bytes.try_decode<Try>(try codec.from_base64(text))?.moves }

fn moves_at(key: Str) -> List<Move>? { moves_in(try Storage.get(:local, key)) }
