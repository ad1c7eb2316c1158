// The moves of each bowl's unfinished try, as they're saved in the browser. Each bowl has a key of
// its own, so that saving or losing one never touches another.
import bytes { Bytes }
import codec
import ./bowls { Bowl }
import ./rules/move { Move }

// This is saved as bytes, since JSON would take three times the room, which the shelf has to share.
data Try { moves: List<Move> }
Try is Bytes

fn key_of(bowl: Bowl) -> Text { "try/{bowl.name}" }

pub fn save(bowl: Bowl, moves: [Move]) {
  _ = Storage.set(:local, key_of(bowl), codec.base64(bytes.encode(Try { moves })))
}

pub fn read(bowl: Bowl) -> List<Move>? {
  text = try Storage.get(:local, key_of(bowl))
  bytes.try_decode<Try>(try codec.from_base64(text))?.moves
}
