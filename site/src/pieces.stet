// Both shelves' pieces: those that the browser has saved, and those that this tab has yet to save.
import storage
import ./bowls { Bowl }
import ./collection { Collection, Piece }
import ./kiln/label { Label }

// The kiln's are apart from the nine's, which a page from before the kiln can then still read.
table Shelf | key: Str {
  nine      | "shelf"
  kiln      | "kiln_pieces"
}

// These are only written to. After a failed save, a slot's value isn't what's saved, and it stops
// hearing other tabs.
live nine_slot =
  storage.slot("shelf", Collection {}, from_text: Collection.read, shows_notice: false)

live kiln_slot =
  storage.slot("kiln_pieces", Collection {}, from_text: Collection.read, shows_notice: false)

var saved = Map.of(Shelf.all, shelf => (shelf, read(shelf)))
live nine_watch = storage.watch(Shelf.nine.key, on.outside_change: @saved[:nine] = read(:nine))
live kiln_watch = storage.watch(Shelf.kiln.key, on.outside_change: @saved[:kiln] = read(:kiln))

pub var unsaved = Collection {}

// These were given away while the browser refused every write. They go with the shelf's next save.
var given_away: List<Piece> = []

live all_saved = Collection { pieces: @saved[:nine].pieces + @saved[:kiln].pieces }
pub live shown = @all_saved.without(@given_away).joined_by(@unsaved)

pub fn add(piece: Piece) { @unsaved.keep(piece) }

// Returns whether the browser now has this piece, or a better one.
pub fn save(piece: Piece) -> Bool {
  is_saved = change(shelf_of(piece.bowl), it => it.keep(piece))
  if is_saved { @unsaved = @unsaved.without([piece]) }
  is_saved
}

pub fn forget_unsaved(label: Label) { @unsaved.give_away(label) }

// Returns false if its piece is still in the browser.
pub fn give_away(label: Label) -> Bool {
  forget_unsaved(label)
  if change(:kiln, it => it.give_away(label)) { return true }
  @given_away += @saved[:kiln].pieces.filter(piece => piece.bowl.label() == label)
  false
}

// It starts from what the browser has now, so nothing that another tab has saved is lost.
fn change(shelf: Shelf, make_change: fn(edit Collection)) -> Bool {
  @saved[shelf] = read(shelf)
  var changed = @saved[shelf].without(@given_away)
  make_change(edit changed)
  if changed != @saved[shelf] and not write(shelf, changed) { return false }
  @saved[shelf] = changed
  @given_away.retain(piece => shelf_of(piece.bowl) != shelf)
  true
}

fn shelf_of(bowl: Bowl) -> Shelf {
  if bowl is :kiln(_) { :kiln } else { :nine }
}

fn read(shelf: Shelf) -> Collection {
  text = Storage.get(:local, shelf.key) else return Collection {}
  found = Collection.read(text) else return Collection {}
  Collection { pieces: found.pieces.filter(piece => shelf_of(piece.bowl) == shelf) }
}

fn write(shelf: Shelf, collection: Collection) -> Bool {
  match shelf {
    :nine => {
      @nine_slot.set(collection)
      not @nine_slot.has_failed
    }
    :kiln => {
      @kiln_slot.set(collection)
      not @kiln_slot.has_failed
    }
  }
}
