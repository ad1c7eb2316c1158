// Both shelves' pieces: those that the browser has saved, and those that this tab has yet to save.
// saving.stet says when they're saved.
import storage
import ./bowls { Bowl }
import ./collection { Collection, Piece }
import ./kiln/label { Label }

// The kiln's are apart from the nine's, which a page from before the kiln can then still read.
const nine_key = "shelf"
const kiln_key = "kiln_pieces"

live nine = saved_shelf(nine_key)
live kiln = saved_shelf(kiln_key)

// These are only written to. After a failed save, a slot's value isn't what's saved, and it stops
// hearing other tabs. They're outside `saved_shelf`, since Stet guards only a constant key against
// being renamed.
live nine_slot =
  storage.slot(nine_key, Collection {}, from_text: Collection.read, shows_notice: false)

live kiln_slot =
  storage.slot(kiln_key, Collection {}, from_text: Collection.read, shows_notice: false)

pub var unsaved = Collection {}
pub live shown = Collection { pieces: @nine.kept + @kiln.kept }.joined_by(@unsaved)

pub fn add(piece: Piece) { @unsaved.keep(piece) }

// Returns whether the browser now has this piece, or a better one.
pub fn save(piece: Piece) -> Bool {
  is_saved = if key_of(piece.bowl) == kiln_key {
    @kiln.change(@kiln_slot, it => it.keep(piece))
  } else {
    @nine.change(@nine_slot, it => it.keep(piece))
  }

  if is_saved { @unsaved = @unsaved.without([piece]) }
  is_saved
}

pub fn forget_unsaved(label: Label) { @unsaved.give_away(label) }

// Returns false if its piece is still in the browser.
pub fn give_away(label: Label) -> Bool {
  forget_unsaved(label)
  is_gone = @kiln.change(@kiln_slot, it => it.give_away(label))
  if not is_gone { @kiln.leave_out(label) }
  is_gone
}

fn key_of(bowl: Bowl) -> Str {
  if bowl is :kiln(_) { kiln_key } else { nine_key }
}

// One shelf, as the browser has it.
helper saved_shelf(key: Str) {
  var saved = read(key)
  live other_tabs = storage.watch(key, on.outside_change: @saved = read(key))

  // These were given away while the browser refused every write. They go with the next save.
  var given_away: List<Piece> = []
  pub live kept = @saved.without(@given_away).pieces

  pub fn leave_out(label: Label) {
    @given_away += @saved.pieces.filter(piece => piece.bowl.has_label(label))
  }

  // It starts from what the browser has now, so nothing that another tab has saved is lost.
  pub fn change(slot: storage.slot<Collection>, make_change: fn(edit Collection)) -> Bool {
    @saved = read(key)
    var changed = @saved.without(@given_away)
    make_change(edit changed)
    if changed != @saved {
      slot.set(changed)
      if slot.has_failed { return false }
    }

    @saved = changed
    @given_away = []
    true
  }
}

fn read(key: Str) -> Collection {
  text = Storage.get(:local, key) else return Collection {}
  found = Collection.read(text) else return Collection {}
  Collection { pieces: found.pieces.filter(piece => key_of(piece.bowl) == key) }
}
