// Which kiln bowls the player keeps. Each has a key of its own, so that two tabs can't drop each
// other's. The key says which bowl it is, and its value only where that stands in the order, so
// damage can't take a bowl off the shelf.
import storage
import ./kiln/draft { Draft }
import ./kiln/label { Label }
import ./pieces

pub const place_count = 12

// A bowl that joined later has a higher rank.
data Entry { draft: Draft, rank: Int }

var saved = read_entries()

// The browser refused these, so they're on the shelf in this tab alone.
var only_here: List<Entry> = []
live other_tabs = storage.watch("kiln/", on.outside_change: hear_other_tab())

// They're newest first. A piece keeps its bowl here even if that has lost its key.
pub live drafts: List<Draft> = {
  var found = Map<Label, Draft>()
  for entry in (@saved + @only_here).sorted_by(entry => -entry.rank) {
    _ = found.get_or_insert(entry.draft.label, entry.draft)
  }

  for piece in pieces.shown.pieces {
    if piece.bowl is :kiln(draft) { _ = found.get_or_insert(draft.label, draft) }
  }

  found.values()
}

pub fn has(label: Label) -> Bool { @drafts.any(draft => draft.label == label) }

pub fn is_too_full_for(label: Label) -> Bool { @drafts.size >= place_count and not has(label) }

// A bowl that's already here keeps its place.
pub fn join(draft: Draft) {
  claim before Storage.set(_, key, value) {
    key == "kiln/{draft.label.name()}/{draft.order}" and value is not none
  }

  @saved = read_entries()
  if @saved.any(entry => entry.draft == draft) { return }
  newest = (@saved + @only_here).map(entry => entry.rank).max() else 0
  entry = @only_here.first_where(it => it.draft == draft) else Entry { draft, rank: newest + 1 }
  @only_here.retain(it => it.draft != draft)
  is_saved = Storage.set(:local, key_of(draft), "{entry.rank}")
  if is_saved { @saved.push(entry) } else { @only_here.push(entry) }
}

pub fn remove(label: Label) {
  for entry in read_entries() {
    if entry.draft.label == label { _ = Storage.set(:local, key_of(entry.draft), none) }
  }

  @only_here.retain(entry => entry.draft.label != label)
  @saved = read_entries()
}

// If it has given a bowl away, this tab's unsaved piece goes too.
fn hear_other_tab() {
  entries = read_entries()
  for before in @saved {
    if not entries.any(entry => entry.draft == before.draft) {
      pieces.forget_unsaved(before.draft.label)
    }
  }

  @saved = entries
}

fn key_of(draft: Draft) -> Text { "kiln/{draft.label.name()}/{draft.order}" }

fn read_entries() -> List<Entry> { Storage.keys(:local).filter_map(key => entry_at(key)) }

fn entry_at(key: Str) -> Entry? {
  (name, order) = (try key.strip_prefix("kiln/")).cut('/')
  draft = Draft { label: try Label.from_name(name), order: try Size.of(try order?.to_int()) }

  // One whose rank is damaged counts as the oldest.
  Entry { draft, rank: Storage.get(:local, key)?.parse_digits_max(10, 1 << 40) else 0 }
}
