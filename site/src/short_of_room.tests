// Finished pieces, while the browser is short of room.
import random
import test_tabs { BrowserTab, css }
import ./bowls { Bowl }
import ./collection { Collection }
import ./helpers {
  advice, agree, captions, crack, finish_with_a_wasted_crack, fire_bowl, follow, give_away, go_to,
  half_finished, kiln_bowls, kiln_captions, open_game, press, question, saved_piece, saved_shelf,
  tally, title, wait_for_kiln, warnings, way_for, way_of, west,
}
import ./kiln/firing
import ./kiln/label { Label, Number }

with test_tabs

// Chromium keeps this many characters for a site, counting the keys.
const quota = 5 * 1024 * 1024

fn room_used(tab: BrowserTab) -> Int {
  tab.stored_keys(:local).sum(key => key.size + (tab.stored(:local, key)?.size else 0))
}

// The default is room for a short try, and not for a piece.
fn leave_room(tab: BrowserTab, characters: Int = 3000) {
  make_ample_room(tab)
  tab.store(:local, "other", "x".repeat(quota - room_used(tab) - "other".size - characters))
}

fn make_ample_room(tab: BrowserTab) { tab.store(:local, "other", none) }

fn easy(number: Number) -> Bowl { :kiln(firing.fire(Label { grade: :easy, number }).draft) }

fn saved_try(tab: BrowserTab, bowl: Bowl) -> Text? { tab.stored(:local, "try/{bowl.name()}") }

// Finishes a bowl by its way, and returns the try that was saved before the last crack. The others
// are taken over, which is quick, unless they're to be played by hand.
fn finish(tab: BrowserTab, bowl: Bowl, by_hand: Bool = false) -> ignorable Text? {
  if bowl is :kiln(it) { fire_bowl(tab, :easy, it.label.number) } else { go_to(tab, bowl) }
  way = way_of(bowl)
  if by_hand {
    follow(tab, way[..way.size - 1])
  } else {
    for key in ["s", "t"] { tab.press(key) }
    if tab.is_visible(question) { agree(tab) }
  }

  before = saved_try(tab, bowl)
  follow(tab, way[way.size - 1..])
  before
}

const frost_warning = "First Frost isn't saved. This browser couldn't save the finished piece, so a reload would lose it."

test "the card names every piece that isn't saved, and their tries outlast a reload" {
  set_time_limit(3m)
  tab = open_game(is_calm: true)
  leave_room(tab)
  finish(tab, :first_frost, by_hand: true)
  finish(tab, :four_winds, by_hand: true)
  warning = "First Frost and Four Winds aren't saved. This browser couldn't save the finished pieces, so a reload would lose them."
  expect warnings(tab) == [warning] and captions(tab)[..2] == ["flawless", "flawless"]
  go_to(tab, :rapids)
  expect warnings(tab) == [warning]

  tab.reload()
  go_to(tab, :four_winds)
  expect captions(tab)[1] == "5 flowers" and tally(tab) == ["3 of 5", "3 (4 is flawless)"]
  expect half_finished(tab) == ["First Frost: 1 crack", "Four Winds: 3 cracks"]
}

test "the card names a kiln bowl's piece that isn't saved, and its try outlasts a reload" {
  set_time_limit(3m)
  tab = open_game(is_calm: true)
  leave_room(tab)
  finish(tab, easy(7), by_hand: true)
  expect warnings(tab) == [frost_warning.replace("First Frost", "Easy 7")]
  expect kiln_captions(tab) == ["flawless"]
  tab.reload()
  wait_for_kiln(tab)
  expect kiln_captions(tab) == ["5 flowers"] and tally(tab) == ["3 of 5", "3 (4 is flawless)"]
}

test "once there's room, an unsaved piece joins what another tab has saved" {
  set_time_limit(3m)
  one = open_game(is_calm: true)
  leave_room(one)
  finish(one, :first_frost, by_hand: true)
  make_ample_room(one)
  other = open_game(is_calm: true)
  finish(other, :four_winds, by_hand: true)
  other.close()
  finish(one, :still_pond, by_hand: true)
  for _ in 0..2 {
    expect captions(one)[..4] == ["flawless", "flawless", "7 flowers", "flawless"]
    expect one.is_visible("3 of 9 finished") and warnings(one) == [] and half_finished(one) == []
    one.reload()
  }
}

test "giving a bowl away makes room for an unsaved piece" {
  set_time_limit(3m)
  tab = open_game(is_calm: true)
  finish(tab, easy(7), by_hand: true)
  leave_room(tab)
  finish(tab, :first_frost, by_hand: true)
  expect warnings(tab) == [frost_warning]
  give_away(tab, "Easy 7")
  expect warnings(tab) == []
  tab.reload()
  expect captions(tab)[0] == "flawless" and kiln_bowls(tab) == []
}

fn is_saved(tab: BrowserTab, bowl: Bowl) -> Bool {
  text = tab.stored(:local, if bowl is :kiln(_) { "kiln_pieces" } else { "shelf" })
  Collection.read(text else return false)?.piece_of(bowl) is not none
}

fn is_shown(tab: BrowserTab, bowl: Bowl) -> Bool {
  tab.count(css(".finished[aria-label^='{bowl.title()},']")) == 1
}

test "a piece that needs its own try's room is saved, and one that needs more leaves the try" {
  set_time_limit(3m)
  bowl = if each(false, true) { easy(7) } else { Bowl.four_winds }
  roomy = open_game(is_calm: true, browser: "roomy")
  finish(roomy, bowl)
  needed = room_used(roomy)
  roomy.close()

  // Stet keeps a key of its own, which a test can't see. It takes about half of these 200.
  for spare in [200, -1] {
    tab = open_game(is_calm: true, browser: "tight {spare}")
    leave_room(tab, needed + spare - room_used(tab))
    before = finish(tab, bowl)
    fits = spare > 0
    expect is_saved(tab, bowl) == fits and warnings(tab).is_empty() == fits
    expect (before?.size else 0) > 220 and (saved_try(tab, bowl) == before) == not fits
    tab.close()
  }
}

test "an unsaved piece is on display like any other, and its try isn't lost without a question" {
  set_time_limit(3m)
  tab = open_game(is_calm: true)
  leave_room(tab)
  before = finish(tab, :four_winds)
  go_to(tab, :rapids)
  go_to(tab, :four_winds)
  expect advice(tab).starts_with("Flawless!") and half_finished(tab) == []
  tab.press("r")
  press(tab, west)
  for key in ["z", "s", "t"] { tab.press(key) }
  expect tab.has_text(question, "your 3 cracks") and saved_try(tab, :four_winds) == before
}

test "Start over leaves an unsaved piece's try, until a new try has a crack" {
  set_time_limit(3m)
  (new_cracks, alone, cracks) = each((0, "3 of 5", 3), (1, "1 of 5", 1))
  tab = open_game(is_calm: true)
  leave_room(tab)
  finish(tab, :four_winds, by_hand: true)
  tab.press("r")
  follow(tab, way_of(:four_winds)[..new_cracks])
  expect warnings(tab) == [frost_warning.replace("First Frost", "Four Winds")]
  tab.reload()
  expect title(tab) == "Four Winds" and captions(tab)[1] == "5 flowers"
  expect tally(tab) == [alone, "{cracks} (4 is flawless)"]
}

test "a piece that's saved late leaves a new try alone, whichever tab made that" {
  set_time_limit(3m)
  tab = open_game(is_calm: true)
  leave_room(tab)
  finish(tab, :four_winds)
  maker = if each(false, true) { open_game(is_calm: true) } else { tab }
  maker.press("r")
  follow(maker, way_of(:four_winds)[..1])
  make_ample_room(tab)
  go_to(tab, :rapids)
  follow(tab, way_of(:rapids)[..1])
  expect warnings(tab) == []
  tab.reload()
  expect captions(tab)[1] == "flawless"
  expect half_finished(tab) == ["Four Winds: 1 crack", "Rapids: 1 crack"]
}

test "a piece that's saved late is kept only if it has no more cracks than another tab's" {
  set_time_limit(3m)
  (others, best) = each((2, "flawless"), (4, "3 cracks"))
  tab = open_game(is_calm: true)
  leave_room(tab)
  finish_with_a_wasted_crack(tab)
  expect warnings(tab) == [frost_warning]
  make_ample_room(tab)
  tab.store(:local, "shelf", saved_shelf([saved_piece(:first_frost, others)]))
  go_to(tab, :rapids)
  follow(tab, way_of(:rapids)[..1])
  expect warnings(tab) == []
  tab.reload()
  expect captions(tab)[0] == best and half_finished(tab) == ["Rapids: 1 crack"]
}

test "an unsaved piece that's given away, in either tab, never comes back" {
  set_time_limit(3m)
  tab = open_game(is_calm: true)
  leave_room(tab)
  finish(tab, easy(7))
  give_away(if each(false, true) { open_game(is_calm: true) } else { tab }, "Easy 7")
  expect warnings(tab) == [] and kiln_bowls(tab) == []
  make_ample_room(tab)
  finish(tab, easy(8))
  tab.reload()
  expect kiln_bowls(tab) == ["Easy 8"]
}

test "if the browser refuses every write, the page says so, and catches up once it can" {
  set_time_limit(3m)
  tab = open_game(is_calm: true)
  finish(tab, easy(7))
  tab.set_storage_full(true)
  give_away(tab, "Easy 7")
  expect tab.has_text(css(".toast"), "a reload may bring the bowl back")
  for bowl in [easy(8), Bowl.four_winds, Bowl.first_frost] { finish(tab, bowl) }
  expect warnings(tab).map(it => Text(it.cut('.').0))
    == ["First Frost, Four Winds and Easy 8 aren't saved"]
  tab.set_storage_full(false)
  go_to(tab, :rapids)
  follow(tab, way_of(:rapids)[..1])
  expect warnings(tab) == []
  tab.reload()
  expect tab.is_visible("2 of 9 finished") and half_finished(tab) == ["Rapids: 1 crack"]
  expect kiln_bowls(tab) == ["Easy 8"] and kiln_captions(tab) == ["flawless"]
}

test "a shelf that can't be read is put aside before a piece is saved over it" {
  tab = open_game(is_calm: true)
  tab.store(:local, "shelf", "damaged")
  finish(tab, :first_frost)
  expect is_saved(tab, :first_frost) and tab.stored(:local, "shelf.unread") == "damaged"
}

type Errand = finish(Bowl) | give_away(Bowl) | crack | start_over | switch_room

// The last two bowls are from the kiln.
fn random_errand(edit rng: random.Rng, bowls: [Bowl]) -> Errand {
  match rng.below(12) {
    0..=5 => :finish(bowls[rng.below(4)])
    6 | 7 => :give_away(bowls[2 + rng.below(2)])
    8 => :crack
    9 => :start_over
    else => :switch_room
  }
}

test "whatever two tabs do, a piece is saved or named, and keeps its try until it's saved" {
  set_time_limit(10m)
  bowls = [Bowl.first_frost, Bowl.four_winds, easy(7), easy(8)]
  tabs = [open_game(is_calm: true), open_game(is_calm: true)]
  var rng = random.new(each(10, 19)), has_room = false
  leave_room(tabs[0])

  // Which tab has finished which bowl, and the try that was saved until then.
  var finished = Map<(Int, Bowl), Text?>()
  for _ in 0..16 {
    (at, errand) = (rng.below(2), random_errand(edit rng, bowls))
    tab = tabs[at]
    match errand {
      :finish(bowl) => finished[(at, bowl)] = finish(tab, bowl)
      :give_away(bowl) => {
        if not kiln_bowls(tab).has(bowl.title()) { continue }
        give_away(tab, bowl.title())
        finished.retain((key, _) => key.1 != bowl)
      }
      :crack => {
        go_to(tab, :rapids)
        tab.press("r")
        follow(tab, way_of(:rapids)[..1])
      }
      :start_over => tab.press("r")
      :switch_room => {
        if has_room { leave_room(tab) } else { make_ample_room(tab) }
        has_room = not has_room
      }
    }

    if has_room and errand is :finish(_) | :give_away(_) | :crack { expect warnings(tab) == [] }
    for i, seen in tabs {
      for bowl in bowls {
        is_named = warnings(seen).join(" ").contains(bowl.title())
        if finished.get((i, bowl)) is some(before) {
          expect is_shown(seen, bowl)
          expect is_saved(seen, bowl) or (is_named and saved_try(seen, bowl) == before)
        } else {
          expect is_shown(seen, bowl) == is_saved(seen, bowl) and not is_named
        }
      }
    }
  }
}
