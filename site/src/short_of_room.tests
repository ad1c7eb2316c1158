// Finished pieces, while the browser is short of room.
import random
import test_tabs { BrowserTab, css }
import ./bowls { Bowl }
import ./collection { Collection }
import ./helpers {
  agree, captions, fire_bowl, follow, give_away, go_to, half_finished, kiln_bowls, kiln_captions,
  open_game, question, tally, wait_for_kiln, warnings, way_for,
}
import ./kiln/firing
import ./kiln/label { Label, Number }
import ./ways { way_of }

with test_tabs

// Chromium keeps this many characters for a site, counting the keys.
const quota = 5 * 1024 * 1024

// The default is room for a short try, and not for a piece.
fn leave_room(tab: BrowserTab, characters: Int = 3000) {
  make_ample_room(tab)
  used = tab.stored_keys(:local).sum(key => key.size + (tab.stored(:local, key)?.size else 0))
  tab.store(:local, "other", "x".repeat(quota - used - "other".size - characters))
}

fn make_ample_room(tab: BrowserTab) { tab.store(:local, "other", none) }

fn finish(tab: BrowserTab, bowl: Bowl) {
  go_to(tab, bowl)
  follow(tab, way_of(bowl))
  if tab.is_visible("Dismiss") { tab.click("Dismiss") }
}

fn finish_easy_7(tab: BrowserTab) {
  fire_bowl(tab, :easy, 7)
  follow(tab, way_for("easy-7"))
}

const frost_warning = "First Frost isn't saved. This browser couldn't save the finished piece, so a reload would lose it."

test "the card names every piece that isn't saved, and their tries outlast a reload" {
  set_time_limit(3m)
  tab = open_game(is_calm: true)
  leave_room(tab)
  finish(tab, :first_frost)
  finish(tab, :four_winds)
  warning = "First Frost and Four Winds aren't saved. This browser couldn't save the finished pieces, so a reload would lose them."
  expect warnings(tab) == [warning] and captions(tab)[..2] == ["flawless", "flawless"]
  go_to(tab, :rapids)
  expect warnings(tab) == [warning]

  tab.reload()
  go_to(tab, :four_winds)
  expect captions(tab)[1] == "5 flowers" and tally(tab) == ["3 of 5", "3 (4 is flawless)"]
  expect half_finished(tab) == ["First Frost: 1 crack", "Four Winds: 3 cracks"]
}

test "the same goes for a kiln bowl" {
  set_time_limit(3m)
  tab = open_game(is_calm: true)
  leave_room(tab)
  finish_easy_7(tab)
  expect warnings(tab) == [frost_warning.replace("First Frost", "Easy 7")]
  expect kiln_captions(tab) == ["flawless"]
  tab.reload()
  wait_for_kiln(tab)
  expect kiln_captions(tab) == ["5 flowers"] and tally(tab) == ["3 of 5", "3 (4 is flawless)"]
}

test "once there's room, an unsaved piece joins what another tab has saved" {
  set_time_limit(3m)
  one = open_game(is_calm: true)
  leave_room(one)
  finish(one, :first_frost)
  make_ample_room(one)
  other = open_game(is_calm: true)
  finish(other, :four_winds)
  other.close()
  finish(one, :still_pond)
  for _ in 0..2 {
    expect captions(one)[..4] == ["flawless", "flawless", "7 flowers", "flawless"]
    expect one.is_visible("3 of 9 finished") and warnings(one) == [] and half_finished(one) == []
    one.reload()
  }
}

test "giving a bowl away makes room for an unsaved piece" {
  set_time_limit(3m)
  tab = open_game(is_calm: true)
  finish_easy_7(tab)
  leave_room(tab)
  finish(tab, :first_frost)
  expect warnings(tab) == [frost_warning]
  give_away(tab, "Easy 7")
  expect warnings(tab) == []
  tab.reload()
  expect captions(tab)[0] == "flawless" and kiln_bowls(tab) == []
}

fn easy(number: Number) -> Bowl { :kiln(firing.fire(Label { grade: :easy, number }).draft) }

fn saved_try(tab: BrowserTab, bowl: Bowl) -> Text? { tab.stored(:local, "try/{bowl.name()}") }

// This takes over all but the last crack, which is quick. Returns the try that was then saved.
fn finish_quickly(tab: BrowserTab, bowl: Bowl) -> Text? {
  if bowl.label() is some(label) { fire_bowl(tab, :easy, label.number) } else { go_to(tab, bowl) }
  for key in ["s", "t"] { tab.press(key) }
  if tab.is_visible(question) { agree(tab) }
  before = saved_try(tab, bowl)
  way = if bowl is :kiln(_) { way_for(bowl.name()) } else { way_of(bowl) }
  follow(tab, way[way.size - 1..])
  before
}

fn is_saved(tab: BrowserTab, bowl: Bowl) -> Bool {
  text = tab.stored(:local, if bowl is :kiln(_) { "kiln_pieces" } else { "shelf" })
  Collection.read(text else return false)?.piece_of(bowl) is not none
}

fn is_shown(tab: BrowserTab, bowl: Bowl) -> Bool {
  tab.count(css(".finished[aria-label^='{bowl.title()},']")) == 1
}

type Step = finish(Bowl) | give_away(Bowl) | crack | start_over | switch_room

// The last two bowls are from the kiln.
fn random_step(edit rng: random.Rng, bowls: [Bowl]) -> Step {
  match rng.below(12) {
    0..=5 => :finish(bowls[rng.below(4)])
    6 | 7 => :give_away(bowls[2 + rng.below(2)])
    8 => :crack
    9 => :start_over
    else => :switch_room
  }
}

test "whatever two tabs do, a piece is saved or named, and keeps its try until it's saved" {
  set_time_limit(10m)
  bowls = [Bowl.first_frost, Bowl.four_winds, easy(7), easy(8)]
  tabs = [open_game(is_calm: true), open_game(is_calm: true)]
  var rng = random.new(each(10, 19)), has_room = false
  leave_room(tabs[0])

  // Which tab has finished which bowl, and the try that was saved until then.
  var finished = Map<(Int, Bowl), Text?>()
  for _ in 0..16 {
    (at, step) = (rng.below(2), random_step(edit rng, bowls))
    tab = tabs[at]
    match step {
      :finish(bowl) => finished[(at, bowl)] = finish_quickly(tab, bowl)
      :give_away(bowl) => {
        if not kiln_bowls(tab).has(bowl.title()) { continue }
        give_away(tab, bowl.title())
        finished.retain((key, _) => key.1 != bowl)
      }
      :crack => {
        go_to(tab, :rapids)
        tab.press("r")
        follow(tab, way_of(:rapids)[..1])
      }
      :start_over => tab.press("r")
      :switch_room => {
        if has_room { leave_room(tab) } else { make_ample_room(tab) }
        has_room = not has_room
      }
    }

    if has_room and step is :finish(_) | :give_away(_) | :crack { expect warnings(tab) == [] }
    for i, seen in tabs {
      for bowl in bowls {
        is_named = warnings(seen).join(" ").contains(bowl.title())
        if finished.get((i, bowl)) is some(before) {
          expect is_shown(seen, bowl)
          expect is_saved(seen, bowl) or (is_named and saved_try(seen, bowl) == before)
        } else {
          expect is_shown(seen, bowl) == is_saved(seen, bowl) and not is_named
        }
      }
    }
  }
}
