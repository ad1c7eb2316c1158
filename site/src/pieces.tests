// Finished pieces, while the browser is short of room.
import test_tabs { BrowserTab, css }
import ./bowls { Bowl }
import ./helpers {
  captions, fire_bowl, follow, give_away, go_to, half_finished, kiln_bowls, kiln_captions,
  open_game, tally, wait_for_kiln, warnings, way_for,
}
import ./ways { way_of }

with test_tabs

// Chromium keeps this many characters for a site, counting the keys.
const quota = 5 * 1024 * 1024

// The default is room for a short try, and not for a piece.
fn leave_room(tab: BrowserTab, characters: Int = 3000) {
  make_ample_room(tab)
  used = tab.stored_keys(:local).sum(key => key.size + (tab.stored(:local, key)?.size else 0))
  tab.store(:local, "other", "x".repeat(quota - used - "other".size - characters))
}

fn make_ample_room(tab: BrowserTab) { tab.store(:local, "other", none) }

fn finish(tab: BrowserTab, bowl: Bowl) {
  go_to(tab, bowl)
  follow(tab, way_of(bowl))
  if tab.is_visible("Dismiss") { tab.click("Dismiss") }
}

fn finish_easy_7(tab: BrowserTab) {
  fire_bowl(tab, :easy, 7)
  follow(tab, way_for("easy-7"))
}

const frost_warning = "First Frost isn't saved. This browser couldn't save the finished piece, so a reload would lose it."

test "the card names every piece that isn't saved, and their tries outlast a reload" {
  set_time_limit(3m)
  tab = open_game(is_calm: true)
  leave_room(tab)
  finish(tab, :first_frost)
  finish(tab, :four_winds)
  warning = "First Frost and Four Winds aren't saved. This browser couldn't save the finished pieces, so a reload would lose them."
  expect warnings(tab) == [warning] and captions(tab)[..2] == ["flawless", "flawless"]
  go_to(tab, :rapids)
  expect warnings(tab) == [warning]

  tab.reload()
  go_to(tab, :four_winds)
  expect captions(tab)[1] == "5 flowers" and tally(tab) == ["3 of 5", "3 (4 is flawless)"]
  expect half_finished(tab) == ["First Frost: 1 crack", "Four Winds: 3 cracks"]
}

test "the same goes for a kiln bowl" {
  set_time_limit(3m)
  tab = open_game(is_calm: true)
  leave_room(tab)
  finish_easy_7(tab)
  expect warnings(tab) == [frost_warning.replace("First Frost", "Easy 7")]
  expect kiln_captions(tab) == ["flawless"]
  tab.reload()
  wait_for_kiln(tab)
  expect kiln_captions(tab) == ["5 flowers"] and tally(tab) == ["3 of 5", "3 (4 is flawless)"]
}

test "once there's room, an unsaved piece joins what another tab has saved" {
  set_time_limit(3m)
  one = open_game(is_calm: true)
  leave_room(one)
  finish(one, :first_frost)
  make_ample_room(one)
  other = open_game(is_calm: true)
  finish(other, :four_winds)
  other.close()
  finish(one, :still_pond)
  for _ in 0..2 {
    expect captions(one)[..4] == ["flawless", "flawless", "7 flowers", "flawless"]
    expect one.is_visible("3 of 9 finished") and warnings(one) == [] and half_finished(one) == []
    one.reload()
  }
}

test "giving a bowl away makes room for an unsaved piece" {
  set_time_limit(3m)
  tab = open_game(is_calm: true)
  finish_easy_7(tab)
  leave_room(tab)
  finish(tab, :first_frost)
  expect warnings(tab) == [frost_warning]
  give_away(tab, "Easy 7")
  expect warnings(tab) == []
  tab.reload()
  expect captions(tab)[0] == "flawless" and kiln_bowls(tab) == []
}
