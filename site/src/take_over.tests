// Taking over from Show me.
import test_tabs { BrowserTab, becomes_true, css, wait }
import ./bowls { Bowl }
import ./helpers {
  advice, agree, ask_kiln, brightness, canvas, captions, color, crack, finish_first_bowl, fire_bowl,
  follow, go_to, half_finished, is_dot, is_ring, is_running, is_watching, kiln_captions, open_game,
  pixel, question, saves, tally, title, wait_for_kiln, wasted_branch, way_of, west,
}
import ./rules/vector { Vector, polar, xy }
import ./rules/way { Stroke, played }

with test_tabs

// These wait until Show me is about to start this crack, or is running it.
fn watch_until_before(tab: BrowserTab, number: Int) { watch_until(tab, number, "press") }
fn watch_until_running(tab: BrowserTab, number: Int) { watch_until(tab, number, "lead") }

fn watch_until(tab: BrowserTab, number: Int, step: Str) {
  expect becomes_true(60s, () => {
    advice(tab).starts_with("You're watching. Crack {number} of") and advice(tab).contains(step)
  })
}

// Whether a dark line runs through the middle of each of the way's first cracks.
fn lines_seen(tab: BrowserTab, bowl: Bowl, count: Size) -> List<Bool> {
  lines = played(bowl.design(), way_of(bowl)[..count]).lines()
  lines.map(line => has_line_at(tab, line[line.size / 2], line[line.size / 2 + 2]))
}

fn has_line_at(tab: BrowserTab, place: Vector, further: Vector) -> Bool {
  across = polar(1.0, (further - place).angle() + 1.571)
  levels = [-2.0, -0.4, -0.2, 0.0, 0.2, 0.4, 2.0]
    .map(offset => place + across * offset)
    .map(it => brightness(tab, it.x, it.y))
  levels.any(level => level < min(levels[0], levels[6]) - 40)
}

test "the crack that has ended stays as the player's, who can go on to a flawless bowl" {
  set_time_limit(2m)
  tab = open_game()
  tab.resize(1280, 800)
  next = way_of(:first_frost)[1]
  tab.press("s")
  watch_until_before(tab, 2)
  wait(300ms)
  expect is_dot(tab, next.press) and is_ring(tab, next.lead)
  expect lines_seen(tab, :first_frost, 2) == [true, false]

  tab.press("t")
  expect tally(tab) == ["1 of 3", "1 (2 is flawless)"]
  expect advice(tab) == "It reached the rim. Press beside a line to branch."
  expect half_finished(tab) == ["First Frost: 1 crack"] and tab.is_visible("0 of 9 finished")
  wait(2s)
  expect not is_dot(tab, next.press) and not is_ring(tab, next.lead)
  expect lines_seen(tab, :first_frost, 2) == [true, false]

  follow(tab, [Stroke { press: xy(-2.0, 2.0), lead: xy(3.0, 30.0) }])
  expect tally(tab) == ["3 of 3", "2 (2 is flawless)"] and captions(tab)[0] == "flawless"
  expect tab.is_visible("1 of 9 finished") and half_finished(tab) == []
}

test "a running crack is left out, and the rest outlast a reload and are undone one at a time" {
  set_time_limit(3m)
  tab = open_game()
  go_to(tab, :rapids)
  tab.press("s")
  watch_until_running(tab, 4)
  wait(300ms)
  expect tally(tab) == ["3 of 6", "4 (5 is flawless)"]
  tab.click("Take over")
  if each(false, true) { tab.reload() }
  expect tally(tab) == ["3 of 6", "3 (5 is flawless)"] and not is_running(tab)
  tab.resize(1280, 800)
  wait(2s)
  expect lines_seen(tab, :rapids, 4) == [true, true, true, false]

  for figures in [["1 of 6", "2"], ["0 of 6", "1"], ["0 of 6", "0"]] {
    tab.press("z")
    expect tally(tab) == [figures[0], "{figures[1]} (5 is flawless)"]
  }

  wait(1s)
  expect lines_seen(tab, :rapids, 3) == [false, false, false] and tab.is_disabled("Undo")
}

test "a kiln bowl joins its shelf, and can be finished flawlessly after a reload" {
  set_time_limit(3m)
  tab = open_game()
  fire_bowl(tab, :easy, 7)
  tab.press("s")
  watch_until_before(tab, 3)
  tab.press("t")
  expect tally(tab) == ["1 of 5", "2 (4 is flawless)"]
  expect half_finished(tab) == ["Easy 7: 2 cracks"] and tab.address() == "/#easy-7"
  tab.reload()
  wait_for_kiln(tab)
  follow(tab, [
    Stroke { press: xy(15.0, 36.0), lead: xy(-71.0, 29.0) },
    Stroke { press: xy(4.0, -26.0), lead: xy(22.0, -73.0) },
  ])
  expect title(tab) == "Easy 7" and kiln_captions(tab) == ["flawless"]
}

test "it isn't offered until the first crack has ended, and Escape still keeps nothing" {
  set_time_limit(2m)
  tab = open_game()
  before = tab.screen()
  tab.press("t")
  expect tab.screen() == before and not tab.is_visible("Take over")
  tab.press("s")
  tab.press("t")
  watch_until_running(tab, 1)
  tab.press("t")
  expect is_watching(tab) and tab.is_disabled("Take over")
  watch_until_before(tab, 2)
  expect not tab.is_disabled("Take over")
  tab.press("escape")
  expect tally(tab) == ["0 of 3", "0 (2 is flawless)"]
  expect half_finished(tab) == [] and saves(tab) == []
}

fn is_in_window(tab: BrowserTab, target: Str, width: F64, height: F64) -> Bool {
  box = tab.bounding_box(target)
  0.0 <= box.x and box.x + box.width <= width and 0.0 <= box.y and box.y + box.height <= height
}

test "on a phone it can be tapped, and then the whole bowl is in view for a finger" {
  set_time_limit(2m)
  tab = open_game(has_touch: true, address: "/#easy-7")
  tab.resize(390, 800)
  wait_for_kiln(tab)
  tab.tap("Show me")
  watch_until_before(tab, 2)
  tab.tap("Back")
  expect not is_watching(tab) and tally(tab)[1] == "0 (4 is flawless)"

  // Any sooner, this would be dropped as the second half of a double tap.
  wait(1s)
  tab.tap("Show me")
  watch_until_before(tab, 2)
  expect is_in_window(tab, "Take over", 390.0, 800.0)
  expect not tab.overflows_horizontally(css("html"))

  tab.scroll_by(css(".card-of-bowl"), 0.0, 300.0)
  expect not is_in_window(tab, canvas, 390.0, 800.0)
  tab.tap("Take over")
  expect is_in_window(tab, canvas, 390.0, 800.0) and tally(tab)[1] == "1 (4 is flawless)"
  tab.finger_down(canvas, pixel(tab, 0.0), pixel(tab, 0.0))
  expect is_running(tab)
}

test "after a click on Take over, and any question, Space starts the next crack" {
  set_time_limit(2m)
  tab = open_game()
  has_own = each(false, true)
  if has_own { crack(tab, west) }
  tab.click("Show me")
  watch_until_before(tab, 2)
  tab.click("Take over")
  if has_own { agree(tab) }
  tab.press("space")
  expect is_running(tab) and tally(tab)[1] == "2 (2 is flawless)"
}

fn is_glowing(tab: BrowserTab) -> Bool {
  glaze = color(tab, -40.0, -40.0)
  glaze.r > glaze.g
}

test "the bowl isn't fired again under the player's hand, as it is for Show me and Back" {
  set_time_limit(2m)
  tab = open_game(is_calm: true)
  for (key, glows) in [
    ("s", true), ("escape", true), ("escape", false), ("s", true), ("t", false),
  ] {
    wait(2s)
    expect not is_glowing(tab)
    tab.press(key)
    wait(200ms)
    expect is_glowing(tab) == glows
  }
}

const last_crack_hint = "If you take over now, the last crack is left to you."

test "once Show me has finished the bowl, its last crack is left out, so watching earns no piece" {
  set_time_limit(2m)
  tab = open_game(is_calm: each(false, true))
  expect not tab.is_visible(last_crack_hint)
  tab.press("s")
  expect becomes_true(60s, () => tally(tab)[0] == "3 of 3")
  expect tab.is_visible(last_crack_hint)
  tab.press("t")
  tab.press("t")
  wait(1s)
  expect tally(tab) == ["1 of 3", "1 (2 is flawless)"] and not tab.is_visible(last_crack_hint)
  expect tab.is_visible("0 of 9 finished") and tab.stored(:local, "shelf") is none
  tab.reload()
  follow(tab, way_of(:first_frost)[1..])
  expect captions(tab)[0] == "flawless"
}

// Plays four cracks of Rapids, and presses T once Show me has ended one.
fn ask_over_four_cracks(tab: BrowserTab) {
  go_to(tab, :rapids)
  follow(tab, way_of(:rapids)[..4])
  expect tally(tab) == ["4 of 6", "4 (5 is flawless)"]
  tab.press("s")
  watch_until_before(tab, 2)
  tab.press("t")
  expect tab.has_text(question, "your 4 cracks") and tab.has_text(question, "reload makes it final")
}

test "over the player's own cracks it asks first, and Escape or Cancel changes nothing" {
  set_time_limit(3m)
  tab = open_game()
  ask_over_four_cracks(tab)
  before = saves(tab)
  wait(10s)
  if each(false, true) { tab.press("escape") } else { tab.click("Cancel") }
  expect not tab.is_visible(question) and saves(tab) == before
  expect advice(tab) == "You're watching. Crack 2 of 5: press at the gold number."
  watch_until_running(tab, 2)
  tab.reload()
  expect tally(tab) == ["4 of 6", "4 (5 is flawless)"]
}

test "Show me waits for the answer, and there's no question where the player has no cracks" {
  set_time_limit(3m)
  tab = open_game()
  ask_over_four_cracks(tab)
  wait(10s)
  agree(tab)
  expect tally(tab) == ["0 of 6", "1 (5 is flawless)"]
  tab.press("z")
  expect tally(tab) == ["0 of 6", "0 (5 is flawless)"]
  tab.press("z")
  expect tally(tab) == ["4 of 6", "4 (5 is flawless)"]

  go_to(tab, :first_frost)
  tab.press("s")
  watch_until_before(tab, 2)
  tab.press("t")
  expect not tab.is_visible(question) and tally(tab) == ["1 of 3", "1 (2 is flawless)"]
}

test "a link that's followed while it asks costs neither bowl a crack" {
  set_time_limit(2m)
  tab = open_game(is_calm: true)
  crack(tab, west)
  before = saves(tab)
  tab.press("s")
  tab.press("t")
  expect tab.is_visible(question)
  tab.visit("/#easy-7")
  wait_for_kiln(tab)
  expect title(tab) == "Easy 7" and not tab.is_visible(question) and saves(tab) == before
}

test "Undo leads back through bare glaze to the player's own try, with all its steps" {
  set_time_limit(2m)
  tab = open_game(is_calm: true)
  crack(tab, west)
  crack(tab, wasted_branch)
  own = saves(tab)
  tab.press("s")
  tab.press("t")
  agree(tab)
  expect half_finished(tab) == ["First Frost: 1 crack"]
  for count in [0, 2, 1, 0] {
    tab.click("Undo")
    expect tally(tab)[1] == "{count} (2 is flawless)" and (saves(tab) == own) == (count == 2)
  }

  expect tab.is_disabled("Undo")
}

test "over a piece, whether it's new or from the shelf, it begins a try and leaves the piece" {
  set_time_limit(2m)
  tab = open_game(is_calm: true)
  finish_first_bowl(tab)
  shelf = tab.stored(:local, "shelf")
  if each(false, true) { go_to(tab, :first_frost) }
  tab.press("s")
  tab.press("t")
  expect tally(tab) == ["1 of 3", "1 (2 is flawless)"]
  expect half_finished(tab) == ["First Frost: 1 crack"]
  tab.click("Undo")
  expect tally(tab)[1] == "0 (2 is flawless)" and tab.is_disabled("Undo")
  expect captions(tab)[0] == "flawless" and tab.stored(:local, "shelf") == shelf
}

test "it isn't offered while another bowl is being fired" {
  tab = open_game(is_calm: true)
  tab.press("s")
  ask_kiln(tab, :easy, "7")
  expect advice(tab) == "Firing Easy 7…" and tab.is_disabled("Take over")
  tab.press("t")
  wait_for_kiln(tab)
  expect title(tab) == "Easy 7" and saves(tab) == []
}

test "if the cracks can't be saved, the card says so, and play goes on" {
  tab = open_game(is_calm: true)
  tab.set_storage_full(true)
  tab.press("s")
  tab.press("t")
  expect tab.has_text(css(".card-of-bowl .alert"), "This browser couldn't save First Frost.")
  go_to(tab, :rapids)
  go_to(tab, :first_frost)
  expect tally(tab) == ["1 of 3", "1 (2 is flawless)"]
}

test "it asks before it replaces another tab's cracks, and is then a save like any other" {
  set_time_limit(2m)
  (one, other) = (open_game(), open_game())
  for tab in [one, other] { go_to(tab, :four_winds) }
  one.press("s")
  crack(other, west)
  watch_until_running(one, 3)
  one.press("t")
  expect one.has_text(question, "your 1 crack on Four Winds")
  agree(one)
  expect tally(other)[1] == "1 (4 is flawless)" and half_finished(other) == ["Four Winds: 2 cracks"]
  other.reload()
  expect tally(other) == tally(one) and advice(other) == advice(one)
}

test "the question counts the cracks on the table or in the saved try, whichever has more" {
  set_time_limit(3m)
  one = open_game(is_calm: true)
  go_to(one, :rapids)
  follow(one, way_of(:rapids)[..3])
  other = open_game(is_calm: true)
  expect title(other) == "Rapids" and tally(other) == tally(one)
  other.press("r")
  for key in ["s", "t"] { one.press(key) }
  expect one.has_text(question, "your 3 cracks")
  for _ in 0..2 { one.press("escape") }
  expect tally(one) == ["3 of 6", "3 (5 is flawless)"]

  follow(other, way_of(:rapids)[..4])
  for key in ["s", "t"] { one.press(key) }
  expect one.has_text(question, "your 4 cracks")
}

test "the help covers it" {
  tab = open_game()
  tab.press("?")
  expect tab.texts(css(".help p strong")).has("Take over")
  expect tab.has_text(css(".help dl"), "Take over from Show me")
}
