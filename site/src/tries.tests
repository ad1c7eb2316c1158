// Half-finished bowls through a reload.
import random
import test_tabs { BrowserTab, becomes_true, css, wait }
import ./attempt { Attempt }
import ./rules/game { Game }
import ./rules/move { Leg }
import ./rules/vector { Vector, xy }
import ./helpers {
  advice, anywhere, brightness, captions, crack, cracks, cracks_on, finish_first_bowl, follow,
  go_to, is_running, last_branch, open_game, point, press, saved_piece, saved_shelf,
  start_unsteered, tally, title, unsteered_game, wait_for_ending, warnings, wasted_branch, way_of,
  west,
}

with test_tabs

test "a half-finished bowl outlasts a reload, until it's finished" {
  set_time_limit(120s)
  tab = open_game()
  crack(tab, west)
  crack(tab, wasted_branch)
  tab.reload()
  expect tally(tab) == ["1 of 3", "2 (2 is flawless)"]
  expect advice(tab).starts_with("It stalled at a flower")
  tab.click("Undo")
  expect tally(tab) == ["1 of 3", "1 (2 is flawless)"]
  tab.reload()
  crack(tab, last_branch)
  expect advice(tab).starts_with("Flawless!")
  tab.reload()
  expect title(tab) == "Four Winds" and captions(tab)[0] == "flawless"
  go_to(tab, :first_frost)
  expect advice(tab).starts_with("Flawless!")
}

test "each bowl keeps its own try, and the page opens on the last that was chosen" {
  set_time_limit(120s)
  tab = open_game()
  crack(tab, west)
  go_to(tab, :rapids)
  crack(tab, west)
  tab.reload()
  expect title(tab) == "Rapids" and tally(tab) == ["0 of 6", "1 (5 is flawless)"]
  go_to(tab, :first_frost)
  expect tally(tab) == ["1 of 3", "1 (2 is flawless)"]

  press(tab, last_branch)
  wait(500ms)
  expect is_running(tab)
  tab.reload()
  expect title(tab) == "First Frost" and tally(tab) == ["1 of 3", "1 (2 is flawless)"]
  tab.click("Start over")
  tab.reload()
  expect title(tab) == "First Frost" and tally(tab) == ["0 of 3", "0 (2 is flawless)"]
}

test "if the last bowl has no cracks, the page opens on the first that's unfinished" {
  tab = open_game()
  crack(tab, west)
  go_to(tab, :rapids)
  tab.reload()
  expect title(tab) == "First Frost" and tally(tab) == ["1 of 3", "1 (2 is flawless)"]
}

test "a new try at a bowl that's on the shelf is saved too, and leaves its piece alone" {
  set_time_limit(120s)
  tab = open_game()
  finish_first_bowl(tab)
  shelf = tab.stored(:local, "shelf")
  tab.click("Start over")
  crack(tab, west)
  tab.reload()
  expect title(tab) == "First Frost" and tally(tab) == ["1 of 3", "1 (2 is flawless)"]
  expect captions(tab)[0] == "flawless" and tab.stored(:local, "shelf") == shelf
}

test "two tabs on different bowls lose nothing, and a damaged try costs no other" {
  set_time_limit(120s)
  (one, other) = (open_game(), open_game())
  go_to(other, :rapids)

  // Both cracks run at once.
  press(one, west)
  crack(other, west)
  expect becomes_true(30s, () => not is_running(one))
  third = open_game()
  expect cracks_on(third, "First Frost") == "1" and cracks_on(third, "Rapids") == "1"

  third.store(:local, "try/rapids", "damaged")
  fourth = open_game()
  expect cracks_on(fourth, "Rapids") == "0" and cracks_on(fourth, "First Frost") == "1"

  // The tab that made it still has it.
  go_to(other, :four_winds)
  expect cracks_on(other, "Rapids") == "1"
}

test "on the same bowl the later save wins, but never changes the try on a table" {
  set_time_limit(120s)
  one = open_game()
  crack(one, west)
  other = open_game()
  crack(other, wasted_branch)
  expect cracks(one) == "1" and cracks_on(one, "First Frost") == "1"

  // Leaving a bowl saves nothing, even in the middle of a crack.
  press(one, last_branch)
  go_to(one, :rapids)
  expect cracks_on(one, "First Frost") == "2"

  one.click("Start over")
  expect cracks(other) == "2"
  other.reload()
  expect title(other) == "First Frost" and cracks(other) == "0"
}

test "a try that another tab has finished doesn't come back" {
  set_time_limit(120s)
  one = open_game()
  crack(one, west)
  other = open_game()
  go_to(one, :rapids)
  crack(other, last_branch)
  go_to(one, :first_frost)
  expect advice(one).starts_with("Flawless!")
}

fn damaged_tries() -> List<Text> {
  finishing = unsteered_game(:first_frost, [west, last_branch]).moves
  first = finishing[0]
  endless = Leg { steering: :along(0.0 / 0.0), strides: 1 << 50 }
  [
    "",
    `{"moves": 7}`,
    text_of([first]).first_bytes(20),
    text_of([first, Move { aim: first.aim }]),
    text_of([Move { ..first, legs: [endless] }]),
    text_of(finishing),
    text_of(finishing + [first]),
  ]
}

test "a damaged try is dropped, and costs no other try and no piece" {
  set_time_limit(120s)
  tab = open_game()
  shelf = saved_shelf([saved_piece(:first_frost, 3)])
  tab.store(:local, "shelf", shelf)
  tab.store(:local, "try/rapids", text_of(unsteered_game(:rapids, [west]).moves))
  for damaged in damaged_tries() {
    tab.store(:local, "try/first_frost", damaged)
    tab.reload()
    go_to(tab, :first_frost)
    expect advice(tab).starts_with("Finished in 3 cracks")
    expect tab.stored(:local, "try/first_frost") is none and tab.stored(:local, "shelf") == shelf
  }

  expect cracks_on(tab, "Rapids") == "1"
}

test "a try that can't be read gives up its room, even if its bowl is never chosen" {
  tab = open_game()
  tab.store(:local, "try/nautilus", "damaged")
  tab.reload()
  expect tab.stored(:local, "try/nautilus") is none
}

test "if a try can't be saved, the page says so until it is, and play goes on" {
  set_time_limit(120s)
  tab = open_game()
  crack(tab, west)
  expect warnings(tab) == []
  tab.set_storage_full(true)
  crack(tab, wasted_branch)
  warning = "This browser couldn't save First Frost. You can play on, but a reload may lose cracks."
  expect warnings(tab) == [warning]

  // The older try that did get saved doesn't take this one's place.
  go_to(tab, :rapids)
  expect warnings(tab) == [warning] and cracks_on(tab, "First Frost") == "2"

  tab.set_storage_full(false)
  crack(tab, xy(37.0, 8.0))
  expect warnings(tab) == []
  tab.reload()
  expect cracks(tab) == "3"
}

test "the card names each bowl whose try couldn't be saved, until that bowl's next save works" {
  set_time_limit(120s)
  tab = open_game(is_calm: true)
  tab.set_storage_full(true)
  for bowl in [Bowl.rapids, Bowl.first_frost] {
    go_to(tab, bowl)
    follow(tab, way_of(bowl)[..1])
  }

  warning = "This browser couldn't save First Frost or Rapids. You can play on, but a reload may lose cracks."
  expect warnings(tab) == [warning]
  tab.set_storage_full(false)
  go_to(tab, :rapids)
  follow(tab, way_of(:rapids)[1..2])
  expect warnings(tab) == [warning.replace(" or Rapids", "")]
  tab.reload()
  expect cracks_on(tab, "Rapids") == "2" and cracks_on(tab, "First Frost") == "0"
}

fn steer_by_pointer(tab: BrowserTab, aim: Vector, targets: [Vector]) {
  press(tab, aim)
  for target in targets {
    wait(500ms)
    point(tab, target)
  }

  expect becomes_true(30s, () => not is_running(tab))
}

fn steer_by_keys(tab: BrowserTab, aim: Vector, keys: [Str]) {
  start_unsteered(tab, aim)
  for key in keys {
    wait(400ms)
    tab.key_down(key)
    wait(300ms)
    tab.key_up(key)
  }

  expect becomes_true(30s, () => not is_running(tab))
}

fn moves_saved_by(tab: BrowserTab, bowl: Bowl) -> List<Move> {
  text = tab.stored(:local, key_of(bowl)) else panic("no try is saved")
  moves_in(text) else panic("the try can't be read")
}

// It's on and beside every line, once the picture has settled, with the arrow that's on offer.
fn brightness_along(tab: BrowserTab, lines: [List<Vector>]) -> List<Int> {
  point(tab, xy(0.0, 89.0))
  wait(6s)
  places = lines.flat_map(line => List.filled_by(8, i => line[i * (line.size - 1) / 7]))
  places.flat_map(
    it => [brightness(tab, it.x, it.y), brightness(tab, it.x + 3.0, it.y - 3.0)].list()
  )
}

test "curved cracks come back as they were, and the next runs as it would have" {
  set_time_limit(5m)
  played = open_game(is_calm: true)
  go_to(played, :night_bloom)
  steer_by_pointer(played, xy(-70.0, -25.0), [xy(-38.0, -8.0), xy(-10.0, 2.0), xy(40.0, -25.0)])
  steer_by_keys(played, xy(-40.0, 0.0), ["right", "down"])
  steer_by_pointer(played, xy(-35.0, -25.0), [xy(-20.0, -40.0), xy(10.0, -45.0)])
  steer_by_keys(played, xy(0.0, 10.0), ["left", "right"])
  steer_by_pointer(played, xy(-45.0, 20.0), [xy(-70.0, 35.0), xy(-60.0, 50.0)])
  moves = moves_saved_by(played, :night_bloom)
  expect moves.size == 5 and moves.all(move => move.legs.size > 1)
  expect moves[1].legs.any(leg => leg.steering is :along(_))

  // This tab has only what was saved, and the first has never been reloaded.
  reloaded = open_game(is_calm: true)
  var sixth = List<List<Move>>()
  for tab in [played, reloaded] {
    start_unsteered(tab, xy(20.0, 20.0))
    wait_for_ending(tab)
    sixth.push(moves_saved_by(tab, :night_bloom))
  }

  expect sixth[0] == sixth[1] and sixth[0].size == 6
  expect tally(reloaded) == tally(played) and advice(reloaded) == advice(played)
  lines = Attempt.replayed(:night_bloom, sixth[0])?.game.lines() else panic("it can't be replayed")
  (seen, seen_again) = (brightness_along(played, lines), brightness_along(reloaded, lines))
  for i, level in seen { expect (seen_again[i] - level).abs() <= 2 }
}

// This runs until no branch is left, with new steering for every stride. Of 300 such games on the
// five busiest bowls, none had more cracks than this one's 61, or a tenth more strides.
fn longest_try() -> Game {
  var rng = random.new(7), game = Game(Bowl.sweethearts.design())
  while game.start(anywhere(edit rng)) {
    while game.run(0.004, :toward(anywhere(edit rng))) is none {}
  }

  game
}

// A site has about 5 MB, which is 2.5 million characters where each takes two bytes.
test "nine of the longest tries would leave room for nine pieces as long" {
  game = longest_try()
  try_size = text_of(game.moves).size
  piece_size = game.lines().sum(line => line.size) * `{"x":-800,"y":-800},`.size
  expect moves_in(text_of(game.moves)) == game.moves and 9 * (try_size + piece_size) < 2_500_000
}

test "after a reload, Undo takes back 60 cracks one at a time, and no more" {
  set_time_limit(5m)
  tab = open_game()
  tab.store(:local, "try/sweethearts", text_of(longest_try().moves))
  tab.reload()
  expect cracks_on(tab, "Sweethearts") == "61"
    and advice(tab).starts_with("No line has the tension")
  for undone in 1..=60 {
    tab.click("Undo")
    expect cracks(tab) == "{61 - undone}"
  }

  expect tab.is_disabled("Undo")
}
