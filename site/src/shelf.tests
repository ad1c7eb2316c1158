import test_tabs { BrowserTab, becomes_true, css, wait }
import ./bowls { Bowl, nine }
import ./helpers {
  advice, canvas, captions, crack, finish_first_bowl, finish_with_a_wasted_crack, follow, go_to,
  half_finished, has_gold_near, is_running, last_branch, open_game, press, saved_piece, saved_shelf,
  tally, title, wasted_branch, way_of, west,
}

with test_tabs

test "an empty shelf lists every bowl, and any can be chosen" {
  tab = open_game()
  expect captions(tab) == [3, 5, 7, 5, 6, 8, 7, 10, 13].map(count => "{count} flowers")
  expect tab.is_visible("0 of 9 finished")
  tab.click("Nautilus, 10 flowers")
  expect title(tab) == "Nautilus" and tally(tab) == ["0 of 10", "0 (9 is flawless)"]
  expect tab.attribute("Nautilus, 10 flowers", "aria-current") == "true"
}

test "a finished bowl is still on the shelf after a reload, and can be looked at" {
  tab = open_game(is_calm: true)
  finish_first_bowl(tab)
  tab.reload()
  expect title(tab) == "Four Winds" and tab.is_visible("1 of 9 finished")

  tab.click("First Frost, flawless")
  wait(300ms)
  expect tally(tab) == ["3 of 3", "2 (2 is flawless)"] and has_gold_near(tab, -40.0, -4.75)
  press(tab, west)
  expect advice(tab).starts_with("Flawless!")
}

test "the shelf keeps the best of several tries" {
  set_time_limit(120s)
  tab = open_game()
  finish_with_a_wasted_crack(tab)
  expect captions(tab)[0] == "3 cracks"
  tab.click("Start over")
  expect tally(tab) == ["0 of 3", "0 (2 is flawless)"] and tab.is_disabled("Undo")
  finish_first_bowl(tab)
  expect captions(tab)[0] == "flawless"
  tab.click("Start over")
  finish_with_a_wasted_crack(tab)
  expect captions(tab)[0] == "flawless" and advice(tab).starts_with("Finished in 3 cracks")
}

test "two tabs share the shelf, and neither loses the other's better bowl" {
  set_time_limit(120s)
  (one, other) = (open_game(), open_game())
  crack(one, west)
  crack(other, west)
  crack(other, wasted_branch)

  // Both last cracks run at once, and the flawless bowl is finished first.
  press(one, last_branch)
  wait(300ms)
  crack(other, last_branch)
  expect advice(one).starts_with("Flawless!") and advice(other).starts_with("Finished in 3 cracks")
  expect captions(one)[0] == "flawless" and captions(other)[0] == "flawless"
}

test "Next bowl goes on to a fresh one" {
  tab = open_game()
  finish_first_bowl(tab)
  tab.click("Next bowl")
  expect title(tab) == "Four Winds" and tally(tab) == ["0 of 5", "0 (4 is flawless)"]
  expect tab.is_disabled("Undo")
}

test "once all nine are finished, the page opens on the first one's piece" {
  set_time_limit(5m)
  tab = open_game(is_calm: true)
  for bowl in nine {
    go_to(tab, bowl)
    for key in ["s", "t"] { tab.press(key) }
    way = way_of(bowl)
    follow(tab, way[way.size - 1..])
  }

  tab.reload()
  expect title(tab) == "First Frost" and advice(tab).starts_with("Flawless!")
  expect tab.is_visible("9 of 9 finished")
}

test "the first bowl follows the last, and Ctrl+Z undoes a crack as Z does" {
  tab = open_game(is_calm: true)
  go_to(tab, :night_bloom)
  tab.press("n")
  follow(tab, way_of(:first_frost)[..1])
  expect title(tab) == "First Frost" and tally(tab) == ["1 of 3", "1 (2 is flawless)"]
  tab.press("ctrl+z")
  expect tally(tab) == ["0 of 3", "0 (2 is flawless)"]
}

test "a bowl that's left half done is waiting, without the crack that was running" {
  tab = open_game()
  crack(tab, west)
  press(tab, last_branch)
  tab.click("Rapids, 6 flowers")
  expect tally(tab) == ["0 of 6", "0 (5 is flawless)"] and tab.is_disabled("Undo")
  tab.click("First Frost, 3 flowers, half finished with 1 crack")
  expect tally(tab) == ["1 of 3", "1 (2 is flawless)"] and not is_running(tab)
  tab.click("Undo")
  expect tally(tab)[0] == "0 of 3"
}

test "the page still works if what was saved is damaged, or nothing more can be saved" {
  tab = open_game()
  tab.store(:local, "shelf", `{"pieces": 7}`)
  tab.reload()
  tab.set_storage_full(true)
  finish_first_bowl(tab)
  expect advice(tab).starts_with("Flawless!")
}

test "a finished bowl can be saved as a picture" {
  tab = open_game()
  expect not tab.is_visible("Save a picture")
  finish_first_bowl(tab)
  tab.click("Save a picture")
  expect becomes_true(5s, () => tab.downloads().size == 1)
  file = tab.downloads()[0]
  expect file.name == "First Frost.png" and file.body[1..4] == "PNG".bytes
  expect file.body.be32(16) == 1600
}

test "on a phone held either way, choosing a bowl brings all of it into view" {
  (width, height) = each((360, 560), (844, 390))
  tab = open_game()
  tab.resize(width, height)
  tab.click("Nautilus, 10 flowers")
  wait(1s)
  box = tab.bounding_box(canvas)
  expect box.y >= -1.0 and box.y + box.height <= F64(height) + 1.0
}

// Counts the gold pixels on an upright line through the first bowl's small picture.
fn gold_on_shelf(tab: BrowserTab) -> Int {
  small = css(".shelf li:first-child canvas")
  size = tab.bounding_box(small).width
  column = List.filled_by(20, i => tab.color_at(small, 0.28 * size, (0.42 + 0.005 * F64(i)) * size))
  column.count(it => it.r > 190 and it.r - it.b > 60)
}

test "a bowl on the shelf gets its gold as soon as it's finished" {
  tab = open_game()
  expect gold_on_shelf(tab) == 0
  finish_first_bowl(tab)
  expect gold_on_shelf(tab) > 0
}

test "a saved piece with too few cracks doesn't lock its bowl, or keep out a real one" {
  cracks = each(`[]`, `[[{"x":0,"y":0},{"x":10,"y":0}]]`)
  tab = open_game()
  tab.store(:local, "shelf", `{"pieces":[{"bowl":"first_frost","cracks":` + cracks + `}]}`)
  tab.reload()
  expect title(tab) == "First Frost" and tally(tab)[0] == "0 of 3"
  expect tab.is_visible("0 of 9 finished")
  finish_first_bowl(tab)
  expect captions(tab)[0] == "flawless"
  tab.reload()
  expect captions(tab)[0] == "flawless"
}

test "on any shelf, a piece counts exactly when it has at least its bowl's flawless number" {
  set_time_limit(120s)
  shift = each(0..5)
  var pieces = List<Text>(), expected = List<Text>()
  for i, flowers in [3, 5, 7, 5, 6, 8, 7, 10, 13] {
    count = [0, 1, flowers - 2, flowers - 1, flowers][(i + shift) % 5]
    pieces.push(saved_piece(nine[i], count))
    expected.push(match count - (flowers - 1) {
      0 => "flawless"
      1 => "{count} cracks"
      else => "{flowers} flowers"
    })
  }

  tab = open_game()
  tab.store(:local, "shelf", saved_shelf(pieces))
  expect captions(tab) == expected
  tab.reload()
  expect captions(tab) == expected
  expect tab.is_visible("{expected.count(it => not it.ends_with("flowers"))} of 9 finished")

  // Every bowl can be played, either at once or by starting over.
  for bowl in nine {
    go_to(tab, bowl)
    expect advice(tab).starts_with("Press") or tab.is_enabled("Start over")
  }
}

test "a damaged piece that turns up during play costs neither that finish nor another piece" {
  tab = open_game()
  crack(tab, west)
  tab.store(:local, "shelf", saved_shelf([saved_piece(:first_frost, 1), saved_piece(:rapids, 6)]))
  crack(tab, last_branch)
  tab.reload()
  expect captions(tab)[0] == "flawless" and captions(tab)[4] == "6 cracks"
}

test "a bowl is marked as half finished for as long as its try has a crack that has ended" {
  set_time_limit(120s)
  tab = open_game()
  press(tab, west)
  expect half_finished(tab) == []
  expect becomes_true(30s, () => not is_running(tab))
  expect half_finished(tab) == ["First Frost: 1 crack"]
  tab.press("z")
  expect half_finished(tab) == []
  finish_first_bowl(tab)
  expect half_finished(tab) == []

  // A new try at a finished bowl is marked too.
  tab.press("r")
  crack(tab, west)
  crack(tab, wasted_branch)
  go_to(tab, :rapids)
  tab.reload()
  expect half_finished(tab) == ["First Frost: 2 cracks"] and captions(tab)[0] == "flawless"
}

test "the marks follow other tabs, damage, and a try that couldn't be saved" {
  set_time_limit(120s)
  (one, other) = (open_game(), open_game())
  go_to(other, :rapids)
  crack(other, west)
  expect half_finished(one) == ["Rapids: 1 crack"]

  one.set_storage_full(true)
  crack(one, west)
  one.set_storage_full(false)
  one.store(:local, "try/rapids", "damaged")
  expect half_finished(one) == ["First Frost: 1 crack"]
}
