import test_tabs { css, wait }
import ./helpers {
  advice, brightness, canvas, color, crack, finish_first_bowl, finish_with_a_wasted_crack,
  has_gold_near, is_running, last_branch, open_game, pixel, point, press, tally, wait_for_ending,
  west,
}
import ./rules/vector { xy }

with test_tabs

test "the page opens on the first bowl, and waits for the player" {
  tab = open_game()
  wait(2s)
  expect tab.texts(css("h2")) == ["First Frost"]
  expect tally(tab) == ["0 of 3", "0 (2 is flawless)"]
  expect advice(tab) == "Press just inside the rim to start a crack, then lead it across."
}

test "a crack and a branch finish the first bowl" {
  tab = open_game()
  crack(tab, west)
  expect tally(tab) == ["1 of 3", "1 (2 is flawless)"]
  expect advice(tab) == "It reached the rim. Press beside a line to branch."
  crack(tab, last_branch)
  expect tally(tab) == ["3 of 3", "2 (2 is flawless)"]
  expect advice(tab).starts_with("Flawless!")
}

test "the crack follows the pointer, and stalls if it's led into a flower" {
  tab = open_game()
  press(tab, west)
  point(tab, xy(2.0, -40.0))
  wait_for_ending(tab)
  expect advice(tab).starts_with("It stalled at a flower")
  expect tally(tab) == ["0 of 3", "1 (2 is flawless)"]
}

test "pressing again while a crack runs doesn't start another" {
  tab = open_game()
  press(tab, west)
  wait(1s)
  crack(tab, xy(70.0, 0.0))
  expect tally(tab) == ["1 of 3", "1 (2 is flawless)"]
}

test "a right click, or a click off the bowl, starts nothing" {
  tab = open_game()
  tab.right_click(canvas)
  press(tab, xy(-85.0, -85.0))
  expect not is_running(tab)
  press(tab, west)
  expect is_running(tab)
}

test "the picture shows tight glaze deep, released glaze pale, and the crack where it ran" {
  tab = open_game()
  wait(3s)
  fresh = brightness(tab, -20.0, -4.0)
  far_off = brightness(tab, 0.0, 50.0)
  expect brightness(tab, 25.0, -5.0) < fresh - 20

  crack(tab, west)
  wait(2s)
  expect brightness(tab, -20.0, -4.0) > fresh + 40
  expect (brightness(tab, 0.0, 50.0) - far_off).abs() <= 2
  expect List.filled_by(13, i => 0.2 * F64(i - 6)).any(y => brightness(tab, -20.0, y) < 90)
}

test "a crack is drawn all the way across" {
  tab = open_game()
  crack(tab, west)
  wait(2s)
  for x in -75..=75 by 25 {
    column = List.filled_by(21, i => brightness(tab, F64(x), 0.2 * F64(i - 10)))
    expect column.any(it => it < brightness(tab, F64(x), 3.0) - 50)
  }
}

test "only a flower that has its own island takes its color" {
  tab = open_game()
  crack(tab, west)
  wait(1s)
  (freed, waiting) = (color(tab, 2.0, -40.0), color(tab, -36.0, 32.0))
  expect freed.r - freed.b > 100 and waiting.r - waiting.b < 20
}

test "Undo takes back a crack, with its island and the tension that it released" {
  tab = open_game()
  wait(3s)
  fresh = brightness(tab, -20.0, -4.0)
  expect tab.is_disabled("Undo") and tab.is_disabled("Start over")
  crack(tab, west)
  tab.click("Undo")
  wait(2s)
  expect tally(tab) == ["0 of 3", "0 (2 is flawless)"] and tab.is_disabled("Undo")
  expect (brightness(tab, -20.0, -4.0) - fresh).abs() <= 2
}

test "Undo stops a running crack, and leaves the one before it" {
  tab = open_game()
  crack(tab, west)
  press(tab, last_branch)
  wait(1s)
  tab.press("z")
  wait(5s)
  expect tally(tab) == ["1 of 3", "1 (2 is flawless)"]
}

test "starting over can be undone, and doesn't bring back a crack that was running" {
  tab = open_game()
  crack(tab, west)
  press(tab, last_branch)
  tab.click("Start over")
  expect tally(tab) == ["0 of 3", "0 (2 is flawless)"]
  tab.press("r")
  tab.click("Undo")
  expect tally(tab) == ["1 of 3", "1 (2 is flawless)"] and not is_running(tab)
}

test "a wasted crack is counted in the verdict" {
  tab = open_game()
  finish_with_a_wasted_crack(tab)
  expect advice(tab) == "Finished in 3 cracks, and stained with gold. It can be done in 2."
}

test "the finished bowl is tipped up for display, with gold where its cracks ran" {
  tab = open_game(is_calm: true)
  finish_first_bowl(tab)
  expect color(tab, 0.0, -81.0).a == 255 and not has_gold_near(tab, -40.0, 0.0)
  wait(2s)

  // The first crack ran across the middle, and this part of it is drawn 4.75 above the center.
  expect color(tab, 0.0, -81.0).a == 0 and has_gold_near(tab, -40.0, -4.75)
  expect not has_gold_near(tab, -40.0, -20.0)
}

test "the sound can be switched off, and stays off" {
  tab = open_game()
  expect tab.attribute("Sound", "aria-pressed") == "true"
  tab.click("Sound")
  tab.reload()
  expect tab.attribute("Sound", "aria-pressed") == "false"
  tab.press("m")
  expect tab.attribute("Sound", "aria-pressed") == "true"
}

test "a crack waits while the help is open" {
  tab = open_game()
  press(tab, west)
  tab.click("How to play")
  wait(8s)
  expect tab.is_visible("Dotted: it stalls") and tally(tab)[0] == "0 of 3"
  tab.click("Back to the bowl")
  wait_for_ending(tab)
  expect tally(tab)[0] == "1 of 3"
}

test "the picture answers at once after a long think" {
  tab = open_game()
  crack(tab, west)
  wait(10s)
  released = brightness(tab, -20.0, -4.0)
  tab.press("z")
  wait(500ms)
  expect brightness(tab, -20.0, -4.0) < released - 40
}

test "the arrow shows where a crack would start, and follows the pointer round the rim" {
  tab = open_game()
  wait(6s)
  expect has_gold_near(tab, -75.0, 0.0) and not has_gold_near(tab, 75.0, 0.0)
  point(tab, xy(50.0, 0.0))
  wait(200ms)
  expect has_gold_near(tab, 75.0, 0.0) and not has_gold_near(tab, -75.0, 0.0)
}

test "the page fits a phone, with the bowl and Undo on the first screen" {
  tab = open_game()
  tab.resize(360, 700)
  undo = tab.bounding_box("Undo")
  expect not tab.overflows_horizontally(css("html")) and undo.y + undo.height <= 700.0
}

test "the heading has room above it in a window of 1280 by 800" {
  tab = open_game()
  tab.resize(1280, 800)
  expect tab.bounding_box(css("h1")).y >= 16.0
}

test "no run of clicks and keys breaks the page" {
  set_time_limit(120s)
  tab = open_game()
  expect tab.run_random_steps(60) succeeds
}

test "the strokes beside a crack are square to it" {
  tab = open_game()
  crack(tab, west)
  wait(2s)
  tab.resize(1400, 900)
  wait(200ms)

  // One stroke is centered on (-21.6, 6.2). It should show below that place, and not beside it.
  below = [-0.2, 0.0, 0.2].map(dx => brightness(tab, -21.6 + dx, 7.0)).min() else 0
  beside = [-0.2, 0.0, 0.2].map(dy => brightness(tab, -20.8, 6.2 + dy)).min() else 0
  expect below < beside - 15
}

test "a red ring marks where a crack stalled" {
  tab = open_game()
  crack(tab, xy(0.0, -70.0))
  point(tab, xy(20.0, -70.0))
  wait(1s)
  across = List.filled_by(20, i => color(tab, 0.3 * F64(i - 10), -55.0))
  expect across.any(it => it.r - it.g > 60)
}
