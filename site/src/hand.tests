import test_tabs { BrowserTab, css, wait }
import ./helpers {
  advice, canvas, crack, is_running, last_branch, open_game, pixel, tally, wait_for_ending,
  wasted_branch, west,
}

with test_tabs

fn hold(tab: BrowserTab, key: Str, time: Duration) {
  tab.key_down(key)
  wait(time)
  tab.key_up(key)
}

test "the first bowl can be finished with the keys alone" {
  tab = open_game()
  tab.press("space")
  wait_for_ending(tab)
  hold(tab, "right", 1400ms)
  hold(tab, "down", 200ms)
  tab.press("enter")
  wait_for_ending(tab)
  expect tally(tab) == ["3 of 3", "2 (2 is flawless)"]
}

test "an arrow key turns a running crack, here into a flower" {
  tab = open_game()
  tab.press("space")
  wait(1600ms)
  hold(tab, "down", 800ms)
  wait_for_ending(tab)
  expect advice(tab).starts_with("It stalled at a flower")
}

test "holding Space down starts only one crack" {
  tab = open_game()
  tab.key_down("space")
  wait_for_ending(tab)
  tab.key_repeat("space")
  expect tally(tab) == ["1 of 3", "1 (2 is flawless)"]
}

test "a key that's held when the player leaves the window is let go" {
  tab = open_game()
  tab.key_down("down")
  tab.hide()
  tab.show()
  tab.press("space")
  wait_for_ending(tab)
  expect advice(tab).starts_with("It reached the rim") and tally(tab)[0] == "1 of 3"
}

test "after a button is clicked, an arrow key hands Space back to the bowl" {
  tab = open_game()
  crack(tab, west)
  crack(tab, wasted_branch)
  tab.click("Undo")
  tab.press("right")
  tab.press("space")
  expect is_running(tab)
}

test "a second finger doesn't take the crack from the first, and a canceled touch lets go" {
  tab = open_game(has_touch: true)
  tab.finger_down(canvas, pixel(tab, west.x), pixel(tab, west.y))
  tab.finger_down(canvas, pixel(tab, 0.0), pixel(tab, -40.0), finger: 2)
  tab.finger_move(canvas, pixel(tab, 2.0), pixel(tab, -40.0), finger: 2)
  wait_for_ending(tab)
  expect tally(tab)[0] == "1 of 3"

  tab.cancel_touch()
  tab.finger_down(canvas, pixel(tab, last_branch.x), pixel(tab, last_branch.y))
  expect is_running(tab)
}
