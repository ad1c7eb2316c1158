// Half-finished bowls through a reload.
import test_tabs { wait }
import ./helpers {
  advice, captions, crack, finish_first_bowl, go_to, is_running, open_game, press, tally, title,
}

with test_tabs

test "a half-finished bowl outlasts a reload, until it's finished" {
  set_time_limit(120s)
  tab = open_game()
  crack(tab, -70.0, 0.0)
  crack(tab, -36.0, 8.0)
  tab.reload()
  expect tally(tab) == ["1 of 3", "2 (2 is flawless)"]
  expect advice(tab).starts_with("It stalled at a flower")
  tab.click("Undo")
  expect tally(tab) == ["1 of 3", "1 (2 is flawless)"]
  tab.reload()
  crack(tab, 0.0, 8.0)
  expect advice(tab).starts_with("Flawless!")
  tab.reload()
  expect title(tab) == "Four Winds" and captions(tab)[0] == "flawless"
  go_to(tab, :first_frost)
  expect advice(tab).starts_with("Flawless!")
}

test "each bowl keeps its own try, and the page opens on the last that was chosen" {
  set_time_limit(120s)
  tab = open_game()
  crack(tab, -70.0, 0.0)
  go_to(tab, :rapids)
  crack(tab, -70.0, 0.0)
  tab.reload()
  expect title(tab) == "Rapids" and tally(tab) == ["0 of 6", "1 (5 is flawless)"]
  go_to(tab, :first_frost)
  expect tally(tab) == ["1 of 3", "1 (2 is flawless)"]

  press(tab, 0.0, 8.0)
  wait(500ms)
  expect is_running(tab)
  tab.reload()
  expect title(tab) == "First Frost" and tally(tab) == ["1 of 3", "1 (2 is flawless)"]
  tab.click("Start over")
  tab.reload()
  expect title(tab) == "First Frost" and tally(tab) == ["0 of 3", "0 (2 is flawless)"]
}

test "if the last bowl has no cracks, the page opens on the first that's unfinished" {
  tab = open_game()
  crack(tab, -70.0, 0.0)
  go_to(tab, :rapids)
  tab.reload()
  expect title(tab) == "First Frost" and tally(tab) == ["1 of 3", "1 (2 is flawless)"]
}

test "a new try at a bowl that's on the shelf is saved too, and leaves its piece alone" {
  set_time_limit(120s)
  tab = open_game()
  finish_first_bowl(tab)
  shelf = tab.stored(:local, "shelf")
  tab.click("Start over")
  crack(tab, -70.0, 0.0)
  tab.reload()
  expect title(tab) == "First Frost" and tally(tab) == ["1 of 3", "1 (2 is flawless)"]
  expect captions(tab)[0] == "flawless" and tab.stored(:local, "shelf") == shelf
}
