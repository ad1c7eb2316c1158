// Half-finished bowls through a reload.
import test_tabs
import ./helpers { advice, captions, crack, go_to, open_game, tally, title }

with test_tabs

test "a half-finished bowl outlasts a reload, until it's finished" {
  set_time_limit(120s)
  tab = open_game()
  crack(tab, -70.0, 0.0)
  crack(tab, -36.0, 8.0)
  tab.reload()
  expect tally(tab) == ["1 of 3", "2 (2 is flawless)"]
  expect advice(tab).starts_with("It stalled at a flower")
  tab.click("Undo")
  expect tally(tab) == ["1 of 3", "1 (2 is flawless)"]
  tab.reload()
  crack(tab, 0.0, 8.0)
  expect advice(tab).starts_with("Flawless!")
  tab.reload()
  expect title(tab) == "Four Winds" and captions(tab)[0] == "flawless"
  go_to(tab, :first_frost)
  expect advice(tab).starts_with("Flawless!")
}
