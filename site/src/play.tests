import test_tabs
import ./bowls { nine }
import ./helpers {
  advice, crack, finish_first_bowl, go_to, open_game, place_on_shelf, saved_piece, saved_shelf,
  tally, title, west,
}
import ./rules/vector { xy }

with test_tabs

fn fresh_tally(flower_count: Int) -> List<Text> {
  ["0 of {flower_count}", "0 ({flower_count - 1} is flawless)"]
}

const flower_counts = [3, 5, 7, 5, 6, 8, 7, 10, 13]

test "Start over fires the same bowl again, whichever it is" {
  chosen = each(nine)
  tab = open_game()
  go_to(tab, chosen)
  crack(tab, west)
  expect tally(tab)[1].starts_with("1 (")
  tab.click("Start over")
  expect title(tab) == chosen.title()
    and tally(tab) == fresh_tally(flower_counts[place_on_shelf(chosen)])
}

test "Start over on a bowl from the shelf fires that bowl, and leaves the shelf alone" {
  tab = open_game()
  stored = saved_shelf([saved_piece(:rapids, 5)])
  tab.store(:local, "shelf", stored)
  go_to(tab, :rapids)
  expect tally(tab)[0] == "6 of 6"
  tab.click("Start over")
  expect title(tab) == "Rapids" and tally(tab) == fresh_tally(6)
  expect tab.stored(:local, "shelf") == stored
}

test "Start over can still be undone after a look at another bowl" {
  tab = open_game()
  crack(tab, west)
  tab.click("Start over")
  go_to(tab, :rapids)
  go_to(tab, :first_frost)
  tab.press("z")
  expect tally(tab) == ["1 of 3", "1 (2 is flawless)"]
}

test "Start over can still be undone after a look at the same bowl's finished piece" {
  set_time_limit(120s)
  tab = open_game()
  finish_first_bowl(tab)
  tab.click("Start over")
  crack(tab, west)
  tab.click("Start over")
  go_to(tab, :first_frost)
  expect advice(tab).starts_with("Flawless!")
  tab.click("Start over")
  tab.press("z")
  expect tally(tab) == ["1 of 3", "1 (2 is flawless)"]
}

test "Undo goes back 60 steps, and no further" {
  set_time_limit(5m)
  tab = open_game()

  // That's 61 steps. Each crack soon stalls at a flower.
  crack(tab, xy(-55.0, 55.0))
  for _ in 0..30 {
    tab.click("Start over")
    crack(tab, xy(-55.0, 55.0))
  }

  for undone in 1..=60 {
    tab.click("Undo")
    expect tally(tab)[1] == "{1 - undone % 2} (2 is flawless)"
  }

  expect tab.is_disabled("Undo")
}
