import test_tabs { BrowserTab, becomes_true, wait }
import ./bowls { Bowl }
import ./helpers {
  advice, brightness, captions, color, crack, finish_first_bowl, follow, go_to, half_finished,
  is_dot, is_ring, is_running, is_watching, last_branch, open_game, place_on_shelf, press, saves,
  tally, title, wait_for_kiln, way_for, way_of, west,
}
import ./paint/marks { Mark, marks_for }
import ./rules/vector { polar, xy }

with test_tabs

test "Show me plays on bare glaze, and leaves the player's try as it was" {
  set_time_limit(2m)
  tab = open_game()
  crack(tab, west)
  before = saves(tab)
  tab.press("s")
  expect is_watching(tab) and tally(tab) == ["0 of 3", "0 (2 is flawless)"]
  expect tab.is_disabled("Undo") and tab.is_disabled("Start over")
  for cracks_ended in ["1 of 3", "3 of 3"] {
    expect becomes_true(30s, () => tally(tab)[0] == cracks_ended)
    tab.press("z")
    tab.press("r")
    press(tab, last_branch)
  }

  wait(10s)
  expect is_watching(tab) and tally(tab) == ["3 of 3", "2 (2 is flawless)"]
  for flower in Bowl.first_frost.design().flowers {
    heart = color(tab, flower.place.x, flower.place.y)
    expect heart.r - heart.b > 100
  }

  tab.press("escape")
  expect tally(tab) == ["1 of 3", "1 (2 is flawless)"] and not is_watching(tab)
  expect tab.is_visible("0 of 9 finished") and saves(tab) == before

  tab.click("Show me")
  wait(5s)
  tab.reload()
  expect tally(tab) == ["1 of 3", "1 (2 is flawless)"]
  tab.click("Undo")
  expect tally(tab) == ["0 of 3", "0 (2 is flawless)"]
}

test "Back or choosing a bowl ends it at any time, and costs no step of Undo" {
  set_time_limit(2m)
  tab = open_game()
  crack(tab, west)
  tab.press("r")
  tab.press("s")
  wait(3s)
  expect advice(tab) == "You're watching. Crack 1 of 2: lead to the ring."
  match each(0..3) {
    0 => tab.click("Back")
    1 => go_to(tab, :first_frost)
    else => {
      tab.press("n")
      expect title(tab) == "Four Winds" and not is_watching(tab)
      go_to(tab, :first_frost)
    }
  }

  expect advice(tab).starts_with("Press") and half_finished(tab) == []
  tab.press("z")
  expect tally(tab) == ["1 of 3", "1 (2 is flawless)"]
}

test "it isn't offered while the player's own crack runs" {
  tab = open_game()
  press(tab, west)
  tab.press("s")
  expect is_running(tab) and tab.is_disabled("Show me")
}

test "it waits while the help is open, and Escape then closes only the help" {
  set_time_limit(2m)
  tab = open_game()
  leading = "You're watching. Crack 1 of 2: lead to the ring."
  tab.press("s")
  expect becomes_true(5s, () => advice(tab) == leading)
  tab.press("?")
  wait(20s)
  expect tab.is_visible("Back to the bowl")
  tab.press("escape")
  expect not tab.is_visible("Back to the bowl") and advice(tab) == leading
  expect becomes_true(30s, () => tally(tab)[0] == "3 of 3")
}

test "it marks where to press and lead, one crack at a time" {
  tab = open_game()
  tab.resize(1400, 900)
  way = way_of(:first_frost)
  tab.press("s")
  wait(1200ms)
  expect advice(tab) == "You're watching. Crack 1 of 2: press at the gold number."
  expect is_dot(tab, way[0].press) and is_ring(tab, way[0].lead)
  expect not is_dot(tab, way[1].press) and not is_ring(tab, way[1].lead)
}

test "with reduced motion, the lines and all their marks appear at once, even over a piece" {
  set_time_limit(2m)
  tab = open_game(is_calm: true)
  finish_first_bowl(tab)
  tab.resize(1400, 900)
  before = saves(tab)
  tab.press("s")
  expect advice(tab).starts_with("You're watching a flawless way")
  wait(200ms)
  for stroke in way_of(:first_frost) {
    expect is_dot(tab, stroke.press) and is_ring(tab, stroke.lead)
  }

  tab.click("Back")
  expect advice(tab).starts_with("Flawless!") and saves(tab) == before
}

// Whether the gold dot or the white ring shows all round a mark's number.
fn is_whole(tab: BrowserTab, mark: Mark) -> Bool {
  [0.9, 2.24, 4.04, 5.38].all(angle => {
    at = mark.number_at + polar(if mark.kind == :press { 2.1 } else { 3.0 }, angle)
    seen = color(tab, at.x, at.y)
    seen.r > 225 and (seen.r - seen.b > 120) == (mark.kind == :press)
  })
}

// Whether a small dot or ring is on its place, with a line from there to its number.
fn is_pinned(tab: BrowserTab, mark: Mark) -> Bool {
  pin = mark.place + xy(0.0, if mark.kind == :press { 0.0 } else { -0.95 })
  [pin, (mark.place + mark.number_at) / 2.0].all(at => {
    seen = color(tab, at.x, at.y)
    seen.r > 190 and (seen.r - seen.b > 100) == (mark.kind == :press)
  }) and brightness(tab, mark.place.x, mark.place.y + 1.25) < 150
}

const aside_hint = "Where a number stands aside, its place is at the end of its line."

test "at the way's end, no mark hides another, and the places are where they were" {
  set_time_limit(3m)
  (name, crowded) = each(
    ("hard-41", [("press 6", xy(13.0, 4.0)), ("lead 5", xy(14.0, 4.0))]),
    ("medium-121", [("lead 1", xy(14.0, -17.0)), ("lead 4", xy(15.0, -17.0))]),
  )

  marks = marks_for(way_for(name))
  expect marks.size == if name == "hard-41" { 20 } else { 16 }
  expect crowded.all(it => marks.any(mark => ("{mark.kind.name} {mark.number}", mark.place) == it))
  tab = open_game(is_calm: true, address: "/#{name}")
  wait_for_kiln(tab)
  tab.press("s")
  for (width, pixel_ratio) in [(1280, 1.0), (390, 2.0)] {
    tab.resize(width, 800, pixel_ratio: pixel_ratio)
    wait(200ms)
    expect marks.filter(mark => not is_whole(tab, mark)) == []
    expect marks.filter(mark => mark.stands_aside() and not is_pinned(tab, mark)) == []
  }

  expect tab.is_visible(aside_hint)
  go_to(tab, :first_frost)
  tab.press("s")
  expect not tab.is_visible(aside_hint)
}

test "pressing and leading as it does finishes a bowl flawlessly" {
  set_time_limit(5m)
  bowl = each(Bowl.first_frost, Bowl.dry_garden)
  tab = open_game()
  go_to(tab, bowl)
  follow(tab, way_of(bowl))
  expect captions(tab)[place_on_shelf(bowl)] == "flawless"
}
