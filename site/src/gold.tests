// The finished bowl's gold has to be the whole of the cracks that were played, wherever it's shown.
import json
import test_tabs { BrowserTab, TestColor, becomes_true, css, wait }
import ./bowls { Bowl }
import ./collection { Collection }
import ./helpers {
  canvas, finish_first_bowl, open_game, start_unsteered, unsteered_game, wait_for_ending,
  wasteful_aims,
}
import ./png { Picture, read_png }
import ./rules/game { Game }
import ./rules/vector { Vector, polar, xy }

with test_tabs

// Nothing steers these, so they run just as they do in `played_lines`.
fn finish_unsteered(tab: BrowserTab) {
  for aim in wasteful_aims {
    start_unsteered(tab, aim)
    wait_for_ending(tab)
  }
}

fn played_lines() -> List<List<Vector>> { unsteered_game(:first_frost, wasteful_aims).lines() }

// Places along every crack, from end to end, apart from those that the rim covers.
fn samples(lines: [List<Vector>]) -> List<Vector> {
  lines.flat_map(line => {
    clear = line.filter(place => place.length() < 77.0)
    List.filled_by(13, i => clear[2 + i * (clear.size - 5) / 12])
  })
}

// The bowl on display is tipped by 47 degrees, and its center is 22 below its rim.
fn on_display(place: Vector) -> Vector {
  depth = 22.0 * (1.0 - (place.length() / 80.0).powi(2))
  xy(place.x, 0.682 * place.y + 0.731 * (depth - 23.0))
}

// Each seam has one glint on it, which hides the gold there.
const glint = TestColor { r: 255, g: 251, b: 232, a: 255 }

fn is_gold(color: TestColor) -> Bool {
  color == glint or (color.r > 170 and color.r - color.b > 50)
}

fn is_gilded_at(tab: BrowserTab, target: Str, place: Vector) -> Bool {
  middle = (on_display(place) + xy(90.0, 90.0)) * (tab.bounding_box(target).width / 180.0)
  [xy(0.0, 0.0), xy(-1.0, 0.0), xy(1.0, 0.0), xy(0.0, -1.0), xy(0.0, 1.0)].any(
    nudge => is_gold(tab.color_at(target, middle.x + nudge.x, middle.y + nudge.y))
  )
}

fn expect_gold_on_the_cracks(tab: BrowserTab, target: Str) {
  expect samples(played_lines()).filter(place => not is_gilded_at(tab, target, place)) == []
  expect not is_gilded_at(tab, target, xy(-40.0, -20.0))
}

test "every point of every crack is saved" {
  tab = open_game()
  finish_unsteered(tab)
  shelf = json.decode<Collection>(tab.stored(:local, "shelf") else "")
  saved = shelf.piece_of(:first_frost)?.lines() else []
  lines = played_lines()
  expect saved.map(line => line.size) == lines.map(line => line.size) and lines.size == 3
  for i, line in lines {
    for j, place in line { expect saved[i][j].distance_to(place) < 0.08 }
  }
}

test "the gold runs the whole length of every crack, on display and on the shelf" {
  tab = open_game(is_calm: true)
  finish_unsteered(tab)
  wait(2s)
  expect_gold_on_the_cracks(tab, canvas)
  expect_gold_on_the_cracks(tab, css(".shelf li:first-child canvas"))

  tab.reload()
  tab.click("First Frost, 3 cracks")
  wait(300ms)
  expect_gold_on_the_cracks(tab, canvas)
}

// In the downloaded picture, the bowl is nine tenths of its size on display, and 6 higher.
fn color_in(picture: Picture, place: Vector) -> TestColor {
  pixel = (on_display(place) * 0.9 + xy(90.0, 84.0)) * (F64(picture.width) / 180.0)
  picture.color_at(pixel.x.to_int_clamped(), pixel.y.to_int_clamped())
}

// The backdrop is a warm gray, from #110f0e to #453b33.
fn is_backdrop(color: TestColor) -> Bool {
  color.a == 255 and 16 <= color.r <= 70 and 0 <= color.r - color.g <= 11 and color.g >= color.b - 1
}

test "the downloaded picture has the whole bowl, with backdrop all round and gold on its cracks" {
  set_time_limit(2m)
  tab = open_game()
  finish_first_bowl(tab)
  tab.click("Save a picture")
  expect becomes_true(5s, () => tab.downloads().size == 1)
  picture = read_png(tab.downloads()[0].body)
  expect picture.width == 1600 and picture.height == 1600

  for along in 0..1600 {
    for edge in [0, 40, 1559, 1599] {
      expect is_backdrop(picture.color_at(along, edge))
      expect is_backdrop(picture.color_at(edge, along))
    }
  }

  just_inside_rim = List.filled_by(63, i => polar(77.0, 0.1 * F64(i)))
  expect just_inside_rim.filter(place => is_backdrop(color_in(picture, place))) == []

  shelf = json.decode<Collection>(tab.stored(:local, "shelf") else "")
  lines = shelf.piece_of(:first_frost)?.lines() else []
  expect lines.size == 2
  expect samples(lines).filter(place => not is_gold(color_in(picture, place))) == []
  expect not is_gold(color_in(picture, xy(-40.0, -20.0)))
}
