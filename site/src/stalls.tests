// The dots have to be on the glaze that stalls a crack, and on no other.
import test_tabs { BrowserTab, TestColor, css, wait }
import ./bowls { Bowl }
import ./helpers { color, go_to, open_game, point, start_unsteered, wait_for_ending, west }
import ./rules/game { Game }
import ./rules/lattice { node_near }
import ./rules/vector { Vector, xy }

with test_tabs

fn is_red(seen: TestColor) -> Bool { seen.r - seen.g > 30 and seen.r - seen.b > 30 }

fn has_dot(tab: BrowserTab, place: Vector) -> Bool {
  (on, between) = (color(tab, place.x, place.y), color(tab, place.x + 1.0, place.y))
  is_red(on) and between.g - on.g > 40
}

fn stalls_at(game: Game, place: Vector) -> Bool {
  List.filled_by(8, bearing => game.glaze.can_feed(node_near(place), bearing)).all(it => not it)
}

// A spread of the places where a dot could be, clear of flowers, lines and the outline.
fn samples(game: Game, stalls: Bool) -> List<Vector> {
  lines = game.lines().flat_map(line => line)
  places = List
    .filled_by(39 * 39, i => xy(F64(i % 39 - 19), F64(i / 39 - 19)) * 4.0)
    .filter(
      place => place.length() < 76.0
        and game.design.flowers.all(it => it.place.distance_to(place) > it.radius + 4.5)
        and lines.all(it => it.distance_to(place) > 3.0)
        and List
          .filled_by(25, i => place + xy(F64(i % 5 - 2), F64(i / 5 - 2)))
          .all(it => stalls_at(game, it) == stalls)
    )

  // The palest glaze is what could be mistaken.
  by_tension = places.sorted_by(place => game.glaze.tension.extremes(node_near(place)).1)
  if stalls { by_tension.reversed() } else { by_tension }
}

fn expect_dots(tab: BrowserTab, dotted: [Vector], plain: [Vector]) {
  point(tab, xy(89.0, 0.0))
  wait(2s)
  expect not dotted.is_empty()
  expect dotted[..min(dotted.size, 12)].filter(place => not has_dot(tab, place)) == []
  expect plain[..12].filter(place => has_dot(tab, place)) == []
}

test "glaze is dotted where it stalls a crack, and not where it's only pale" {
  set_time_limit(2m)
  bowl = each(Bowl.dry_garden, Bowl.still_pond)
  tab = open_game()
  tab.resize(1400, 900)
  go_to(tab, bowl)
  game = Game(bowl.design())
  expect_dots(tab, samples(game, true), samples(game, false))
}

test "the dots spread to glaze that a crack has drained" {
  set_time_limit(2m)
  tab = open_game()
  go_to(tab, :dry_garden)
  fresh = Game(Bowl.dry_garden.design())
  var game = copy fresh
  start_unsteered(tab, west)
  wait_for_ending(tab)
  expect game.start(west) and game.run(60.0, :straight) is not none
  tab.resize(1400, 900)
  drained = samples(game, true).filter(place => not stalls_at(fresh, place))
  expect_dots(tab, drained, samples(game, false))
}

test "the help's scale is dotted as far as the tension that a crack needs" {
  tab = open_game()
  tab.resize(1400, 900)
  tab.press("?")
  scale = css(".legend canvas")
  box = tab.bounding_box(scale)
  row = List.filled_by(200, i => tab.color_at(scale, F64(i) * box.width / 512.0, box.height / 2.0))
  expect row[..110].count(is_red) > 10 and row[125..].count(is_red) == 0
  expect tab.is_visible("Dotted: it stalls") and tab.is_visible("Pale: it crawls")
}
