import random
import test_tabs { BrowserTab, TestColor, becomes_true, css, open_blank_tab, wait }
import ./bowls { Bowl, nine }
import ./kiln/firing
import ./kiln/label { Grade, Label }
import ./rules/design { Design }
import ./rules/game { Game }
import ./rules/vector { Vector, polar, xy }
import ./rules/way { Stroke }
import ./ways

pub const canvas = css("#bowl")

// A press here starts a first crack at the rim, which runs east across the middle of the bowl.
pub const west = xy(-70.0, 0.0)

// After that crack on First Frost, one of these stalls at a flower, and the other finishes it.
pub const wasted_branch = xy(-36.0, 8.0)
pub const last_branch = xy(0.0, 8.0)
pub const wasteful_aims = [west, wasted_branch, last_branch]

// A small window and a low frame rate keep the painting cheap.
pub fn open_game(
  is_calm: Bool = false,
  has_touch: Bool = false,
  browser: Str = "tab",
  address: Str = "/",
) -> BrowserTab {
  tab = open_blank_tab(browser: browser)
  tab.resize(900, 500)
  tab.set_reduced_motion(is_calm)
  if has_touch { tab.add_touch_screen() }
  tab.set_frame_rate(10)
  tab.visit(address)
  tab
}

// Places are in the rules' units, in which the canvas is 180 across and its center is (0, 0).
pub fn pixel(tab: BrowserTab, coordinate: F64) -> F64 {
  (coordinate + 90.0) / 180.0 * tab.bounding_box(canvas).width
}

pub fn point(tab: BrowserTab, place: Vector) {
  tab.point_at(canvas, pixel(tab, place.x), pixel(tab, place.y))
}

pub fn press(tab: BrowserTab, place: Vector) {
  point(tab, place)
  tab.pointer_down()
  tab.pointer_up()
}

pub fn advice(tab: BrowserTab) -> Text { tab.texts(css(".advice")).join("") }

pub fn place_on_shelf(bowl: Bowl) -> Int { nine.find(bowl) else panic("it isn't one of the nine") }

pub fn go_to(tab: BrowserTab, bowl: Bowl) {
  tab.click(css(".shelf li:nth-child({place_on_shelf(bowl) + 1}) button"))
}

pub fn title(tab: BrowserTab) -> Text { tab.texts(css(".card-of-bowl h2")).join("") }
pub fn captions(tab: BrowserTab) -> List<Text> { tab.texts(css(".shelf .caption")) }

// The titles of the bowls that are marked as half finished, each with its number of cracks.
pub fn half_finished(tab: BrowserTab) -> List<Text> {
  var found = List<Text>()
  for shelf in [".shelf", ".kiln-shelf"] {
    for place in 1..=tab.count(css("{shelf} li")) {
      item = "{shelf} li:nth-child({place})"
      if tab.texts(css("{item} .begun")) != ["half finished"] { continue }
      hint = tab.attribute(css("{item} .plain"), "title") else ""
      found.push(hint.replace(", half finished with", ":"))
    }
  }

  found
}

pub fn tally(tab: BrowserTab) -> List<Text> { tab.texts(css(".tally dd")) }
pub fn cracks(tab: BrowserTab) -> Text { tally(tab)[1].cut(' ').0 }
pub fn warnings(tab: BrowserTab) -> List<Text> { tab.texts(css(".card-of-bowl .alert")) }
pub fn is_running(tab: BrowserTab) -> Bool { advice(tab).starts_with("Lead") }
pub fn is_watching(tab: BrowserTab) -> Bool { advice(tab).starts_with("You're watching") }

pub const question = css("dialog.confirm")

pub fn agree(tab: BrowserTab) { tab.click(css("dialog.confirm .danger")) }

pub fn wait_for_ending(tab: BrowserTab) {
  expect is_running(tab)
  expect becomes_true(30s, () => not is_running(tab))
}

// Starts a crack, and leaves it to run straight.
pub fn crack(tab: BrowserTab, aim: Vector) {
  press(tab, aim)
  wait_for_ending(tab)
}

// Space leaves a crack unsteered, so it runs just as `Game.run` would run it straight.
pub fn start_unsteered(tab: BrowserTab, aim: Vector) {
  point(tab, aim)
  tab.press_in(canvas, "space")
}

pub fn unsteered_game(bowl: Bowl, aims: [Vector]) -> Game {
  var game = Game(bowl.design())
  for aim in aims {
    expect game.start(aim) and game.run(60.0, :straight) is not none
  }

  game
}

pub fn color(tab: BrowserTab, x: F64, y: F64) -> TestColor {
  tab.color_at(canvas, pixel(tab, x), pixel(tab, y))
}

pub fn brightness(tab: BrowserTab, x: F64, y: F64) -> Int {
  TestColor { r, g, b, .. } = color(tab, x, y)
  (r + g + b) / 3
}

// These look for Show me's marks.
pub fn is_dot(tab: BrowserTab, place: Vector) -> Bool {
  seen = color(tab, place.x - 1.9, place.y)
  seen.r > 240 and seen.r - seen.b > 120
}

pub fn is_ring(tab: BrowserTab, place: Vector) -> Bool {
  brightness(tab, place.x - 3.0, place.y) > brightness(tab, place.x - 2.0, place.y) + 80
}

pub fn finish_first_bowl(tab: BrowserTab) {
  crack(tab, west)
  crack(tab, last_branch)
}

pub fn finish_with_a_wasted_crack(tab: BrowserTab) {
  for aim in wasteful_aims { crack(tab, aim) }
}

// Whether there's gold anywhere on a short upright line through this place.
pub fn has_gold_near(tab: BrowserTab, x: F64, y: F64) -> Bool {
  List
    .filled_by(13, i => color(tab, x, y + 0.3 * F64(i - 6)))
    .any(it => it.r > 190 and it.r - it.b > 60)
}

// A piece and a shelf, in the form in which they've always been saved.
pub fn saved_piece(bowl: Bowl, crack_count: Size) -> Text {
  lines = List.filled(crack_count, Text(`[{"x":-800,"y":0},{"x":800,"y":0}]`))
  `{"bowl":"` + bowl.name() + `","cracks":[` + lines.join(",") + `]}`
}

pub fn saved_shelf(pieces: [Text]) -> Text { `{"pieces":[` + pieces.join(",") + `]}` }

pub fn anywhere(edit rng: random.Rng, radius: F64 = 80.0) -> Vector {
  polar(radius * rng.float().sqrt(), 6.283 * rng.float())
}

// Follows a way as a hand might. It misses each place by up to a cell, and takes up to a quarter of
// a second to move from the press to the lead.
pub fn is_finished_by_hand(design: Design, way: [Stroke], seed: Int) -> Bool {
  var rng = random.new(seed), game = Game(design)
  for stroke in way {
    aim = stroke.press + anywhere(edit rng) / 80.0
    _ = game.start(aim)
    _ = game.run(0.25 * rng.float(), :toward(aim))
    _ = game.run(60.0, :toward(stroke.lead + anywhere(edit rng) / 80.0))
  }

  game.is_alone.all(it => it)
}

pub fn follow(tab: BrowserTab, way: [Stroke]) {
  for stroke in way {
    press(tab, stroke.press)
    point(tab, stroke.lead)
    wait_for_ending(tab)
  }
}

// All that's saved, apart from which bowl was chosen.
pub fn saves(tab: BrowserTab) -> List<(Text, Text?)> {
  keys = tab.stored_keys(:local).filter(key => key != "last_bowl")
  keys.map(key => (key, tab.stored(:local, key)))
}

pub fn ask_kiln(tab: BrowserTab, grade: Grade, number: Str) {
  tab.press("k")
  tab.click(css(".kiln fieldset label:nth-of-type({Int(grade) + 1})"))
  tab.type(css("#number"), number)
  tab.click("Fire")
}

pub fn wait_for_kiln(tab: BrowserTab) {
  expect becomes_true(2s, () => not advice(tab).starts_with("Firing"))
}

pub fn fire_bowl(tab: BrowserTab, grade: Grade, number: Int) {
  ask_kiln(tab, grade, "{number}")
  wait_for_kiln(tab)
  expect title(tab) == "{grade.title} {number}"
}

pub fn kiln_bowls(tab: BrowserTab) -> List<Text> { tab.texts(css(".kiln-shelf .name")) }
pub fn kiln_captions(tab: BrowserTab) -> List<Text> { tab.texts(css(".kiln-shelf .caption")) }

// Chooses a bowl from either shelf, and counts its cracks.
pub fn cracks_on(tab: BrowserTab, bowl_title: Str) -> Text {
  tab.click(css("nav .plain[aria-label^='{bowl_title},']"))
  wait_for_kiln(tab)
  expect title(tab) == bowl_title
  cracks(tab)
}

pub fn give_away(tab: BrowserTab, bowl_title: Str) {
  tab.click("Give away {bowl_title}")
  agree(tab)
}

pub fn way_of(bowl: Bowl) -> List<Stroke> { ways.known_way(bowl, Map()) else way_for(bowl.name()) }

pub fn way_for(name: Str) -> List<Stroke> {
  firing.fire(Label.from_name(name) else panic("that's no label")).way
}
