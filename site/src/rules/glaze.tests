import ./lattice { node_near, place_of, side }
import ./vector { xy }

const west_rim = node_near(xy(-80.0, 0.0))

// Moves the tip by the same offset until it ends, or has taken that many steps.
fn run(edit glaze: Glaze, offset: Int, count: Int) -> Ending? {
  for _ in 0..count {
    tip = glaze.tip else panic("no crack is running")
    if glaze.advance(tip + offset, 0) is some(ending) { return ending }
  }

  none
}

fn begun(take tension: Tension) -> Glaze {
  var glaze = Glaze(tension)
  expect glaze.start_crack(west_rim)
  glaze
}

test "a crack runs from rim to rim" {
  var glaze = begun(Tension(_ => 100))
  expect run(edit glaze, 1, 999) == :met_rim
  expect glaze.steps.size == 160 and glaze.tip is none
}

test "a crack runs on just enough tension, and stalls on any less" {
  var glaze = begun(Tension(node => if place_of(node).x <= -70.0 { 60 } else { 59 }))
  expect run(edit glaze, 1, 999) == :stalled
  expect glaze.steps.size == 10
}

test "a crack that loops round ends on itself" {
  var glaze = begun(Tension(_ => 100))
  expect run(edit glaze, 1, 20) is none and run(edit glaze, side, 5) is none
  expect run(edit glaze, -1, 5) is none
  expect run(edit glaze, -side, 999) == :met_crack
  expect not glaze.is_cracked(node_near(xy(-65.0, -1.0)))
}

test "only the first crack starts at the rim, and a branch has to wait for an ending" {
  center = node_near(xy(0.0, 0.0))
  var glaze = Glaze(Tension(_ => 100))
  expect not glaze.start_crack(center)
  expect glaze.start_crack(west_rim)
  expect run(edit glaze, 1, 100) is none
  expect not glaze.start_crack(center)

  expect run(edit glaze, 1, 999) == :met_rim
  expect not glaze.start_crack(node_near(xy(0.0, -80.0)))
  expect glaze.start_crack(center) and glaze.crack_count == 2
}

test "a new crack takes its share of the tension that the last one left" {
  center = node_near(xy(0.0, 0.0))
  var glaze = begun(Tension(_ => 201))
  glaze.release(center, Losses.beside(0.0), 1.0)
  expect run(edit glaze, 1, 999) == :stalled and glaze.tension.at(center, 4) == 150

  expect glaze.start_crack(center - 1)
  glaze.release(center, Losses.beside(0.0), 1.0)
  expect glaze.tension.at(center, 4) == 112
}
