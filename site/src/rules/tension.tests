const node = 500
const east = 0
const south = 4

expect [0.0, pi / 2.0, pi, -pi / 2.0, -0.1, -0.3].map(bearing_of) == [0, 4, 0, 4, 0, 7]

test "a heading gets the nearest bearing, however many times the tip has turned round" {
  for degrees in -1080..=1080 {
    bearing = bearing_of(F64(degrees).to_radians())
    expect (F64(degrees) - 22.5 * F64(bearing)).to_radians().sin().abs() < 11.25.to_radians().sin()
  }
}

test "a crack leaves little for one beside it, and most for one that's square to it" {
  var tension = Tension(_ => 201)
  tension.release(node, Losses.beside(0.0), 1.0)
  expect tension.at(node, east) == 10 and tension.at(node, south) == 150
  expect tension.at(node + 1, east) == 201
}

test "one crack takes its share once, and the next takes a share of what's left" {
  var tension = Tension(_ => 201)
  for _ in 0..3 { tension.release(node, Losses.beside(0.0), 1.0) }
  expect tension.at(node, south) == 150

  tension.begin_crack()
  tension.release(node, Losses.beside(0.0), 1.0)
  expect tension.at(node, south) == 112
}

test "fresh glaze has no grain, and beside a crack the grain is square to it" {
  var tension = Tension(_ => 200)
  expect tension.grain(node).strength < 0.001

  tension.release(node, Losses.beside(0.3), 1.0)
  grain = tension.grain(node)
  expect grain.strength > 0.5 and (grain.angle - 0.3).cos().abs() < 0.02
}
