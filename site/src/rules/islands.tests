import ./lattice { cell_at, node_near }
import ./vector { xy }

// A crack along a row or a column of the lattice.
fn line(x1: F64, y1: F64, x2: F64, y2: F64) -> List<Step> {
  (from, to) = (node_near(xy(x1, y1)), node_near(xy(x2, y2)))
  stride = if y1 == y2 { 1 } else { side }
  List.filled_by((to - from) / stride, i => {
    Step { from: from + i * stride, to: from + (i + 1) * stride, crack: 0 }
  })
}

const flowers: List<Cell> = [xy(0.0, -30.0), xy(-30.0, 30.0), xy(30.0, 30.0)].map(cell_at)

fn alone(steps: [Step]) -> List<Bool> { survey(steps, flowers).is_alone }

test "flowers on unbroken glaze aren't separated" { expect alone([]) == [false, false, false] }

test "a crack from rim to rim separates, and a gap of one step doesn't" {
  expect alone(line(-80.0, 0.0, 80.0, 0.0)) == [true, false, false]
  expect alone(line(-80.0, 0.0, 79.0, 0.0)) == [false, false, false]
  expect alone(line(-80.0, 0.0, 5.0, 0.0) + line(6.0, 0.0, 80.0, 0.0)) == [false, false, false]
}

test "cracks that end a diagonal apart leave a way between them" {
  expect alone(line(-80.0, 0.0, 5.0, 0.0) + line(6.0, 1.0, 80.0, 1.0)) == [false, false, false]
}

test "a branch to the rim separates the two flowers that were left" {
  expect alone(line(-80.0, 0.0, 80.0, 0.0) + line(0.0, 0.0, 0.0, 80.0)) == [true, true, true]
}

test "a ring separates what's inside it, without reaching the rim" {
  across = line(20.0, 20.0, 40.0, 20.0) + line(20.0, 40.0, 40.0, 40.0)
  down = line(20.0, 20.0, 20.0, 40.0) + line(40.0, 20.0, 40.0, 40.0)
  expect alone(across + down) == [false, false, true]
}

test "only the glaze round flowers that have company is shared" {
  is_shared = survey(line(-80.0, 0.0, 80.0, 0.0), flowers).is_shared
  expect is_shared[cell_at(xy(0.0, 0.5))] and not is_shared[cell_at(xy(0.0, -0.5))]
  expect not is_shared[cell_at(xy(70.0, 70.0))]
}
