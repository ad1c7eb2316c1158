import ./lattice { node_near }
import ./vector { xy }

fn stored(design: Design, x: F64, y: F64) -> Int { design.cooled().at(node_near(xy(x, y)), 0) }

test "each patch adds its whole change at its center, and nothing beyond its edge" {
  plain = Design { flowers: [], tension: 100.0 }
  patched = Design {
    ..plain,
    patches: [
      Patch { place: xy(-30.0, 0.0), radius: 20.0, change: 80.0 },
      Patch { place: xy(30.0, 10.0), radius: 20.0, change: -48.0 },
    ],
  }

  changes = [(-30.0, 0.0), (30.0, 10.0), (30.0, 20.0), (30.0, 30.0), (0.0, 0.0)].map(
    ((x, y)) => stored(patched, x, y) - stored(plain, x, y)
  )
  expect changes == [80, -48, -27, 0, 0]
}

test "tension that's out of range stops at the ends, and doesn't wrap round" {
  expect stored(Design { flowers: [], tension: 300.0 }, 0.0, 0.0) == 255
  expect stored(Design { flowers: [], tension: -50.0 }, 0.0, 0.0) == 0
}
