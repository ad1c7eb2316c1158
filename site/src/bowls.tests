import ./rules/game { Game }
import ./rules/lattice { node_count, place_of }
import ./rules/vector { Vector }

// A crack that starts near `aim`, is led toward `first` for a second and a half, and then toward
// `second`.
data LedCrack { aim: Vector, first: Vector, second: Vector }

fn led(aim: (F64, F64), first: (F64, F64), second: (F64, F64)) -> LedCrack {
  LedCrack { aim: xy(aim.0, aim.1), first: xy(first.0, first.1), second: xy(second.0, second.1) }
}

// These were found by a search. A change to how cracks move will call for new ones.
fn solution(bowl: Bowl) -> List<LedCrack> {
  match bowl {
    :first_frost => [
      led((-10, -54), (-43, 16), (15, -12)),
      led((-58, 51), (58, 14), (-29, -15)),
    ]
    :four_winds => [
      led((-10, -54), (-43, 16), (15, -12)),
      led((-51, -18), (-19, 9), (-2, 50)),
      led((-50, 24), (22, 41), (-13, -16)),
      led((20, 29), (30, -28), (1, 45)),
    ]
    :courtyard => [
      led((-33, -36), (-37, -21), (-38, -25)),
      led((-50, 24), (22, 41), (-13, -16)),
      led((74, -8), (9, 45), (-12, 32)),
      led((-57, 1), (18, -62), (1, -72)),
      led((-50, -49), (-4, 13), (27, 18)),
      led((26, -31), (6, 26), (37, -28)),
    ]
    :still_pond => [
      led((42, -47), (24, 23), (24, -54)),
      led((46, -2), (37, -17), (30, -40)),
      led((-9, 48), (46, 13), (-34, -14)),
      led((-43, 12), (63, 18), (25, -3)),
    ]
    :rapids => [
      led((74, -8), (9, 45), (-12, 32)),
      led((27, 33), (3, -71), (-37, 13)),
      led((-7, 30), (-44, 47), (-33, -73)),
      led((-60, -4), (-4, -71), (-8, -37)),
      led((-52, 16), (6, -78), (-16, 54)),
    ]
    :sweethearts => [
      led((17, -62), (62, -1), (1, 70)),
      led((75, 8), (9, 0), (-38, -14)),
      led((-50, 24), (22, 41), (-13, -16)),
      led((-52, 5), (-1, 52), (-64, 46)),
      led((-21, 43), (67, -11), (-38, 48)),
      led((30, 24), (28, 64), (-1, -17)),
      led((45, -53), (13, 72), (-33, -28)),
    ]
    :dry_garden => [
      led((-10, -54), (-43, 16), (15, -12)),
      led((-7, 16), (26, -68), (69, 9)),
      led((35, -7), (11, -32), (-51, 19)),
      led((-43, 12), (63, 18), (25, -3)),
      led((27, 61), (18, -35), (79, -7)),
      led((-73, 1), (79, -14), (4, -63)),
    ]
    :nautilus => [
      led((-8, -66), (63, 39), (4, 61)),
      led((-7, 16), (26, -68), (69, 9)),
      led((-54, 46), (11, -5), (70, 30)),
      led((-66, -13), (26, -50), (56, 21)),
      led((-7, 30), (-44, 47), (-33, -73)),
      led((-3, -25), (-19, -49), (22, 38)),
      led((-52, 16), (6, -78), (-16, 54)),
      led((41, 1), (-8, 36), (19, 3)),
      led((33, -42), (33, -6), (-11, 43)),
    ]
    :night_bloom => [
      led((-34, -27), (-38, -8), (-16, -37)),
      led((-29, -25), (0, -14), (-64, 36)),
      led((33, -42), (33, -6), (-11, 43)),
      led((-9, 48), (46, 13), (-34, -14)),
      led((32, 11), (77, -18), (-19, -72)),
      led((60, -6), (-2, 76), (-28, 71)),
      led((-69, 33), (26, 32), (-38, 24)),
      led((-74, 16), (54, 12), (-48, -50)),
      led((-60, 21), (2, 37), (-41, 3)),
      led((25, -39), (7, -77), (-53, 40)),
      led((-12, 51), (-4, -33), (18, 13)),
      led((51, -35), (2, 24), (-51, -1)),
    ]
    :kiln(_) => panic("only the nine have recorded solutions")
  }
}

test "every bowl can be finished in its fewest cracks" {
  bowl = each(nine)
  var game = Game(bowl.design())
  for crack in solution(bowl) {
    expect game.start(crack.aim)
    _ = game.run(1.5, :toward(crack.first))
    _ = game.run(60.0, :toward(crack.second))
  }

  expect game.phase() == :finished and game.glaze.crack_count == game.design.fewest_cracks()
}

test "a branch can close the narrow gap that a crack left as it skimmed the rim" {
  var game = Game(Bowl.first_frost.design())
  expect game.start(xy(11.0, -31.0)) and game.run(5.0, :toward(xy(23.0, 30.0))) is none
  expect game.run(60.0, :toward(xy(-4.0, 62.0))) == :stalled and game.alone_count() == 0
  expect game.start(xy(12.4, 79.0)) and game.run(60.0, :straight) == :met_rim
  expect game.alone_count() == 1
}

test "every flower has room for a crack to pass on each side" {
  flowers = each(nine).design().flowers
  for i, one in flowers {
    expect one.place.length() + one.radius < 74.0
    for other in flowers[..i] {
      expect one.place.distance_to(other.place) - one.radius - other.radius > 6.0
    }
  }
}

// A crack is proved to need tension, and never to add any. So this is why no flower is ever cut,
// and why its heart can stand for all of it.
test "no flower's paint holds any tension, and each has its heart well inside it" {
  design = each(nine).design()
  tension = design.cooled()
  for painted in design.flowers {
    expect place_of(painted.heart()).distance_to(painted.place) < painted.radius - 2.0
    for node in 0..node_count {
      if place_of(node).distance_to(painted.place) <= painted.radius {
        expect tension.average(node) == 0.0
      }
    }
  }
}

expect Bowl.first_frost.choice().next() == :ready(:four_winds)
expect Bowl.night_bloom.choice().next() == :ready(:first_frost)
expect Bowl.night_bloom.design().flowers.size == 13

test "each of the nine is saved under the name that it has always had" {
  bowl = each(nine)
  expect json.encode(bowl) == json.quote(bowl.name())
}
