import ./rules/game { Game }
import ./rules/vector { Vector }

// A crack that starts near `aim`, is led toward `first` for a second and a half, and then toward
// `second`.
data Move { aim: Vector, first: Vector, second: Vector }

fn move(aim: (F64, F64), first: (F64, F64), second: (F64, F64)) -> Move {
  Move { aim: xy(aim.0, aim.1), first: xy(first.0, first.1), second: xy(second.0, second.1) }
}

// These were found by a search. A change to how cracks move will call for new ones.
fn solution(bowl: Bowl) -> List<Move> {
  match bowl {
    :first_frost => [
      move((-10, -54), (-43, 16), (15, -12)),
      move((-58, 51), (58, 14), (-29, -15)),
    ]
    :four_winds => [
      move((-10, -54), (-43, 16), (15, -12)),
      move((-51, -18), (-19, 9), (-2, 50)),
      move((-50, 24), (22, 41), (-13, -16)),
      move((20, 29), (30, -28), (1, 45)),
    ]
    :courtyard => [
      move((-33, -36), (-37, -21), (-38, -25)),
      move((-50, 24), (22, 41), (-13, -16)),
      move((74, -8), (9, 45), (-12, 32)),
      move((-57, 1), (18, -62), (1, -72)),
      move((-50, -49), (-4, 13), (27, 18)),
      move((26, -31), (6, 26), (37, -28)),
    ]
    :still_pond => [
      move((42, -47), (24, 23), (24, -54)),
      move((46, -2), (37, -17), (30, -40)),
      move((-9, 48), (46, 13), (-34, -14)),
      move((-43, 12), (63, 18), (25, -3)),
    ]
    :rapids => [
      move((74, -8), (9, 45), (-12, 32)),
      move((27, 33), (3, -71), (-37, 13)),
      move((-7, 30), (-44, 47), (-33, -73)),
      move((-60, -4), (-4, -71), (-8, -37)),
      move((68, -37), (66, 32), (-33, 16)),
    ]
    :sweethearts => [
      move((1, 70), (37, -10), (-73, -20)),
      move((30, -60), (72, -9), (3, -64)),
      move((19, -13), (-43, -5), (-78, 4)),
      move((6, 5), (-11, -46), (-64, -8)),
      move((-42, 46), (76, 20), (21, 64)),
      move((6, -69), (54, -55), (26, 45)),
      move((-12, 6), (3, 6), (25, 49)),
    ]
    :dry_garden => [
      move((-28, 30), (-13, 7), (52, 58)),
      move((10, -55), (-36, -33), (45, -36)),
      move((-22, 23), (30, 59), (-17, -46)),
      move((20, 41), (54, -40), (-1, -27)),
      move((-23, -24), (5, 3), (37, 38)),
      move((-19, -42), (58, -44), (26, 71)),
    ]
    :nautilus => [
      move((51, 60), (37, -45), (-24, 66)),
      move((38, 11), (-15, -20), (56, -12)),
      move((35, -12), (-78, -2), (-27, -61)),
      move((39, -48), (-70, 19), (-62, -36)),
      move((-3, 4), (-51, -33), (-47, 25)),
      move((0, 1), (-36, 39), (39, 36)),
      move((2, -15), (16, -77), (-46, -27)),
      move((-15, -28), (-4, -6), (19, 51)),
      move((29, 61), (-2, -66), (-18, -48)),
    ]
    :night_bloom => [
      move((39, -48), (-70, 19), (-62, -36)),
      move((-5, -55), (-29, 68), (-16, 19)),
      move((60, 18), (-8, 7), (28, -49)),
      move((39, -23), (-17, -21), (32, -21)),
      move((27, -6), (9, 11), (-19, -45)),
      move((52, 5), (-65, 36), (23, 57)),
      move((55, 54), (-51, -13), (71, -16)),
      move((-25, -16), (62, 46), (34, 66)),
      move((57, -16), (-25, -71), (29, -28)),
      move((18, -64), (42, -67), (-68, 13)),
      move((20, 50), (-62, -1), (-49, 24)),
      move((-59, -10), (-62, 21), (47, 64)),
    ]
  }
}

test "every bowl can be finished in its fewest cracks" {
  bowl = each(Bowl.all)
  var game = Game(bowl.design())
  for crack in solution(bowl) {
    expect game.start(crack.aim)
    _ = game.run(1.5, :toward(crack.first))
    _ = game.run(60.0, :toward(crack.second))
  }

  expect game.phase() == :finished and game.glaze.crack_count == game.design.fewest_cracks()
}

test "every flower has room for a crack to pass on each side" {
  flowers = each(Bowl.all).design().flowers
  for i, one in flowers {
    expect one.place.length() + one.radius < 74.0
    for other in flowers[..i] {
      expect one.place.distance_to(other.place) - one.radius - other.radius > 6.0
    }
  }
}

expect Bowl.first_frost.next() == :four_winds and Bowl.night_bloom.next() == :first_frost
expect Bowl.night_bloom.design().flowers.size == 13
