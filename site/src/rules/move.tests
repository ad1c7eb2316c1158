import random
import ../bowls { Bowl, nine }
import ../helpers { anywhere, west }
import ./game { Game }
import ./vector { xy }

// The frames are of every length, from a fraction of a stride to many.
fn crack_at_random(edit game: Game, seed: Int) {
  var rng = random.new(seed), steering = Steering.straight
  if not game.start(anywhere(edit rng)) { return }
  while game.run(0.1 * rng.float().powi(3), steering) is none {
    steering = match rng.below(8) {
      0 => :straight
      1 => :along(6.283 * rng.float())
      2 | 3 => :toward(anywhere(edit rng))
      else => steering
    }
  }
}

test "a game's moves give the same game again, which plays on in the same way" {
  set_time_limit(120s)
  seed = each(0..18)
  design = nine[seed % 9].design()
  var played = Game(design), again = Game(design)
  for i in 0..6 { crack_at_random(edit played, 10 * seed + i) }
  for move in played.moves { expect again.replay(move) }
  expect played == again and played.moves.size > 0

  crack_at_random(edit played, 10 * seed + 6)
  crack_at_random(edit again, 10 * seed + 6)
  expect played == again
}

fn replays(move: Move) -> Bool {
  var game = Game(Bowl.first_frost.design())
  game.replay(move)
}

test "a move is refused unless its crack ends on its last stride" {
  var game = Game(Bowl.first_frost.design())
  expect game.start(west) and game.run(60.0, :straight) == :met_rim
  [move] = game.moves else panic("one crack is one move")
  [leg] = move.legs else panic("its steering never changed")
  expect replays(move)
  for strides in [0, leg.strides - 1, leg.strides + 1, 1 << 50] {
    expect not replays(Move { ..move, legs: [Leg { ..leg, strides }] })
  }
}

test "no number in a move makes it panic, or run for ever" {
  odd = each(0.0 / 0.0, 1.0 / 0.0, -1.0e308, 1.0e17, 5.0e-324)
  steering = each(Steering.straight, Steering.along(odd), Steering.toward(xy(odd, odd)))
  for aim in [west, xy(odd, odd)] {
    expect not replays(Move { aim, legs: [Leg { steering, strides: 1 << 50 }] })
  }
}
