import ./helpers { west }
import ./rules/design { Design, Flower, Patch }
import ./rules/vector { Vector, xy }

const flowers: List<Flower> =
  [xy(0.0, -40.0), xy(-55.0, 35.0), xy(55.0, 35.0)].map(place => Flower { place, radius: 8.0 })

fn after_a_crack(take design: Design) -> Game {
  var game = Game(design)
  expect game.start(west) and game.run(60.0, :straight) is not none
  game
}

test "a stall away from any flower is put down to slack glaze" {
  game = after_a_crack(Design {
    flowers,
    patches: [Patch { place: Vector {}, radius: 30.0, change: -255.0 }],
  })

  expect advice(game) == "It stalled in slack glaze. Press beside a line to branch."
}

test "a branch that's led back to its line is said to have met it" {
  var game = after_a_crack(Design { flowers, tension: 255.0 })
  expect game.start(xy(-25.0, 8.0))
  _ = game.run(0.7, :straight)
  _ = game.run(0.9, :along(0.0))
  _ = game.run(60.0, :along(-1.57))
  expect advice(game) == "It met an older crack. Press beside a line to branch."
}

test "a first crack that's led round in a loop is said to have met itself" {
  var game = Game(Design { flowers, tension: 255.0 })
  expect game.start(west) and game.run(2.0, :straight) is none
  while game.tip is some(tip) and game.run(0.02, :along(tip.heading + 0.2)) is none {}
  expect advice(game) == "It looped back and met itself. Press beside a line to branch."
}

test "a player who has no branch left is told what to do" {
  patches: List<Patch> = [Patch { place: xy(-80.0, 0.0), radius: 7.0, change: 255.0 }]
  expect advice(after_a_crack(Design { flowers, tension: 0.0, patches }))
    .ends_with("Undo, or start over.")
}
