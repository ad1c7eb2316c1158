import random
import ../helpers { west }
import ./design { Flower, Patch }
import ./vector { xy }

fn flower(x: F64, y: F64) -> Flower { Flower { place: xy(x, y), radius: 9.0 } }

const three = Design { flowers: [flower(0.0, -40.0), flower(-35.0, 35.0), flower(35.0, 35.0)] }

fn crack(edit game: Game, aim: Vector) -> Ending? {
  expect game.start(aim)
  game.run(60.0, :straight)
}

test "a crack and a branch give three flowers their islands" {
  var game = Game(three)
  expect game.phase() == :aiming and game.alone_count() == 0
  expect crack(edit game, west) == :met_rim
  expect game.is_alone == [true, false, false] and game.phase() == :aiming
  expect crack(edit game, xy(0.0, 10.0)) == :met_rim
  expect game.alone_count() == 3 and game.phase() == :finished
  expect not game.start(west)
}

test "no second crack starts while one is running" {
  var game = Game(three)
  expect game.start(west) and game.run(1.0, :straight) is none
  expect game.phase() == :running and not game.start(xy(-70.0, 10.0))
  expect game.glaze.crack_count == 1
}

test "a crack stalls at a flower, and a branch can carry on from it" {
  var game = Game(three)
  expect crack(edit game, xy(0.0, -70.0)) == :stalled
  expect game.ends[0].place.distance_to(xy(0.0, -50.0)) < 1.5 and game.alone_count() == 0
  expect crack(edit game, xy(10.0, -60.0)) == :met_rim
}

test "a branch leaves squarely, on the side of the aim" {
  var game = Game(Design { flowers: three.flowers + [flower(40.0, -40.0)] })
  _ = crack(edit game, west)
  for y in [-12.0, 12.0] {
    start = game.start_near(xy(20.0, y)) else panic("there's no start")
    expect start.place.distance_to(xy(20.0, 0.0)) < 2.2
    expect start.heading.sin().is_near(y.sign(), 0.01)
  }
}

test "no branch is offered into a finished island, or straight across from a junction" {
  var game = Game(Design { flowers: three.flowers + [flower(0.0, 60.0)] })
  _ = crack(edit game, west)
  expect game.starts.all(start => start.heading.sin() > 0.0)

  game = Game(Design { flowers: three.flowers + [flower(40.0, -40.0)] })
  _ = crack(edit game, west)
  _ = crack(edit game, xy(0.0, 10.0))
  expect game.start_near(xy(0.0, -10.0)) is some(start) and start.place.length() > 2.0
}

test "a branch is offered on both sides, all along every line that runs through shared glaze" {
  corners = [
    xy(-60.0, -20.0), xy(-60.0, 20.0), xy(60.0, -20.0), xy(60.0, 20.0), xy(-30.0, 60.0),
    xy(30.0, 60.0),
  ]
  var game = Game(Design { flowers: corners.map(it => flower(it.x, it.y)), tension: 220.0 })
  _ = crack(edit game, west)
  _ = crack(edit game, xy(0.0, 10.0))
  for far in 10..=70 by 5 {
    for aside in [-3.0, 3.0] {
      for aim in [xy(-F64(far), aside), xy(F64(far), aside), xy(aside, F64(far))] {
        start = game.start_near(aim) else panic("there's no start")
        expect (start.place + polar(3.0, start.heading)).distance_to(aim) < 2.0
      }
    }
  }
}

// The last crack of this game is stopped by a slack spot, just short of where it would have ended.
fn stopped_short(seed: Int) -> Game {
  var rng = random.new(seed)
  moves = List.filled_by(1 + seed % 2, _ => (rng.float() * 6.283, rng.float() * 6.283))
  tight = Design { ..three, tension: 200.0 }
  goal = played(tight, moves).ends[moves.size - 1].place
  slack = Patch { place: goal, radius: 2.0 + 3.0 * rng.float(), change: -255.0 }
  played(Design { ..tight, patches: [slack] }, moves)
}

// Each move is the angle of an aim, and the heading that its crack is steered to.
fn played(take design: Design, moves: [(F64, F64)]) -> Game {
  var game = Game(design)
  for (angle, heading) in moves {
    expect game.start(polar(60.0, angle)) and game.run(60.0, :along(heading)) is not none
  }

  game
}

// Runs a branch straight, whether or not it's on offer.
fn frees_a_flower(game: Game, take branch: Tip) -> Bool {
  var glaze = copy game.glaze, passes = Passes()
  expect glaze.start_crack(branch.node)
  while branch.creep(edit glaze, edit passes, :straight) is none {}
  survey(glaze.steps, game.hearts).is_alone != game.is_alone
}

test "a branch that would free a flower is on offer, however short it is" {
  set_time_limit(120s)
  game = stopped_short(each(0..32))
  withheld =
    branches.branch_starts(game.passes, game.junctions).filter(it => not game.starts.has(it))
  expect withheld.filter(branch => frees_a_flower(game, branch)).map(branch => branch.place) == []
}

test "the bowl is spent when no line has the tension for a branch" {
  var game = Game(Design {
    ..three,
    tension: 0.0,
    patches: [Patch { place: xy(-80.0, 0.0), radius: 7.0, change: 255.0 }],
  })

  expect crack(edit game, west) == :stalled
  expect game.phase() == :spent
}

test "a crack takes the same path at any frame rate" {
  var slow = Game(three), fast = Game(three)
  expect slow.start(west) and fast.start(west)
  while slow.run(0.05, :toward(xy(10.0, 12.0))) is none {}
  while fast.run(0.004, :toward(xy(10.0, 12.0))) is none {}
  expect slow.lines() == fast.lines()
}

test "a branch sets off at the speed of the tension across its line, and not of the average" {
  var game = Game(Design { ..three, tension: 250.0 })
  _ = crack(edit game, west)
  expect game.start(xy(0.0, 10.0))
  from = game.tip?.place else panic("there's no tip")
  _ = game.run(0.25, :straight)

  // The line left about 190 across it, which is good for 38 cells a second. A crack starts at 0.35
  // of that and gains a sixteenth with each cell, so it covers 5.6 * (e^(38 / 64) - 1), or 4.5. The
  // average there is about 110, which would take it less than 2.
  expect game.tip is some(tip) and tip.place.distance_to(from).is_near(4.5, 0.4)
}
