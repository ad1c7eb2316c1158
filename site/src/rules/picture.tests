// The proofs are about the lattice, but the player sees smooth lines. These tests play at random,
// and hold the drawn lines to the same rules by plain geometry, which knows nothing of the lattice.
import random
import ../helpers { anywhere }
import ../words { advice }
import ./design { Design, Flower, Patch }
import ./game { Game }
import ./lattice { is_on_bowl, node_near }
import ./tip { Steering }
import ./vector { Vector, polar }

data Segment { from: Vector, to: Vector }

fn segments_of(game: Game) -> List<Segment> {
  game.lines().flat_map(line => {
    List.filled_by(line.size - 1, i => Segment { from: line[i], to: line[i + 1] })
  })
}

fn Segment.side_of(self, point: Vector) -> F64 {
  (@to.x - @from.x) * (point.y - @from.y) - (@to.y - @from.y) * (point.x - @from.x)
}

fn Segment.crosses(self, other: Segment) -> Bool {
  @side_of(other.from) * @side_of(other.to) < 0.0
    and other.side_of(@from) * other.side_of(@to) < 0.0
}

// Two places are separated if some loop of lines crosses the straight way between them an odd
// number of times. The rim counts as a single point, since the straight way never crosses it.
fn are_separated(game: Game, a: Vector, b: Vector) -> Bool {
  way = Segment { from: a, to: b }

  // Each crack grows from a point that's already known, so one pass gives every point its parity.
  var is_odd = Map<(u64, u64), Bool>()
  for i, line in game.lines() {
    var parity = if i == 0 { false } else { is_odd.get(key_of(line[0])) else panic("a stray line") }
    is_odd[key_of(line[0])] = parity
    for j in 1..line.size {
      if way.crosses(Segment { from: line[j - 1], to: line[j] }) { parity = not parity }
      if is_odd.get_or_insert(key_of(line[j]), parity) != parity { return true }
    }

    if game.ends[i].ending == :met_rim and parity { return true }
  }

  false
}

fn key_of(point: Vector) -> (u64, u64) { (point.x.bits(), point.y.bits()) }

fn random_design(edit rng: random.Rng) -> Design {
  var flowers = List<Flower>()
  for _ in 0..2 + rng.below(5) {
    flowers.push(Flower { place: anywhere(edit rng, radius: 65.0), radius: 5.0 })
  }

  patch = Patch {
    place: anywhere(edit rng, radius: 70.0),
    radius: 30.0,
    change: rng.float() * 300.0 - 150.0,
  }

  Design { flowers, tension: 120.0 + 130.0 * rng.float(), patches: [patch] }
}

fn random_steering(edit rng: random.Rng) -> Steering {
  match rng.below(5) {
    0 | 1 => :along(rng.float() * 6.283)
    2 => :straight
    else => :toward(anywhere(edit rng, radius: 90.0))
  }
}

fn random_game(seed: Int, most_cracks: Int = 9) -> Game {
  var rng = random.new(seed)
  var game = Game(random_design(edit rng))
  while game.ends.size < most_cracks and game.start(anywhere(edit rng)) {
    while game.run(rng.float(), random_steering(edit rng)) is none {}
  }

  game
}

test "drawn lines never cross, and never enter a flower" {
  game = random_game(each(0..12))
  segments = segments_of(game)
  for i, segment in segments {
    expect not segments[..i].any(earlier => earlier.crosses(segment))
    expect game.design.flowers.all(it => it.place.distance_to(segment.to) > it.radius - 0.75)
  }
}

test "a flower counts as alone exactly when the drawn lines part it from every other" {
  game = random_game(each(12..40))
  for i, flower in game.design.flowers {
    parted = game.design.flowers.count(other => are_separated(game, flower.place, other.place))
    expect game.is_alone[i] == (parted == game.design.flowers.size - 1)
  }
}

test "the random games have every kind of ending, and flowers both alone and not" {
  games = List.filled_by(8, i => random_game(12 + i))
  expect Set.of(games.flat_map(game => game.ends.map(end => end.ending))).size == 3
  expect Set.of(games.flat_map(game => game.is_alone)).size == 2
}

test "a line is drawn as far as the rim only where its crack begins or ends there" {
  // In the last of these, a crack meets an older one just where that reaches the rim.
  game = random_game(each(List.filled_by(12, i => 40 + i) + [5577]))
  lines = game.lines()
  for i, line in lines {
    at_rim = line.map(point => point.length() > 80.7)
    expect at_rim[0] == (i == 0) and not at_rim[1..line.size - 1].has(true)
    rim_ends = lines[..i].flat_map(older => older.filter(point => point.length() > 80.7))
    ends_at_rim = game.ends[i].ending == :met_rim or rim_ends.has(line[line.size - 1])
    expect at_rim[line.size - 1] == ends_at_rim
  }
}

test "each point of a line is drawn in the square of the node that its crack reached" {
  game = random_game(each(52..58))
  drawn = game.lines().flat_map(line => line[1..].list())
  expect drawn.size == game.glaze.steps.size
  for i, step in game.glaze.steps {
    if is_on_bowl(step.to) { expect node_near(drawn[i]) == step.to }
  }
}

// What anyone who looked at the lines would say of how the last one ended.
fn ending_seen(lines: [List<Vector>]) -> Str {
  (older, line) = (lines[..lines.size - 1], lines[lines.size - 1])
  end = line[line.size - 1]
  if older.any(other => other.has(end)) { return "It met an older crack" }
  if line[..line.size - 1].has(end) { return "It looped back and met itself" }
  if end.length() > 80.7 { "It reached the rim" } else { "It stalled" }
}

test "what the page says of an ending is what the drawn lines show" {
  games = List
    .filled_by(40, seed => random_game(seed, most_cracks: 1 + seed % 3))
    .filter(game => game.phase() == :aiming)
  for game in games { expect advice(game).starts_with(ending_seen(game.lines())) }
  expect Set.of(games.map(game => Text(ending_seen(game.lines())))).size == 4
}

// The places where a line branches from another, or ends on one or on the rim.
fn junctions_of(game: Game) -> List<Vector> {
  joins = game.ends.filter(end => end.ending != :stalled).map(end => end.place)
  game.lines()[1..].map(line => line[0]) + joins
}

test "a branch is offered only where it's clear of every junction, and can get going" {
  game = random_game(each(58..70), most_cracks: 4)
  aims = game.ends.flat_map(end => List.filled_by(6, i => end.place + polar(2.0, F64(i))))
  for aim in aims {
    start = game.start_near(aim) else continue
    expect is_on_bowl(start.node)
    expect junctions_of(game).all(junction => junction.distance_to(start.place) >= 3.0)

    var trial = copy game
    expect trial.start(aim)
    while trial.tip is some(tip) and tip.place.distance_to(start.place) < 3.0 {
      expect trial.run(0.01, :straight) is none
    }
  }
}
