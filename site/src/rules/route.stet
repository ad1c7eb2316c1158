// Looks for a flawless way. It sketches many cracks roughly, and runs the most promising by the
// real rules. It favors those with room to spare, so that an unsteady hand can follow them.
import math { tau }
import random
import ./design { Design, Flower }
import ./game { Game }
import ./islands { island_around }
import ./lattice { bowl_radius, cell_at }
import ./tip { Sketch, Tip }
import ./vector { Vector, polar, xy }
import ./way { Stroke, after_stroke, ample_time, is_flawless_way, outcome }

const sketches_a_crack = 900
const trials_a_crack = 4

// In radians, to either side of the way that a crack sets off.
const widest_lead = 0.8

// A sketch has to keep this many cells from a flower's edge, and have this much tension to spare.
const least_room = 2.4
const least_spare = 2

// More than this is no better.
const ample_room = 6.0
const ample_spare = 25.0

const slips = [xy(1.5, 1.5), xy(1.5, -1.5), xy(-1.5, 1.5), xy(-1.5, -1.5)]

// Flowers that still share an island, and for each cell, whether it's part of that.
data Island { flowers: List<Flower>, has_cell: List<Bool> }

// Which side of a sketch each flower is on, and how near it comes to the edge of any.
data Cut { is_on_right: List<Bool>, room: F64 }

data Plan { stroke: Stroke, cut: Cut, merit: F64 }

// It never goes back on a crack, so none doesn't mean that there's no way.
pub fn find_way(design: Design, edit dice: random.Rng) -> List<Stroke>? {
  claim if result is some(way) { is_flawless_way(design, way) }

  var game = Game(design), way = List<Stroke>()

  // Slips add up, so the whole way is rehearsed on a second bowl by an unsteady hand.
  var rehearsal = copy game
  while crowded_island(game) is some(island) {
    invariant identical(some(game), outcome(design, way))

    (stroke, next) = try parting_crack(game, edit rehearsal, island, edit dice)
    way.push(stroke)
    game = next
  }

  is_flawless = game.phase() == :finished and game.glaze.crack_count == design.fewest_cracks()
  if is_flawless { way } else { none }
}

fn crowded_island(game: Game) -> Island? {
  first = try game.is_alone.find(false)
  has_cell = island_around(game.glaze.steps, game.hearts[first])
  Island { flowers: game.design.flowers.filter(it => has_cell[it.heart()]), has_cell }
}

// A crack that leaves some of the island's flowers on each side, and the game that follows it.
fn parting_crack(
  game: Game,
  edit rehearsal: Game,
  island: Island,
  edit dice: random.Rng,
) -> (Stroke, Game)? {
  claim if result is some(found) { identical(found.1, after_stroke(game, found.0)) }

  var trials = 0
  for plan in plans_for(game, island, edit dice).sorted_by(plan => -plan.merit) {
    if not forgives_slips(game, island, plan) { continue }
    next = after_stroke(game, plan.stroke)
    parted = parted_from_first(next, island)
    if parted.has(true) {
      rehearsed = after_unsteady_stroke(rehearsal, plan.stroke, edit dice)
      if parted_from_first(rehearsed, island) == parted {
        rehearsal = rehearsed
        return (plan.stroke, next)
      }
    }

    trials += 1
    if trials == trials_a_crack { break }
  }

  none
}

fn parted_from_first(game: Game, island: Island) -> List<Bool> {
  has_cell = island_around(game.glaze.steps, island.flowers[0].heart())
  island.flowers.map(it => not has_cell[it.heart()])
}

fn after_unsteady_stroke(take game: Game, stroke: Stroke, edit dice: random.Rng) -> Game {
  slip = polar(0.8, tau * dice.float())
  _ = game.start(stroke.press + slip)
  _ = game.run(0.2, :toward(stroke.press + slip))
  _ = game.run(ample_time, :toward(stroke.lead - slip))
  game
}

fn plans_for(game: Game, island: Island, edit dice: random.Rng) -> List<Plan> {
  starts = game.starts.filter(start => island.has_cell[cell_at(ahead_of(start))])
  var plans = List<Plan>()
  for _ in 0..sketches_a_crack {
    start = dice.choice(starts) else break
    turn = widest_lead * (2.0 * dice.float() - 1.0)
    lead = rounded(start.place + polar(22.0 + 130.0 * dice.float().powi(2), start.heading + turn))
    if lead.length() > F64(bowl_radius) { continue }
    sketch = start.sketch(game.glaze, :toward(lead)) else continue
    cut = cut_of(sketch, island.flowers) else continue
    balance = F64(min(cut.is_on_right.count(it => it), cut.is_on_right.count(it => not it)))
    if balance == 0.0 { continue }

    // A hand that's late to a sharp turn would miss it, and a slip grows once the lead is passed.
    unled = max(F64(sketch.places.size) / start.place.distance_to(lead) - 1.0, 0.0)
    merit = 2.0 * min(cut.room / ample_room, 1.0)
      + min(F64(sketch.spare) / ample_spare, 1.0)
      + balance / F64(island.flowers.size)
      - turn.abs()
      - 2.0 * unled
    plans.push(Plan { stroke: Stroke { press: rounded(ahead_of(start)), lead }, cut, merit })
  }

  plans
}

// Whether the same flowers would be parted by a hand that missed both places a little.
fn forgives_slips(game: Game, island: Island, plan: Plan) -> Bool {
  slips.all(slip => {
    start = game.start_near(plan.stroke.press + slip) else return false
    if start.place.distance_to(plan.stroke.press) > 6.0 { return false }
    sketch = start.sketch(game.glaze, :toward(plan.stroke.lead - slip * 0.5)) else return false
    cut_of(sketch, island.flowers) is some(cut) and cut.is_on_right == plan.cut.is_on_right
  })
}

// It's none if the sketch is too close a thing.
fn cut_of(sketch: Sketch, flowers: [Flower]) -> Cut? {
  if sketch.spare < least_spare { return none }
  var cut = Cut { is_on_right: [], room: F64.infinity() }
  for flower in flowers {
    (distance, is_on_right) = as_passed(sketch.places, flower.place)
    if distance - flower.radius < least_room { return none }
    cut.room = min(cut.room, distance - flower.radius)
    cut.is_on_right.push(is_on_right)
  }

  cut
}

// How near a path comes to a place, and whether that's then on its right.
fn as_passed(path: [Vector], place: Vector) -> (F64, Bool) {
  var nearest = 1, distance = path[1].distance_to(place)
  for i in 2..path.size {
    if path[i].distance_to(place) < distance {
      nearest = i
      distance = path[i].distance_to(place)
    }
  }

  (forward, aside) = (path[nearest] - path[nearest - 1], place - path[nearest])
  (distance, forward.x * aside.y > forward.y * aside.x)
}

fn ahead_of(start: Tip) -> Vector { start.place + polar(3.5, start.heading) }

fn rounded(place: Vector) -> Vector { xy(place.x.round(), place.y.round()) }
