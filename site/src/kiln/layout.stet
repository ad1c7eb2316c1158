// Where the kiln paints its flowers, and how large.
import math { pi, tau }
import random
import ../rules/design { Flower }
import ../rules/vector { Vector, polar, xy }

pub type Pattern = wreath | spiral | mirror | pinwheel | meadow

// No flower reaches farther than this from the center.
const farthest_edge = 73.0

// There are `count` flowers, of about `radius`, and at least `gap` apart from edge to edge. Where
// two are crowded, they may come out very small.
pub fn lay_out(
  pattern: Pattern,
  count: Size,
  radius: F64,
  gap: F64,
  edit dice: random.Rng,
) -> List<Flower> {
  reach = farthest_edge - radius - between(edit dice, 0.0, 70.0 / F64(count))
  var wished = match pattern {
    :wreath => wreath(count, radius, reach, edit dice)
    :spiral => spiral(count, radius, reach, edit dice)
    :mirror => scattered(:mirrored, count, radius, reach, edit dice)
    :pinwheel => {
      arms = dice.choice([2, 3, 4].filter(it => count % it <= 1 and count >= 2 * it)) else 2
      scattered(:turned(arms), count, radius, reach, edit dice)
    }
    :meadow => scattered(:turned(1), count, radius, reach, edit dice)
  }

  if pattern != :wreath { spread(edit wished, gap + 90.0 / F64(count)) }
  turn = if pattern == :mirror { pi / 4.0 * F64(dice.below(8)) } else { tau * dice.float() }
  List.filled_by(wished.size, i => {
    Flower { place, radius: wish } = wished[i]
    var fitted = min(wish, farthest_edge - place.length())
    for j, other in wished {
      // Two that are too close share what room there is, in proportion to their sizes.
      room = (place.distance_to(other.place) - gap) * wish / (wish + other.radius)
      if j != i { fitted = min(fitted, room) }
    }

    Flower { place: polar(place.length(), place.angle() + turn), radius: fitted }
  })
}

// Eases crowded flowers apart. They all move at once, which keeps any symmetry that they have.
fn spread(edit flowers: List<Flower>, gap: F64) {
  for _ in 0..12 {
    flowers = flowers.map(one => {
      var place = one.place
      for other in flowers {
        distance = one.place.distance_to(other.place)
        overlap = one.radius + other.radius + gap - distance
        if distance > 0.0 and overlap > 0.0 {
          place += (one.place - other.place) * (0.3 * overlap / distance)
        }
      }

      Flower {
        place: place * min((farthest_edge - one.radius) / place.length(), 1.0),
        radius: one.radius,
      }
    })
  }
}

pub fn between(edit dice: random.Rng, low: F64, high: F64) -> F64 {
  low + (high - low) * dice.float()
}

// A ring, with a few flowers inside it. If it can, it alternates large and small, or stands in
// pairs.
fn wreath(count: Size, radius: F64, reach: F64, edit dice: random.Rng) -> List<Flower> {
  inner = if count <= 7 { dice.below(2) } else { (count - 5) / 2 + dice.below(2) }
  outer = count - inner
  beat = if outer % 2 == 0 { between(edit dice, 0.05, 0.2) } else { 0.0 }
  (swell, lean) = if dice.chance(0.5) { (beat, 0.0) } else { (0.0, beat) }
  inner_reach = if inner == 1 { 0.0 } else { between(edit dice, 11.0, 16.0) + 2.5 * F64(inner) }
  inner_radius = radius * (if inner == 1 { 1.3 } else { between(edit dice, 0.8, 1.1) })
  twist = tau * dice.float()
  List.filled_by(outer, i => {
    sign = if i % 2 == 0 { 1.0 } else { -1.0 }
    Flower {
      place: polar(
        reach * (1.0 - swell * (1.0 + sign) / 2.0),
        tau * (F64(i) + sign * lean) / F64(outer),
      ),
      radius: radius * (1.0 + sign * swell),
    }
  })
    + List.filled_by(inner, i => Flower {
      place: polar(inner_reach, twist + tau * F64(i) / F64(inner)),
      radius: inner_radius,
    })
}

// This is how a sunflower sets its seeds. They grow either outward or inward.
fn spiral(count: Size, radius: F64, reach: F64, edit dice: random.Rng) -> List<Flower> {
  angle = between(edit dice, 2.36, 2.44) * (if dice.chance(0.5) { 1.0 } else { -1.0 })
  growth = between(edit dice, 0.3, 0.55) * (if dice.chance(0.6) { 1.0 } else { -1.0 })
  List.filled_by(count, i => {
    share = (F64(i) + 0.5) / (F64(count) - 0.5)
    Flower {
      place: polar(reach * share.sqrt(), angle * F64(i)),
      radius: radius * (1.0 + growth * (share - 0.5)),
    }
  })
}

type Symmetry = mirrored | turned(arms: Int)

// Each new flower comes with its images, and takes the roomiest of a few places.
fn scattered(
  symmetry: Symmetry,
  count: Size,
  radius: F64,
  reach: F64,
  edit dice: random.Rng,
) -> List<Flower> {
  var flowers = List<Flower>()
  while flowers.size < count {
    size = radius * between(edit dice, 0.82, 1.25)
    choices = List.filled_by(10, _ => {
      place = polar(reach * dice.float().sqrt(), tau * dice.float())
      images_of(place, symmetry, count - flowers.size).map(it => Flower { place: it, radius: size })
    })

    flowers.append(
      choices.max_by(choice => elbow_room(choice, flowers)) else panic("there are ten")
    )
  }

  flowers
}

// Where there are too few left for a whole set, one goes on the axis.
fn images_of(place: Vector, symmetry: Symmetry, left: Int) -> List<Vector> {
  match symmetry {
    :mirrored if left % 2 == 1 => [xy(0.0, place.y)]
    :mirrored => [place, xy(-place.x, place.y)]
    :turned(arms) if left % arms != 0 => [Vector {}]
    :turned(arms) =>
      List.filled_by(arms, i => polar(place.length(), place.angle() + tau * F64(i) / F64(arms)))
  }
}

// The rim counts as a neighbor too, or the middle would be left bare.
fn elbow_room(set: [Flower], earlier: [Flower]) -> F64 {
  first = set[0]
  nearest = (set[1..].list() + earlier.list())
    .map(it => it.place.distance_to(first.place) - it.radius)
    .min()
  min(nearest else F64.infinity(), 1.6 * (83.0 - first.place.length()))
}
