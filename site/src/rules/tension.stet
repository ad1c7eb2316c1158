// The tension in the glaze. It has a direction: a crack releases the pull across itself, and leaves
// most of the pull along itself. So beside an old crack there's too little to feed a new one that
// runs the same way, but enough for one that comes in squarely.
import math { pi }
import ./lattice { Node, node_count }
import ./vector { Vector, polar }

// A crack needs at least this much tension to advance. The most that a glaze can hold is 255.
pub const toughness = 60

// Tension is kept for eight bearings, which share half a turn, since a line runs both ways.
const bearing_count = 8
const bearing_angle = pi / F64(bearing_count)
pub type Bearing = Int where 0 <= it < bearing_count

// The share of the tension that a crack takes from the glaze right beside it.
const loss_alongside = 0.95
const loss_square_on = 0.25

pub fn bearing_of(heading: F64) -> Bearing {
  (heading / bearing_angle).round().to_int_clamped().floor_mod(bearing_count)
}

pub type Tension {
  left: List<u8>,

  // A crack takes its share of what it found, however often it passes the same node.
  found: List<u8>,
}
  claim @left.size == node_count * bearing_count and @found.size == @left.size

// A glaze that has just cooled pulls equally in every direction.
pub fn Tension.new(stored_at: fn(Node) -> u8) -> Tension {
  var left = List.filled(node_count * bearing_count, u8(0))
  for node in 0..node_count {
    stored = stored_at(node)
    for bearing in 0..bearing_count { left[node * bearing_count + bearing] = stored }
  }

  Tension { found: left, left }
}

// The tension that would feed a crack that came through this node on this bearing.
pub fn Tension.at(self, node: Node, bearing: Bearing) -> u8 {
  @left[node * bearing_count + bearing]
}

pub fn Tension.average(self, node: Node) -> F64 {
  var total = 0
  for bearing in 0..bearing_count { total += @at(node, bearing) }
  F64(total) / F64(bearing_count)
}

// Whether a crack would stall here, whichever way it came.
pub fn Tension.stalls_every_crack(self, node: Node) -> Bool {
  claim result == every bearing in 0..bearing_count { @at(node, bearing) < toughness }

  for bearing in 0..bearing_count {
    if @at(node, bearing) >= toughness { return false }
  }

  true
}

// The tension on the node's slackest bearing, and on its tightest.
pub fn Tension.extremes(self, node: Node) -> (u8, u8) {
  var least = @at(node, 0), most = @at(node, 0)
  for bearing in 1..bearing_count {
    least = min(least, @at(node, bearing))
    most = max(most, @at(node, bearing))
  }

  (least, most)
}

// The line along which a crack runs most easily, and how much more easily, from 0 to about 1.
pub data Grain { angle: F64, strength: F64 }

// Angles are doubled while they're added up, so that opposite headings count as the same line.
const doubled_bearings: List<Vector> =
  List.filled_by(bearing_count, bearing => polar(1.0, 2.0 * bearing_angle * F64(bearing)))

pub fn Tension.grain(self, node: Node) -> Grain {
  var sum = Vector {}
  for bearing in 0..bearing_count { sum += doubled_bearings[bearing] * F64(@at(node, bearing)) }
  Grain { angle: sum.angle() / 2.0, strength: sum.length() / (4.0 * @average(node) + 1.0) }
}

pub spec fn Tension.is_at_most(self, other: Tension) -> Bool {
  every node in 0..node_count {
    every bearing in 0..bearing_count { @at(node, bearing) <= other.at(node, bearing) }
  }
}

pub fn Tension.begin_crack(edit self) {
  claim @left == old @left

  @found = @left
}

// How much of the tension on each bearing is lost right beside a crack.
pub type Losses { shares: List<F64> }

pub fn Losses.beside(heading: F64) -> Losses {
  shares = List.filled_by(bearing_count, bearing => {
    alignment = (F64(bearing) * bearing_angle - heading).cos().powi(2)
    loss_square_on + (loss_alongside - loss_square_on) * alignment
  })

  Losses { shares }
}

// `closeness` is 1 on the crack, and falls to 0 where the crack is too far off to be felt.
pub fn Tension.release(edit self, node: Node, losses: Losses, closeness: F64) {
  // Tension that has been released never comes back.
  claim @is_at_most(old self)

  for bearing in 0..bearing_count {
    at = node * bearing_count + bearing
    kept = F64(@found[at]) * (1.0 - losses.shares[bearing] * closeness)
    @left[at] = min(@left[at], u8(kept.to_int_clamped(0, 255)))
  }
}
