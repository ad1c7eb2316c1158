// Finds the places where the next crack may start.
import math { pi }
import ./glaze { Glaze }
import ./lattice { Node, bowl_radius, is_on_bowl, node_count, place_of }
import ./tip { Passes, Tip }
import ./vector { Vector, polar }

// A branch keeps this far from where lines already join, or it would look as if they had crossed.
const junction_gap = 3.0

// The first crack runs inward from the rim.
pub fn rim_starts() -> List<Tip> {
  claim every start in result { not is_on_bowl(start.node) }

  var starts = List<Tip>()
  for node in 0..node_count {
    place = place_of(node)
    if not is_on_bowl(node) and place.length() < F64(bowl_radius + 1) {
      starts.push(Tip(node, place, place.angle() + pi))
    }
  }

  starts
}

// A branch leaves its line squarely, on either side.
pub fn branch_starts(passes: Passes, junctions: [Vector]) -> List<Tip> {
  claim every start in result { passes.has(start.node) and is_on_bowl(start.node) }

  // No place is overlooked, or the page might say that no branch is left while one is.
  claim every node in 0..node_count { count_at(result, node) == sides_at(passes, junctions, node) }
  claim every node in 0..node_count { has_both_sides(result, passes, junctions, node) }

  var starts = List<Tip>()
  for node, pass in passes {
    invariant every other in 0..node_count {
      count_at(starts, other)
        == if _rest.has(other) { 0 } else { sides_at(passes, junctions, other) }
    }

    invariant every other in 0..node_count {
      _rest.has(other) or has_both_sides(starts, passes, junctions, other)
    }

    if not is_on_bowl(node) { continue }
    if junctions.any(junction => junction.distance_to(pass.mark()) < junction_gap) { continue }
    starts.push(Tip(node, pass.mark(), pass.heading - pi / 2.0))
    starts.push(Tip(node, pass.mark(), pass.heading + pi / 2.0))
  }

  starts
}

spec fn count_at(starts: [Tip], node: Node) -> Int { starts.count(start => start.node == node) }

spec fn sides_at(passes: Passes, junctions: [Vector], node: Node) -> Int {
  pass = passes.get(node) else return 0
  is_crowded = any junction in junctions { junction.distance_to(pass.mark()) < junction_gap }
  if is_on_bowl(node) and not is_crowded { 2 } else { 0 }
}

// Whether a node that should have starts has one square to the left of its line, and one to the
// right.
spec fn has_both_sides(starts: [Tip], passes: Passes, junctions: [Vector], node: Node) -> Bool {
  pass = passes.get(node) else return true
  sides_at(passes, junctions, node) == 0
    or (has_start(starts, node, pass.heading - pi / 2.0)
      and has_start(starts, node, pass.heading + pi / 2.0))
}

spec fn has_start(starts: [Tip], node: Node, heading: F64) -> Bool {
  any start in starts { start.node == node and identical(start.heading, heading) }
}

// A start is offered if it has the tension to get going, and leads where there's still work to do.
pub fn is_worth_offering(start: Tip, glaze: Glaze, is_shared: [Bool]) -> Bool {
  claim if result { start.is_bound_to_step(glaze.tension) }

  start.first_run(glaze) is some(cell) and is_shared[cell]
}

// Of the starts that are near the aim, this favors one that points at it.
pub fn nearest(starts: [Tip], aim: Vector) -> Tip? {
  claim (result is none) == starts.is_empty()
  claim if result is some(found) {
    any start in starts { identical(start, found) }
  }

  starts.min_by(start => {
    offset = aim - start.place
    offset.length() + 0.5 * offset.distance_to(polar(offset.length(), start.heading))
  })
}
