// The rules see the bowl as a fine square lattice. Cracks run along its edges, from node to node,
// and the glaze is the cells in between. So a crack has no width, and there's never any doubt about
// whether two cracks touch, or whether a gap is open.
import ./vector { Vector, xy }

pub const bowl_radius = 80

// The lattice leaves a margin round the bowl, so that every node on the bowl has four neighbors.
pub const side = 168
pub const middle = side / 2
pub const node_count = side * side

// Nodes are numbered along each row, from the top left.
pub type Node = Int where 0 <= it < node_count

// A cell has the number of the node at its top left corner.
pub type Cell = Node

// One edge of the lattice that has cracked. Cracks are numbered from 0, in the order they began.
pub data Step { from: Node, to: Node, crack: Int }

pub fn Step.touches(self, node: Int) -> Bool { @from == node or @to == node }

pub fn are_neighbors(a: Node, b: Node) -> Bool { (a - b).abs() == 1 or (a - b).abs() == side }

pub fn is_on_bowl(node: Node) -> Bool {
  (x, y) = (node % side - middle, node / side - middle)
  x * x + y * y < bowl_radius * bowl_radius
}

pub fn place_of(node: Node) -> Vector { xy(F64(node % side - middle), F64(node / side - middle)) }

pub fn node_near(place: Vector) -> Node { line_near(place.y) * side + line_near(place.x) }

fn line_near(coordinate: F64) -> Int {
  (coordinate + F64(middle) + 0.5).to_int_clamped(0, side - 1)
}

pub fn cell_at(place: Vector) -> Cell { node_near(place - xy(0.5, 0.5)) }

expect place_of(node_near(xy(-3.4, 7.6))) == xy(-3.0, 8.0)
expect place_of(cell_at(xy(-3.4, 7.6))) == xy(-4.0, 7.0)
expect is_on_bowl(node_near(xy(79.0, 0.0))) and not is_on_bowl(node_near(xy(80.0, 0.0)))
