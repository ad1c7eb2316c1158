// Works out which flowers have an island of their own.
import ./lattice { Cell, Node, Step, is_on_bowl, node_count, side }

// Whether the glaze is whole across the edge between two nodes. There's none beyond the rim.
spec fn is_whole(steps: [Step], a: Node, b: Node) -> Bool {
  (is_on_bowl(a) or is_on_bowl(b))
    and every step in steps { not (step.touches(a) and step.touches(b)) }
}

// Whether the second cell is just east or just south of the first, with no crack between them.
spec fn leads_to(steps: [Step], first: Cell, second: Cell) -> Bool {
  (second == first + 1 and second + side < node_count and is_whole(steps, second, second + side))
    or (second == first + side and second + 1 < node_count and is_whole(steps, second, second + 1))
}

spec fn can_pass(steps: [Step], a: Cell, b: Cell) -> Bool {
  leads_to(steps, a, b) or leads_to(steps, b, a)
}

spec data Stretch { cells: [Cell] }

spec fn is_unbroken(steps: [Step], cells: [Cell], from: Cell, to: Cell) -> Bool {
  cells.size > 0
    and cells[0] == from
    and cells[cells.size - 1] == to
    and every i in 1..cells.size { can_pass(steps, cells[i - 1], cells[i]) }
}

// This is the brief's rule: two places are joined if an unbroken stretch of glaze joins them.
pub spec fn are_joined(steps: [Step], from: Cell, to: Cell) -> Bool {
  any stretch: Stretch { is_unbroken(steps, stretch.cells, from, to) }
}

pub spec fn has_own_island(steps: [Step], flowers: [Cell], flower: Int) -> Bool {
  require 0 <= flower < flowers.size

  every other in 0..flowers.size {
    other == flower or not are_joined(steps, flowers[flower], flowers[other])
  }
}

pub data Survey {
  // For each flower, whether it's separated from all the others.
  is_alone: List<Bool>,

  // For each cell, whether it's on an island that several flowers share.
  is_shared: List<Bool>,
}

pub fn survey(steps: [Step], flowers: [Cell]) -> Survey {
  claim result.is_alone.size == flowers.size
  claim every i in 0..flowers.size { result.is_alone[i] == has_own_island(steps, flowers, i) }
  claim result.is_shared.size == node_count
  claim every cell in 0..node_count {
    result.is_shared[cell] == any i in 0..flowers.size {
      not has_own_island(steps, flowers, i) and are_joined(steps, flowers[i], cell)
    }
  }

  openings = openings_of(steps)
  var is_alone = List<Bool>(), is_shared = List.filled(node_count, false)
  for i, flower in flowers {
    island = island_of(openings, flower, steps)
    has_company =
      flowers[..i].any(other => island[other]) or flowers[i + 1..].any(other => island[other])
    is_alone.push(not has_company)
    if has_company {
      for cell in 0..node_count { is_shared[cell] = is_shared[cell] or island[cell] }
    }
  }

  Survey { is_alone, is_shared }
}

// For each cell, whether it's on the same island as this one.
pub fn island_around(steps: [Step], start: Cell) -> List<Bool> {
  island_of(openings_of(steps), start, steps)
}

// For each cell, whether it opens onto the cell to its west, and onto the one to its north.
data Openings { west: List<Bool>, north: List<Bool> }

spec fn Openings.describes(self, steps: [Step]) -> Bool {
  @west.size == node_count and @north.size == node_count and every cell in 0..node_count {
    @west[cell] == (cell + side < node_count and is_whole(steps, cell, cell + side))
      and @north[cell] == (cell + 1 < node_count and is_whole(steps, cell, cell + 1))
  }
}

fn openings_of(steps: [Step]) -> Openings {
  claim result.describes(steps)

  var openings = Openings {
    west: List.filled_by(node_count, cell => has_glaze(cell, cell + side)),
    north: List.filled_by(node_count, cell => has_glaze(cell, cell + 1)),
  }

  for step in steps {
    first = min(step.from, step.to)
    if step.touches(first + side) { openings.west[first] = false }
    if step.touches(first + 1) { openings.north[first] = false }
  }

  openings
}

fn has_glaze(a: Node, b: Int) -> Bool { b < node_count and (is_on_bowl(a) or is_on_bowl(b)) }

// Floods outward from one cell, and returns for each cell whether the flood got there.
fn island_of(openings: Openings, start: Cell, steps: [Step]) -> List<Bool> {
  proved require openings.describes(steps)
  claim result.size == node_count
  claim every cell in 0..node_count { result[cell] == are_joined(steps, start, cell) }

  var reached = List.filled(node_count, false), queue: List<Cell> = [start], done = 0
  reached[start] = true
  proof joins_itself(steps, start)
  while done < queue.size {
    invariant every cell in 0..node_count { reached[cell] == queue.has(cell) }
    invariant every cell in queue { are_joined(steps, start, cell) }
    invariant every i in 0..done { is_surrounded(steps, reached, queue[i]) }

    cell = queue[done]
    done += 1
    prove every next in 0..node_count {
      if can_pass(steps, cell, next) { are_joined(steps, start, next) }
    } by {
      joins_further(steps, start, cell, next)
    }

    if cell >= 1 and openings.west[cell] { visit(edit reached, edit queue, cell - 1) }
    if cell >= side and openings.north[cell] { visit(edit reached, edit queue, cell - side) }
    if cell + 1 < node_count and openings.west[cell + 1] {
      visit(edit reached, edit queue, cell + 1)
    }

    if cell + side < node_count and openings.north[cell + side] {
      visit(edit reached, edit queue, cell + side)
    }
  }

  prove every cell in 0..node_count {
    if are_joined(steps, start, cell) { reached[cell] }
  } by {
    never_leaves(steps, reached, start, cell)
  }

  reached
}

fn visit(edit reached: List<Bool>, edit queue: List<Cell>, cell: Cell) {
  if reached[cell] { return }
  reached[cell] = true
  queue.push(cell)
}

spec fn is_surrounded(steps: [Step], reached: [Bool], cell: Cell) -> Bool {
  require reached.size == node_count

  every next in 0..node_count {
    if can_pass(steps, cell, next) { reached[next] }
  }
}

proof fn is_witness(steps: [Step], stretch: Stretch, from: Cell, to: Cell) {
  require is_unbroken(steps, stretch.cells, from, to)
  claim are_joined(steps, from, to)
}

proof fn joins_itself(steps: [Step], cell: Cell) {
  claim are_joined(steps, cell, cell)

  is_witness(steps, Stretch { cells: [cell] }, cell, cell)
}

proof fn joins_further(steps: [Step], from: Cell, to: Cell, next: Cell) {
  require are_joined(steps, from, to) and can_pass(steps, to, next)
  claim are_joined(steps, from, next)

  prove every stretch: Stretch {
    if is_unbroken(steps, stretch.cells, from, to) { are_joined(steps, from, next) }
  } by {
    is_witness(steps, Stretch { cells: stretch.cells + [next] }, from, next)
  }
}

// If there's no way out of a set of cells, then a stretch that begins in it ends in it.
proof fn never_leaves(steps: [Step], reached: [Bool], from: Cell, to: Cell) {
  require reached.size == node_count and reached[from] and are_joined(steps, from, to)
  require every cell in 0..node_count {
    if reached[cell] { is_surrounded(steps, reached, cell) }
  }

  claim reached[to]

  prove every stretch: Stretch {
    if is_unbroken(steps, stretch.cells, from, to) { reached[to] }
  } by {
    // Each cell of the stretch is in the set, because the one before it is.
    prove every i in 0..stretch.cells.size { reached[stretch.cells[i]] }
  }
}
