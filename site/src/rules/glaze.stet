// The glaze and its cracks. Whatever steers the tip, it can only crack the glaze through the
// methods here, so the rules about cracks are claims in this file.
import ./lattice { Node, Step, are_neighbors, is_on_bowl, node_count }
import ./tension { Bearing, Losses, Tension, toughness }

pub type Ending = met_crack | met_rim | stalled

pub type Glaze {
  pub readonly tension: Tension,
  pub readonly steps: List<Step>,
  pub readonly crack_count: Int,

  // Where the running crack has got to. Only one runs at a time.
  pub readonly tip: Node?,
  cracked: List<Bool>,
}
  // A crack never goes on from a node that any crack has reached before, so it never crosses one.
  claim every later in 0..@steps.size {
    every earlier in 0..later {
      if @steps[earlier].touches(@steps[later].to) {
        not goes_on(@steps, later, @tip, @crack_count)
      }
    }
  }
  // It can't jump over one either, since it's an unbroken chain of the lattice's edges.
  claim every step in @steps {
    are_neighbors(step.from, step.to) and step.crack < @crack_count
  }
  claim every i in 1..@steps.size {
    (before, step) = (@steps[i - 1], @steps[i])
    step.crack > before.crack or (step.crack == before.crack and step.from == before.to)
  }
  claim if @steps.last() is some(last) and @tip is some(tip) and last.crack == @crack_count - 1 {
    tip == last.to
  }
  // Every crack after the first grows from a line that's already there.
  claim every i in 1..@steps.size { is_on_line(@steps[..i], @steps[i].from) }
  claim if @tip is some(tip) { @steps.is_empty() or is_on_line(@steps, tip) }
  claim @crack_count >= if @tip is none { 0 } else { 1 }
  claim @cracked.size == node_count
  claim every node in 0..node_count { @cracked[node] == is_on_line(@steps, node) }

pub spec fn is_on_line(steps: [Step], node: Int) -> Bool {
  any step in steps { step.touches(node) }
}

// Whether the crack that took this step has taken another since, or still may.
spec fn goes_on(steps: [Step], i: Int, tip: Node?, crack_count: Int) -> Bool {
  require 0 <= i < steps.size

  if i + 1 < steps.size { return steps[i + 1].crack == steps[i].crack }
  tip is not none and steps[i].crack == crack_count - 1
}

// How many of the cracks have taken a step.
pub spec fn Glaze.drawn_count(self) -> Int {
  if @steps.last() is some(last) { last.crack + 1 } else { 0 }
}

pub fn Glaze.new(take tension: Tension) -> Glaze {
  Glaze { tension, steps: [], crack_count: 0, tip: none, cracked: List.filled(node_count, false) }
}

pub fn Glaze.is_cracked(self, node: Node) -> Bool {
  claim result == is_on_line(@steps, node)

  @cracked[node]
}

// Whether the latest step came to a node that an older crack had reached.
pub fn Glaze.ends_on_older_crack(self) -> Bool {
  last = @steps.last() else return false
  @steps.any(step => step.crack < last.crack and step.touches(last.to))
}

pub fn Glaze.can_feed(self, node: Node, bearing: Bearing) -> Bool {
  @tension.at(node, bearing) >= toughness
}

pub spec fn Glaze.can_start_at(self, node: Node) -> Bool {
  if @steps.is_empty() { not is_on_bowl(node) } else { is_on_line(@steps, node) }
}

// The first crack starts at the rim. After that, each ending allows one branch from an old line.
pub fn Glaze.start_crack(edit self, from: Node) -> Bool {
  claim result == (old @tip is none and (old self).can_start_at(from))
  claim if result {
    @tip == from and @crack_count == old @crack_count + 1
  } else {
    identical(self, old self)
  }

  claim @steps == old @steps and @tension.is_at_most(old @tension)
  claim (old @tension).is_at_most(@tension)

  can_start = if @steps.is_empty() { not is_on_bowl(from) } else { @cracked[from] }
  if @tip is not none or not can_start { return false }
  @tip = from
  @crack_count += 1
  @tension.begin_crack()
  true
}

// Runs the crack on to a node next to its tip, if it can. Returns how it ended, if it did.
pub fn Glaze.advance(edit self, to: Node, bearing: Bearing) -> Ending? {
  require @tip is some(tip) and are_neighbors(tip, to)

  // It advances exactly when enough tension remains, and then by just that one step.
  spec is_fed = (old @tension).at(to, bearing) >= toughness
  claim if is_fed {
    @steps.size == old @steps.size + 1 and @steps[old @steps.size].to == to
  }

  claim if is_fed { @steps[..old @steps.size] == old @steps } else { @steps == old @steps }
  claim @has_run_on_from(old self)
  claim (result == some(Ending.stalled)) == not is_fed

  // It ends when it meets a crack or the rim, and otherwise goes on.
  spec meets_crack = is_on_line(old @steps, to)
  claim (result == some(Ending.met_crack)) == (is_fed and meets_crack)
  claim (result is none) == (is_fed and not meets_crack and is_on_bowl(to))
  claim @tip == if result is none { some(to) } else { none }
  claim identical(@tension, old @tension)

  from = @tip else panic("no crack is running")
  ending = @ending_at(to, bearing)
  @tip = if ending is none { to } else { none }
  if ending is not some(:stalled) {
    @steps.push(Step { from, to, crack: @crack_count - 1 })
    @cracked[from] = true
    @cracked[to] = true
  }

  ending
}

// How a crack would end if it tried to reach this node, or none if it would go on.
pub fn Glaze.ending_at(self, node: Node, bearing: Bearing) -> Ending? {
  if not @can_feed(node, bearing) { return :stalled }
  if @cracked[node] { return :met_crack }
  if not is_on_bowl(node) { return :met_rim }
  none
}

// Whether the earlier glaze's cracks are all as they were, except that its last may have run on.
pub spec fn Glaze.has_run_on_from(self, earlier: Glaze) -> Bool {
  @crack_count == earlier.crack_count
    and @steps.size >= earlier.steps.size
    and @steps[..earlier.steps.size] == earlier.steps
    and every i in earlier.steps.size..@steps.size { @steps[i].crack == @crack_count - 1 }
}

// Whether nothing has happened to the earlier glaze, except that it may have lost tension.
pub spec fn Glaze.is_relaxed_from(self, earlier: Glaze) -> Bool {
  @steps == earlier.steps
    and @crack_count == earlier.crack_count
    and @tip == earlier.tip
    and @tension.is_at_most(earlier.tension)
}

pub fn Glaze.release(edit self, node: Node, losses: Losses, closeness: F64) {
  claim @tension.is_at_most(old @tension)
  claim identical(self, Glaze { ..old self, tension: @tension })

  @tension.release(node, losses, closeness)
}
