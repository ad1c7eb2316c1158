// One bowl in play, from its first crack until every flower has an island.
import ./branches
import ./design { Design }
import ./glaze { Ending, Glaze }
import ./islands { has_own_island, survey }
import ./lattice { Cell, Node, Step, bowl_radius, is_on_bowl }
import ./move { Move }
import ./tip { Passes, Steering, Tip, has_every_pass, keeps_passes, stride }
import ./vector { Vector, polar }

pub type Phase = aiming | running | finished | spent

pub data End { place: Vector, ending: Ending }

pub type Game {
  pub readonly design: Design,
  pub readonly glaze: Glaze,
  pub readonly hearts: List<Cell>,

  // For each flower, whether it has an island of its own.
  pub readonly is_alone: List<Bool>,
  pub readonly ends: List<End> = [],
  pub readonly moves: List<Move> = [],

  // The running tip, or the one that ran last.
  pub readonly tip: Tip? = none,
  passes: Passes = Map(),
  junctions: List<Vector> = [],
  pub readonly starts: List<Tip> = [],
  spare_seconds: F64 = 0.0,
}
  claim @hearts == @design.flowers.map(flower => flower.heart())
  // Between cracks, a flower counts as separated exactly when no stretch of glaze joins it to
  // another.
  claim @is_alone.size == @hearts.size
  claim if @glaze.tip is none {
    every i in 0..@hearts.size { @is_alone[i] == has_own_island(@glaze.steps, @hearts, i) }
  }
  // Every crack that starts takes at least one step. Only the running one may not have yet.
  claim every start in @starts { start.is_bound_to_step(@glaze.tension) }
  claim @glaze.tip is none or @starts.is_empty()
  claim leaves_no_crack_out(@glaze.steps)
  claim @glaze.drawn_count() == @glaze.crack_count or is_about_to_draw(@glaze, @tip)
  // The glaze and the tip keep in step, so every node of every crack has a place to be drawn.
  claim if @glaze.tip is some(node) { @tip is some(tip) and tip.node == node }
  claim has_every_pass(@passes, @glaze)
  // No crack is made without a move that records it.
  claim @moves.size == @glaze.crack_count
  // Whichever start the player picks, the glaze will take it.
  claim every start in @starts { @glaze.can_start_at(start.node) }

pub fn Game.new(take design: Design) -> Game {
  claim identical(result.design, design)
  claim result.glaze.steps.is_empty() and result.glaze.crack_count == 0

  hearts = design.flowers.map(flower => flower.heart())
  glaze = Glaze(design.cooled())
  found = survey(glaze.steps, hearts)
  var starts = branches.rim_starts()
  starts.retain(start => branches.is_worth_offering(start, glaze, found.is_shared))
  Game { design, glaze, hearts, is_alone: found.is_alone, starts }
}

pub fn Game.phase(self) -> Phase {
  // The bowl is finished exactly when the last crack has ended, and every flower has an island.
  spec are_all_alone = every i in 0..@hearts.size { has_own_island(@glaze.steps, @hearts, i) }
  claim (result == :finished) == (@glaze.tip is none and are_all_alone)

  if @glaze.tip is not none { return :running }
  if @is_alone.all(is_alone => is_alone) { return :finished }
  if @starts.is_empty() { :spent } else { :aiming }
}

pub fn Game.alone_count(self) -> Int {
  claim if @glaze.tip is none {
    result == range_list(0, @hearts.size).count(i => has_own_island(@glaze.steps, @hearts, i))
  }

  @is_alone.count(is_alone => is_alone)
}

// The crack that `start` would begin for this aim.
pub fn Game.start_near(self, aim: Vector) -> Tip? { branches.nearest(@starts, aim) }

// Returns false if no crack can start now.
pub fn Game.start(edit self, aim: Vector) -> Bool {
  claim if (old self).phase() == :aiming { result }
  claim if (old self).phase() == :running { not result }
  claim @keeps_all_of(old self) and @glaze.steps == old @glaze.steps
  claim @glaze.tension.is_at_most(old @glaze.tension)
  claim if result {
    @glaze.tip is not none and @glaze.crack_count == old @glaze.crack_count + 1
  } else {
    identical(self, old self)
  }

  tip = @start_near(aim) else return false
  if not @glaze.start_crack(tip.node) { return false }
  _ = @passes.get_or_insert(tip.node, tip)
  @junctions.push(tip.place)
  @moves.push(Move { aim })
  @tip = tip
  @starts = []
  true
}

// Runs the crack for this long. Returns how it ended, if it did.
pub fn Game.run(edit self, seconds: F64, steering: Steering) -> Ending? {
  claim @keeps_all_of(old self) and @glaze.has_run_on_from(old @glaze)
  claim @glaze.tension.is_at_most(old @glaze.tension)
  claim (result is not none) == (old @glaze.tip is not none and @glaze.tip is none)
  claim if old @glaze.tip is none { identical(self, old self) }

  if @glaze.tip is none { return none }
  var tip = @tip else panic("a running crack has a tip")
  var ending: Ending? = none
  @spare_seconds += seconds
  while ending is none and @spare_seconds >= stride / tip.speed(@glaze) {
    invariant @glaze.has_run_on_from(old @glaze) and keeps_passes(@passes, old @passes)
    invariant has_every_pass(@passes, @glaze) and (ending is not none or @glaze.tip == tip.node)
    invariant if (old @glaze).drawn_count() < @glaze.crack_count
        and @glaze.steps.size == old @glaze.steps.size {
      ending is none and tip.is_bound_to_step(@glaze.tension)
    }

    @spare_seconds -= stride / tip.speed(@glaze)
    @moves[@moves.size - 1].add_stride(steering)
    ending = tip.creep(edit @glaze, edit @passes, steering)
  }

  @tip = tip
  how = try ending
  @spare_seconds = 0.0
  found = survey(@glaze.steps, @hearts)
  @is_alone = found.is_alone
  @end_crack(tip.node, how, found.is_shared)
  how
}

// Makes a crack again from its move. Returns false, and leaves a game that's of no use, unless the
// crack ends on the move's last stride.
pub fn Game.replay(edit self, move: Move) -> Bool {
  claim @keeps_all_of(old self)
  claim if result {
    @glaze.tip is none and @glaze.crack_count == old @glaze.crack_count + 1
  }

  if not move.is_finite() or not @start(move.aim) { return false }
  for leg in move.legs {
    for _ in 0..leg.strides {
      if @glaze.tip is none { return false }
      tip = @tip else panic("a running crack has a tip")
      _ = @run(stride / tip.speed(@glaze), leg.steering)
    }
  }

  @glaze.tip is none
}

fn Game.end_crack(edit self, node: Node, ending: Ending, is_shared: [Bool]) {
  proved require @glaze.tip is none
  claim @keeps_all_of(old self) and identical(@glaze, old @glaze)

  place = @mark_at(node)
  @ends.push(End { place, ending })
  if ending != :stalled { @junctions.push(place) }
  starts = branches.branch_starts(@passes, @junctions)
  @starts = starts.filter(start => branches.is_worth_offering(start, @glaze, is_shared))
}

fn Game.mark_at(self, node: Node) -> Vector {
  mark = @passes.get(node)?.mark() else panic("a crack has passed every node that's drawn")

  // The lattice's edge is ragged, so a line that has left the bowl is drawn on to a smooth rim.
  if is_on_bowl(node) { mark } else { polar(F64(bowl_radius) + 1.2, mark.angle()) }
}

// Each crack as a line to draw.
pub fn Game.lines(self) -> List<List<Vector>> {
  claim never panics

  // There's a line for every crack, which passes through all of its nodes in order.
  claim result.size == @glaze.drawn_count()
  claim if @glaze.tip is none { result.size == @glaze.crack_count }
  claim every crack, line in result { @is_line_of(line, path_of(@glaze.steps, crack)) }

  var lines = List<List<Vector>>()
  for i, step in @glaze.steps {
    invariant lines.size == if i == 0 { 0 } else { @glaze.steps[i - 1].crack + 1 }
    invariant every j in 0..i { @glaze.steps[j].crack < lines.size }
    invariant every crack, line in lines {
      line.size > 0 and @is_line_of(line, path_of(@glaze.steps[..i], crack))
    }

    if step.crack == lines.size { lines.push([@mark_at(step.from)]) }
    lines[step.crack].push(@mark_at(step.to))
  }

  lines
}

// The nodes that a crack has passed through, from the one where it started.
pub spec fn path_of(steps: [Step], crack: Int) -> [Node] {
  own = steps.filter(step => step.crack == crack)
  first = own.first() else return []
  [first.from] + own.map(step => step.to)
}

spec fn Game.is_line_of(self, line: [Vector], path: [Node]) -> Bool {
  line.size == path.size and every i in 0..line.size { identical(line[i], @mark_at(path[i])) }
}

// Whether the cracks that took these steps are numbered from 0, with no gaps.
spec fn leaves_no_crack_out(steps: [Step]) -> Bool {
  (steps.is_empty() or steps[0].crack == 0)
    and every i in 1..steps.size { 0 <= steps[i].crack - steps[i - 1].crack <= 1 }
}

spec fn is_about_to_draw(glaze: Glaze, tip: Tip?) -> Bool {
  glaze.tip is not none
    and glaze.drawn_count() == glaze.crack_count - 1
    and tip is some(running)
    and running.is_bound_to_step(glaze.tension)
}

// Whether this is still the earlier game's bowl, and what was drawn on that hasn't moved.
spec fn Game.keeps_all_of(self, earlier: Game) -> Bool {
  identical(@design, earlier.design)
    and @ends.size >= earlier.ends.size
    and identical(@ends[..earlier.ends.size], earlier.ends[..])
    and keeps_passes(@passes, earlier.passes)
}
