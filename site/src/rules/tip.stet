// How the tip of a crack moves. It travels freely, and the crack follows it along the lattice.
import math { pi }
import random
import ./glaze { Ending, Glaze, is_on_line }
import ./lattice { Cell, Node, cell_at, is_on_bowl, node_count, node_near, place_of, side }
import ./tension { Losses, Tension, bearing_of, toughness }
import ./vector { Vector, polar, turn_between, xy }

// The tip moves in strides of a fixed length, so that its path doesn't depend on the frame rate.
pub const stride = 0.25

// A new crack runs straight for this far, to get clear of the line that it came from.
const straight_run = 4.0
const kink_length = 2.5

// Turns are in radians for each cell traveled. Close to an old crack, the grain beats the player.
const sharpest_turn = 0.11
const grain_pull = 0.3

// Speeds are in cells a second.
const slowest = 7.0
const fastest = 52.0

// A crack releases tension this far to each side. It does so a little behind its tip, or it would
// starve itself.
const reach = 27.0
const wake_strides = 8
const wake_lag = F64(wake_strides) * stride

pub type Steering = straight | toward(Vector) | along(heading: F64)

pub type Tip {
  pub readonly place: Vector,
  pub readonly heading: F64,
  pub readonly node: Node,

  // The smooth path that's steered, which the tip wavers about.
  course: Vector,
  first_node: Node,
  previous_node: Node,
  strides: Size = 0,
}

pub fn Tip.new(node: Node, place: Vector, heading: F64) -> Tip {
  Tip { place, heading, node, course: place, first_node: node, previous_node: node }
}

// The tip as it was when a crack first reached each node.
pub type Passes = Map<Node, Tip>

// Whether there's a pass for each node that a crack has reached, and for no other.
pub spec fn has_every_pass(passes: Passes, glaze: Glaze) -> Bool {
  every node in 0..node_count {
    passes.has(node) == (is_on_line(glaze.steps, node) or glaze.tip == node)
  }
}

pub spec fn keeps_passes(passes: Passes, earlier: Passes) -> Bool {
  every node in 0..node_count {
    if earlier.has(node) { identical(passes.get(node), earlier.get(node)) }
  }
}

fn Tip.distance_run(self) -> F64 { F64(@strides) * stride }

// How tight the glaze is at the tip, from 0 where it's about to stall, to 1.
pub fn Tip.tightness(self, glaze: Glaze) -> F64 {
  spare = Int(glaze.tension.at(@node, bearing_of(@heading))) - toughness
  F64(max(spare, 0)) / F64(255 - toughness)
}

pub fn Tip.speed(self, glaze: Glaze) -> F64 {
  // A crack gathers speed, which gives the player a moment to take hold of it.
  run_up = min(0.35 + @distance_run() / 16.0, 1.0)
  (slowest + (fastest - slowest) * @tightness(glaze)) * run_up
}

// The tension on the tip's own bearing sets its speed, and no other tension has any say in it.
pub proof fn speed_is_set_by_own_bearing(tip: Tip, one: Glaze, other: Glaze) {
  spec bearing = bearing_of(tip.heading)
  claim if one.tension.at(tip.node, bearing) == other.tension.at(tip.node, bearing) {
    identical(tip.speed(one), tip.speed(other))
  }

  claim if one.tension.at(tip.node, bearing) < other.tension.at(tip.node, bearing) {
    tip.speed(one) <= tip.speed(other)
  }
}

// Takes one stride, and cracks the glaze as far as that. Returns how the crack ended, if it did.
pub fn Tip.creep(edit self, edit glaze: Glaze, edit passes: Passes, steering: Steering) -> Ending? {
  require glaze.tip == @node
  claim glaze.tip == if result is none { some(@node) } else { none }
  claim glaze.has_run_on_from(old glaze) and glaze.tension.is_at_most(old glaze.tension)
  claim keeps_passes(passes, old passes)
  claim if has_every_pass(old passes, old glaze)
      and (result is none or not glaze.steps.is_empty()) {
    has_every_pass(passes, glaze)
  }

  // It feeds only on the tension that runs the way that it has just moved, and stalls only for lack
  // of that.
  claim identical(@course, old @course + polar(stride, @heading))
  claim every i in old glaze.steps.size..glaze.steps.size {
    (old glaze.tension).at(glaze.steps[i].to, bearing_of(@heading)) >= toughness
  }

  claim if result == some(Ending.stalled) {
    @next_node() is some(ahead) and (old glaze.tension).at(ahead, bearing_of(@heading)) < toughness
  }

  // A tip that's bound to take a step either takes it now, or is still bound to.
  spec was_bound = (old self).is_bound_to_step(old glaze.tension)
  claim if was_bound and glaze.steps.size == old glaze.steps.size {
    result is none and @is_bound_to_step(glaze.tension)
  }

  prove if was_bound { @strides < wake_strides and @distance_run() < straight_run }
  if @distance_run() >= straight_run { @heading += (@steer(steering) + @bend(glaze)) * stride }
  self = @moved_on()
  prove if was_bound { identical(self, (old self).moved_on()) }
  ending = @crack_up_to_place(edit glaze, edit passes)

  // A tip that has yet to take its first step still heads for the same node, and releases nothing.
  spec is_waiting = was_bound and glaze.steps.size == old glaze.steps.size
  prove if is_waiting { @first_step() == (old self).first_step() }
  prove if is_waiting { wake_lag > @distance_run() }
  if ending is some(how) {
    @release_end(edit glaze, how)
  } else {
    @release_beside(edit glaze, wake_lag)
  }

  ending
}

// Takes the crack along the lattice until it has caught up with the tip, or has ended.
fn Tip.crack_up_to_place(edit self, edit glaze: Glaze, edit passes: Passes) -> Ending? {
  while @next_node() is some(node) {
    invariant glaze.has_run_on_from(old glaze) and identical(glaze.tension, old glaze.tension)
    invariant if glaze.steps.size == old glaze.steps.size { identical(self, old self) }

    ending = glaze.advance(node, bearing_of(@heading))
    if ending is not some(:stalled) {
      @enter(node)
      _ = passes.get_or_insert(node, self)
    }

    if ending is not none { return ending }
  }

  none
}

// A cell of the glaze that a new crack would lead into. It's none if the crack would stall, or fall
// back onto a line, before the end of its straight run.
pub fn Tip.first_run(self, glaze: Glaze) -> Cell? {
  claim if result is not none { @is_bound_to_step(glaze.tension) }

  var trial = try @about_to_step()
  spec first = trial
  loop {
    invariant identical(trial, first) or @is_bound_to_step(glaze.tension)

    if trial.next_node() is some(node) {
      match glaze.ending_at(node, bearing_of(@heading)) {
        none => trial.enter(node)

        // A branch may have only a narrow gap to close. This cell borders its last step.
        some(:met_rim) if is_on_bowl(@node) => return min(trial.node, node)
        else => return none
      }
    } else if trial.distance_run() < straight_run {
      trial = trial.moved_on()
    } else {
      return cell_at(trial.place)
    }
  }
}

// A new tip once it has left its own square. That has to be before its wake begins, or the tension
// that a trial relies on might be gone.
fn Tip.about_to_step(self) -> Tip? {
  claim if result is some(tip) {
    tip.next_node() is not none and tip.next_node() == @first_step()
  }

  var trial = copy self
  while trial.strides < wake_strides {
    invariant trial.first_step() == @first_step()

    trial = trial.moved_on()
    if trial.next_node() is not none { return trial }
  }

  none
}

// Whether a new crack will take at least one step, however it's steered.
pub spec fn Tip.is_bound_to_step(self, tension: Tension) -> Bool {
  @first_step() is some(node) and tension.at(node, bearing_of(@heading)) >= toughness
}

// The first node that a new crack heads for, if it does so before it has released any tension.
spec fn Tip.first_step(self) -> Node? {
  decreases wake_strides - @strides

  if @strides >= wake_strides { return none }
  moved = @moved_on()
  moved.next_node() else moved.first_step()
}

// Where the crack is drawn as it passes the tip's node. That's kept inside the node's own square,
// so two drawn lines touch only where their cracks share a node.
pub fn Tip.mark(self) -> Vector {
  center = place_of(@node)
  center + xy((@place.x - center.x).clamp(-0.49, 0.49), (@place.y - center.y).clamp(-0.49, 0.49))
}

// Roughly where a new crack would go, and the least tension that it would have to spare.
pub data Sketch { places: List<Vector>, spare: Int }

// This is far cheaper than running the crack, since it goes a cell at a time, doesn't waver and
// releases nothing. It's none if the crack would stall, or wander.
pub fn Tip.sketch(self, glaze: Glaze, steering: Steering) -> Sketch? {
  var tip = copy self, sketch = Sketch { places: [], spare: 255 }
  for cells in 0..2 * side {
    is_clear = F64(cells) >= straight_run
    if is_clear { tip.heading += tip.steer(steering) + tip.bend(glaze) }
    forward = polar(1.0, tip.heading)
    tip.course += forward
    tip.node = node_near(tip.course)

    // The real crack may waver into the glaze on either side.
    bearing = bearing_of(tip.heading)
    for aside in [-1.0, 0.0, 1.0] {
      node = node_near(tip.course + xy(-forward.y, forward.x) * aside)
      sketch.spare = min(sketch.spare, Int(glaze.tension.at(node, bearing)) - toughness)
    }

    if sketch.spare < 0 { return none }
    sketch.places.push(tip.course)
    if is_clear and (glaze.is_cracked(tip.node) or not is_on_bowl(tip.node)) { return sketch }
  }

  none
}

fn Tip.steer(self, steering: Steering) -> F64 {
  turn = match steering {
    :toward(target) if @is_led_by(target) => @turn_to(target)
    :along(heading) => turn_between(@heading, heading)
    :toward(_) | :straight => 0.0
  }

  (0.3 * turn).clamp(-sharpest_turn, sharpest_turn)
}

// A target that has been passed is let go, or the crack would circle it and end on itself.
pub fn Tip.is_led_by(self, target: Vector) -> Bool {
  @turn_to(target).abs() <= 0.6 * pi and @course.distance_to(target) >= 3.0
}

fn Tip.turn_to(self, target: Vector) -> F64 { turn_between(@heading, (target - @course).angle()) }

// The tip turns toward the grain, which is what brings it in square to an older crack.
fn Tip.bend(self, glaze: Glaze) -> F64 {
  grain = glaze.tension.grain(@node)
  grain_pull * grain.strength * (2.0 * (grain.angle - @heading)).sin()
}

fn Tip.moved_on(self) -> Tip {
  claim identical(result.course, @course + polar(stride, @heading))
    and result.strides == @strides + 1
  claim identical(result.heading, @heading) and result.node == @node

  var tip = Tip { ..self, course: @course + polar(stride, @heading), strides: @strides + 1 }
  tip.place = tip.course + polar(tip.waver(), @heading + pi / 2.0)
  tip
}

// No crack is ruler straight. This is how far it has strayed to the right of its course, which is
// never more than 1.2 cells.
fn Tip.waver(self) -> F64 {
  kinks = @distance_run() / kink_length
  last = kinks.to_int_clamped(0, 1_000_000)
  share = kinks - F64(last)
  @sidestep(last) * (1.0 - share) + @sidestep(last + 1) * share
}

fn Tip.sidestep(self, kink: Int) -> F64 {
  if kink <= 1 { return 0.0 }
  var dice = random.stream(@first_node, kink)
  0.85 * (dice.float() - 0.5) + 0.7 * (0.55 * F64(kink - 1)).sin()
}

fn Tip.enter(edit self, node: Node) {
  @previous_node = @node
  @node = node
}

// The node that the crack has to reach next to keep up with the tip. A tip that grazes the border
// of two squares may slip back over it, and the crack doesn't follow it there.
fn Tip.next_node(self) -> Node? {
  offset = @place - place_of(@node)
  across = @node + (if offset.x > 0.0 { 1 } else { -1 })
  down = @node + (if offset.y > 0.0 { side } else { -side })
  goes_across = offset.x.abs() > 0.5 and across != @previous_node
  goes_down = offset.y.abs() > 0.5 and down != @previous_node
  if goes_across and (not goes_down or offset.x.abs() > offset.y.abs()) { return across }
  if goes_down { down } else { none }
}

fn Tip.release_beside(self, edit glaze: Glaze, lag: F64) {
  claim glaze.is_relaxed_from(old glaze)
  claim if lag > @distance_run() { identical(glaze, old glaze) }

  if lag > @distance_run() { return }
  origin = @place - polar(lag, @heading)
  losses = Losses.beside(@heading)
  release_along(edit glaze, origin, polar(reach, @heading - pi / 2.0), losses)
  release_along(edit glaze, origin, polar(reach, @heading + pi / 2.0), losses)
}

// Once a crack has ended, its wake catches up with it, and spreads a little way ahead. If it came
// to the rim at a slant, there's a whole wedge of glaze ahead of it to release.
fn Tip.release_end(self, edit glaze: Glaze, ending: Ending) {
  claim glaze.is_relaxed_from(old glaze)

  for eighths in 0..=8 { @release_beside(edit glaze, wake_lag * F64(eighths) / 8.0) }
  if ending == :met_crack { return }
  reach_ahead = if ending == :met_rim { reach } else { 5.0 }
  losses = Losses.beside(@heading)
  for degrees in -90..=90 {
    turn = F64(degrees).to_radians()
    length = 1.0 / (turn.cos() / reach_ahead).hypot(turn.sin() / reach)
    release_along(edit glaze, @place, polar(length, @heading + turn), losses)
  }
}

// Releases tension along a ray. An older crack shields the glaze beyond it.
fn release_along(edit glaze: Glaze, origin: Vector, ray: Vector, losses: Losses) {
  claim glaze.is_relaxed_from(old glaze)

  length = ray.length()
  var distance = 0.0
  while distance < length {
    node = node_near(origin + ray * (distance / length))
    if distance > 1.5 and glaze.is_cracked(node) { break }
    glaze.release(node, losses, 1.0 - distance / length)
    distance += 0.5
  }
}
