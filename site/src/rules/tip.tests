import ./branches
import ./lattice { node_count }

data Run { ending: Ending, tip: Tip, seconds: F64 }

fn run(edit glaze: Glaze, from: Vector, heading: F64, steering: Steering = :straight) -> Run {
  expect glaze.start_crack(node_near(from))
  var tip = Tip(node_near(from), from, heading), passes = Passes(), seconds = 0.0
  loop {
    seconds += stride / tip.speed(glaze)
    if tip.creep(edit glaze, edit passes, steering) is some(ending) {
      return Run { ending, tip, seconds }
    }
  }
}

fn even_glaze(stored: u8 = 170) -> Glaze { Glaze(Tension(_ => stored)) }

const west_edge = xy(-80.0, 0.0)

test "a crack that's left alone runs straight across fresh glaze" {
  var glaze = even_glaze()
  crossing = run(edit glaze, west_edge, 0.0)
  expect crossing.ending == :met_rim and crossing.tip.place.distance_to(xy(79.5, 0.0)) < 0.5
}

test "a crack speeds through tight glaze, and crawls through slack glaze" {
  var tight = even_glaze(255), slack = even_glaze(60)
  expect run(edit tight, west_edge, 0.0).seconds.is_near(3.3, 0.2)
  expect run(edit slack, west_edge, 0.0).seconds.is_near(23.8, 0.3)
}

test "a crack is steered through its target, and runs on past it" {
  var glaze = even_glaze()
  crossing = run(edit glaze, west_edge, 0.0, steering: :toward(xy(0.0, 30.0)))
  expect crossing.ending == :met_rim and crossing.tip.place.distance_to(xy(58.0, 54.0)) < 3.0
}

test "a crack comes round to the heading that it's given" {
  var one = even_glaze(), other = even_glaze()
  expect run(edit one, west_edge, 0.0, steering: :along(-0.5)).tip.heading.is_near(-0.5, 0.01)
  expect run(edit other, west_edge, 0.0, steering: :along(0.9)).tip.heading.is_near(0.9, 0.01)
}

test "a crack releases the glaze beside it, and leaves the rest" {
  var glaze = even_glaze(200)
  _ = run(edit glaze, west_edge, 0.0)
  along = [2.0, 10.0, -10.0, 28.0].map(y => glaze.tension.at(node_near(xy(0.0, y)), 0))
  expect along[0] < toughness and along[3] == 200
  expect 73 <= along[1] <= 88 and 73 <= along[2] <= 88
}

test "a crack shields the glaze beyond it from a later one" {
  var glaze = even_glaze()
  _ = run(edit glaze, west_edge, 0.0)
  before = glaze.tension.average(node_near(xy(5.0, -3.0)))
  _ = run(edit glaze, xy(0.0, 0.0), pi / 2.0, steering: :along(0.0))
  expect glaze.tension.average(node_near(xy(5.0, -3.0))) == before
}

test "a crack bends to meet an older one squarely, though it's aimed at a slant" {
  degrees = each(25, 35, 45, 60, 75)
  is_held_on_slant = each(false, true)
  var glaze = even_glaze()
  _ = run(edit glaze, west_edge, 0.0)

  // This branch only gives the next a place to start. It releases nothing, so it bends nothing.
  expect glaze.start_crack(node_near(xy(-50.0, 0.0)))
  while glaze.tip is some(node) { _ = glaze.advance(node + side, 4) }

  slant = -F64(degrees).to_radians()
  steering: Steering = if is_held_on_slant { :along(slant) } else { :straight }
  meeting = run(edit glaze, xy(-49.6, 45.0), slant, steering: steering)
  expect meeting.ending == :met_crack and meeting.tip.place.y.abs() < 2.2
  degrees_off_square = turn_between(meeting.tip.heading, -pi / 2.0).abs().to_degrees()
  expect degrees_off_square < if is_held_on_slant { 20.0 } else { 8.0 }
}

test "a crack that reaches the rim at a slant leaves no tight wedge ahead of it" {
  var glaze = even_glaze(200)
  end = run(edit glaze, west_edge, -pi / 4.0).tip.place
  expect end.distance_to(xy(0.0, -80.0)) < 3.0
  expect glaze.tension.average(node_near(xy(8.0, -78.0))) < 140.0
}

test "a crack that stalls releases only a little of the glaze ahead of it" {
  var glaze = Glaze(Tension(node => if place_of(node).x == 0.0 { 0 } else { 200 }))
  expect run(edit glaze, west_edge, 0.0).ending == :stalled
  expect glaze.tension.average(node_near(xy(2.0, 0.0))) < 180.0
  expect glaze.tension.average(node_near(xy(6.0, 0.0))) == 200.0
}

// The glaze within 20 cells of the center is left with 10 along this line, and 150 across it.
fn drained_along(heading: F64) -> Glaze {
  var glaze = even_glaze(201)
  losses = Losses.beside(heading)
  for node in 0..node_count {
    if place_of(node).length() < 20.0 { glaze.release(node, losses, 1.0) }
  }

  glaze
}

test "a crack feeds on the tension that runs its way, and on no other" {
  heading = F64(each(0..16)) * pi / 8.0
  var along = drained_along(heading), across = drained_along(heading + pi / 2.0)
  starts = branches.rim_starts().filter(start => start.first_run(along) is not none)
  from = branches.nearest(starts, polar(-80.0, heading))?.place else panic("there's no start")

  starved = run(edit along, from, heading)
  expect starved.ending == :stalled and starved.tip.place.length().is_near(20.0, 1.5)
  fed = run(edit across, from, heading)
  expect fed.ending == :met_rim and fed.tip.place.distance_to(from) > 155.0
}

// This tip is at the center, and has finished gathering speed.
fn under_way(heading: F64) -> Tip {
  Tip { ..Tip(node_near(Vector {}), Vector {}, heading), strides: 80 }
}

test "a crack's speed comes from the tension that runs its way" {
  heading = F64(each(0..16)) * pi / 8.0
  tip = under_way(heading)

  // From 7 cells a second at a tension of 60, it rises evenly to 52 at 255. So 150 gives 27.8.
  expect tip.speed(drained_along(heading + pi / 2.0)).is_near(27.8, 0.05)
  expect tip.speed(drained_along(heading)) == 7.0
}

test "a new tip leaves its square before its wake begins, from any corner and on any heading" {
  corner = xy(each(-0.49, 0.49), each(-0.49, 0.49))
  for degrees in 0..360 {
    expect Tip(node_near(corner), corner, F64(degrees).to_radians()).about_to_step() is not none
  }
}
