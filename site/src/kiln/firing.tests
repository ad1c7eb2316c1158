import ../helpers { is_finished_by_hand }
import ../rules/game { Game }
import ../rules/lattice { node_count, node_near, place_of }

fn fire_sample(grade: Grade) -> List<Fired> {
  List.filled_by(31, i => fire(Label { grade, number: if i == 0 { 999_999 } else { i } }))
}

fn expect_room(design: Design) {
  tension = design.cooled()
  for i, one in design.flowers {
    expect one.place.length() + one.radius < 74.0
    for other in design.flowers[..i] {
      expect one.place.distance_to(other.place) - one.radius - other.radius > 6.0
    }

    // As on the nine, no flower can be cut, and its heart stands for all of it.
    expect place_of(one.heart()).distance_to(one.place) < one.radius - 2.0
    for node in 0..node_count {
      if place_of(node).distance_to(one.place) <= one.radius { expect tension.average(node) == 0.0 }
    }
  }
}

fn expect_flawless_route_through_patches(fired: Fired) {
  design = fired.draft.design()
  var game = Game(design)
  for stroke in fired.way {
    expect stroke.press.length() < 80.0 and stroke.lead.length() <= 80.0
    expect game.start(stroke.press) and game.run(60.0, :toward(stroke.lead)) is not none
  }

  expect game.is_alone.all(it => it) and game.lines().size == design.flowers.size - 1

  // Some crack runs through every patch. A tight one is well tighter, and a slack one stalls.
  (places, bare) = (game.lines().flat_map(line => line), design.cooled())
  for patch in design.patches {
    expect patch.change < 0.0 or places.any(it => it.distance_to(patch.place) < patch.radius)
  }

  slack = design.patches.filter(patch => patch.change < 0.0)
  expect slack.any(patch => places.any(it => it.distance_to(patch.place) < patch.radius + 3.0))
  expect slack.all(patch => bare.stalls_every_crack(node_near(patch.place)))
  expect design.patches.any(patch => bare.average(node_near(patch.place)) > design.tension + 40.0)
}

// This is the same for a layout that's only turned, or mirrored.
fn shape_of(design: Design) -> List<Int> {
  design.flowers
    .map(it => (10.0 * (it.place.length() + 100.0 * it.radius)).to_int_clamped())
    .sorted()
}

test "every bowl has its grade's flowers, room, a flawless way and a look of its own" {
  set_time_limit(10m)
  (grade, counts) = each(
    (Grade.easy, [4, 5, 6].list()),
    (Grade.medium, [7, 8, 9].list()),
    (Grade.hard, [10, 11, 12, 13].list()),
  )

  sample = fire_sample(grade)
  for fired in sample {
    expect_room(fired.draft.design())
    expect_flawless_route_through_patches(fired)
  }

  drafts = sample.map(fired => fired.draft)
  expect Set.of(drafts.map(it => it.design().flowers.size)).map(it => it).sorted() == counts
  expect Set.of(drafts.map(it => shape_of(it.design()))).size == 31
  expect Set.of(drafts.map(it => it.pattern())).size == 5
  expect Set.of(drafts.map(it => it.species())).size == 4
  expect Set.of(drafts.map(it => it.finish())).size >= 8

  // Each draft takes up to a tenth of a second, and nearly every way forgives a real hand.
  expect drafts.all(it => it.order < 6)
  expect sample.count(it => is_finished_by_hand(it.draft.design(), it.way, 99)) >= 29
}

// Every bit of a bowl's flowers, glaze and way counts toward this.
fn fingerprint(fired: Fired) -> u64 {
  design = fired.draft.design()
  numbers = [design.tension, F64(Int(fired.draft.finish())), F64(Int(fired.draft.species()))].list()
    + design.flowers.flat_map(it => [it.place.x, it.place.y, it.radius].list())
    + design.patches.flat_map(it => [it.place.x, it.place.y, it.radius, it.change].list())
    + fired.way.flat_map(it => [it.press.x, it.press.y, it.lead.x, it.lead.y].list())
  var print = u64(0)
  for number in numbers { print = print *% 1_000_003 +% number.bits() }
  print % 1_000_000_007
}

// If this fails, then the links that people have sent now give other bowls. `--js` and `--wasm` run
// it with the page's own arithmetic.
test "a grade and a number give the bowl that they have always given" {
  set_time_limit(10m)
  expect Grade.all.map(grade => fire_sample(grade).sum(it => Int(fingerprint(it))))
    == [13_246_377_629, 14_714_508_260, 16_010_809_389]
}

test "any draft that damage could name has a design, with its grade's flowers" (draft: Draft) {
  grade = draft.label.grade
  expect grade.fewest_flowers <= draft.design().flowers.size <= grade.most_flowers
}
