// The way that Show me plays on each of the nine. rules/route.stet found them, and these are the
// ones that an unsteady hand followed best. A change to how cracks move will call for new ones.
import ./bowls { Bowl }
import ./kiln/firing { Fired }
import ./kiln/label { Label }
import ./rules/vector { xy }
import ./rules/way { Stroke }

// A kiln bowl's way comes from its firing, so it's none until that's in `fired`.
pub fn known_way(bowl: Bowl, fired: Map<Label, Fired>) -> List<Stroke>? {
  match bowl {
    :first_frost => [
      stroke((76, -13), (32, -6)),
      stroke((-2, 2), (3, 30)),
    ]
    :four_winds => [
      stroke((69, 35), (24, -5)),
      stroke((33, 8), (-5, 49)),
      stroke((-11, -33), (-71, 31)),
      stroke((-42, 6), (-4, 41)),
    ]
    :courtyard => [
      stroke((-23, 74), (5, 27)),
      stroke((-3, 32), (-43, -18)),
      stroke((-34, -10), (24, -67)),
      stroke((2, -41), (38, -5)),
      stroke((22, 4), (53, 24)),
      stroke((-21, 19), (-54, 45)),
    ]
    :still_pond => [
      stroke((77, -4), (45, 16)),
      stroke((49, 9), (29, -34)),
      stroke((-3, 46), (-73, -6)),
      stroke((22, -44), (-1, -41)),
    ]
    :rapids => [
      stroke((24, -73), (1, -5)),
      stroke((2, -18), (-58, -52)),
      stroke((-31, -33), (-73, 27)),
      stroke((-4, 16), (54, 46)),
      stroke((37, 33), (53, 5)),
    ]
    :sweethearts => [
      stroke((-3, -77), (-2, -35)),
      stroke((2, -6), (57, -7)),
      stroke((2, 19), (49, 39)),
      stroke((-4, 4), (-58, 5)),
      stroke((-20, 8), (-29, 30)),
      stroke((-5, -24), (-51, -36)),
      stroke((20, -10), (43, -45)),
    ]
    :dry_garden => [
      stroke((-11, -77), (4, -35)),
      stroke((11, -6), (-16, 16)),
      stroke((-29, 35), (21, 44)),
      stroke((-14, 9), (-64, -19)),
      stroke((-1, -39), (-41, -23)),
      stroke((19, -5), (45, -15)),
    ]
    :nautilus => [
      stroke((19, 75), (-1, -6)),
      stroke((-8, -20), (-76, -11)),
      stroke((0, 10), (-42, 19)),
      stroke((-24, -13), (-21, 15)),
      stroke((14, 40), (71, 35)),
      stroke((4, 3), (69, -1)),
      stroke((28, -3), (31, -42)),
      stroke((25, -27), (-55, -34)),
      stroke((34, 33), (31, -12)),
    ]
    :night_bloom => [
      stroke((-25, -73), (-4, -20)),
      stroke((7, -2), (58, -15)),
      stroke((38, -7), (55, 22)),
      stroke((18, 25), (71, 4)),
      stroke((-1, -5), (-35, 22)),
      stroke((15, 38), (-28, 70)),
      stroke((-32, 24), (-11, 45)),
      stroke((-11, -30), (-71, 8)),
      stroke((-34, 16), (-65, -15)),
      stroke((30, -12), (28, -33)),
      stroke((24, -41), (-57, -38)),
      stroke((-31, -22), (-47, -50)),
    ]
    :kiln(draft) => fired.get(draft.label)?.way
  }
}

fn stroke(press: (F64, F64), lead: (F64, F64)) -> Stroke {
  Stroke { press: xy(press.0, press.1), lead: xy(lead.0, lead.1) }
}
