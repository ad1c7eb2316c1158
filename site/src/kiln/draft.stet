// The kiln tries one draft of a bowl after another, until it finds one that can be finished. A
// draft follows from its label and its place in that order, and from nothing else.
import json { Json }
import random
import ../bowls { Finish, Species }
import ../rules/design { Design, Flower, Patch }
import ../rules/vector { Vector }
import ./label { Grade, Label }
import ./layout { Pattern, between, lay_out }

pub data Draft { label: Label, order: Size }
pub Draft is Json

// These are about a flower's usual radius, the least gap between two, and the glaze.
table recipe_for(grade: Grade) -> (F64, F64, F64) {
  :easy   => (12.5, 15.0, 150.0)
  :medium => (10.3, 12.0, 145.0)
  :hard   => (8.4, 10.5, 155.0)
}

// Each thing that's left to chance has dice of its own. Those below 0 are the same for every draft,
// so that a bowl with many flowers is as likely as one with few.
fn dice_for(label: Label, purpose: Int) -> random.Rng {
  random.stream(3 * label.number + Int(label.grade), purpose)
}

fn pick(label: Label, purpose: Int, count: Int) -> Int {
  var dice = dice_for(label, purpose)
  dice.below(count)
}

pub fn Draft.finish(self) -> Finish { Finish.all[pick(@label, -1, Finish.all.size)] }
pub fn Draft.species(self) -> Species { Species.all[pick(@label, -2, Species.all.size)] }

fn Draft.flower_count(self) -> Size {
  grade = @label.grade
  grade.fewest_flowers + pick(@label, -3, grade.most_flowers - grade.fewest_flowers + 1)
}

pub fn Draft.pattern(self) -> Pattern { Pattern.all[pick(@label, 3 * @order, Pattern.all.size)] }

pub fn Draft.note(self) -> Str {
  match @pattern() {
    :wreath => "A wreath. Look for a way between its flowers that misses the dots."
    :spiral => "The flowers wind outward, so no two gaps line up for long."
    :mirror => "Each side mirrors the other, but the glaze has cooled unevenly."
    :pinwheel => "The flowers wheel round the middle. The dark pools will hurry you."
    :meadow => "These grew wild. Find the long lanes first, and branch from them."
  }
}

pub fn Draft.search_dice(self) -> random.Rng { dice_for(@label, 3 * @order + 2) }

pub fn Draft.design(self) -> Design {
  var dice = dice_for(@label, 3 * @order + 1)
  (radius, gap, usual_tension) = recipe_for(@label.grade)
  size = radius * between(edit dice, 0.9, 1.12)
  flowers = lay_out(@pattern(), @flower_count(), size, gap, edit dice)

  // Later drafts are kinder, so that the kiln never needs many.
  kindness = min(F64(@order) / 4.0, 1.0)
  tension = usual_tension + between(edit dice, -15.0, 15.0) + 30.0 * kindness
  Design { flowers, tension, patches: patches_for(flowers, tension, kindness, edit dice) }
}

// The glaze on the straight line between two neighbors. Some crack has to cross it, to part them.
data Gap { from: Vector, to: Vector }

fn Gap.width(self) -> F64 { @from.distance_to(@to) }
fn Gap.at(self, share: F64) -> Vector { @from * (1.0 - share) + @to * share }

// They're in order, from the narrowest.
fn gaps_between(flowers: [Flower]) -> List<Gap> {
  var gaps = List<Gap>()
  for i, one in flowers {
    for other in flowers[..i] {
      toward = (other.place - one.place) / one.place.distance_to(other.place)
      gap = Gap { from: one.place + toward * one.radius, to: other.place - toward * other.radius }
      is_clear =
        flowers.all(it => it.place.distance_to(gap.at(0.5)) - it.radius > 0.4 * gap.width())
      if is_clear { gaps.push(gap) }
    }
  }

  gaps.sorted_by(gap => gap.width())
}

// Slack pools half block the widest gaps, and tight ones rush the tip through the narrowest.
fn patches_for(
  flowers: [Flower],
  tension: F64,
  kindness: F64,
  edit dice: random.Rng,
) -> List<Patch> {
  gaps = gaps_between(flowers)
  slack_count = if flowers.size < 12 and dice.chance(0.6 * (1.0 - kindness)) { 2 } else { 1 }
  patch_count = slack_count + 2 + dice.below(2)
  var patches = List<Patch>()
  for gap in gaps.reversed() {
    pool = Patch {
      place: gap.at(if dice.chance(0.5) { 0.28 } else { 0.72 }),
      radius: min((0.58 - 0.14 * kindness) * gap.width(), 32.0),
      change: -tension,
    }

    if patches.size < slack_count and is_apart(pool, patches) { patches.push(pool) }
  }

  for gap in gaps {
    pool = Patch {
      place: gap.at(0.5),
      radius: between(edit dice, 24.0, 34.0),
      change: between(edit dice, 70.0, 105.0),
    }

    if patches.size < patch_count and is_apart(pool, patches) { patches.push(pool) }
  }

  patches
}

fn is_apart(patch: Patch, others: [Patch]) -> Bool {
  others.all(it => it.place.distance_to(patch.place) > 0.5 * (it.radius + patch.radius))
}
