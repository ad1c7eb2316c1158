// Fires a bowl: takes the first of its drafts that has room, and that a flawless way is found for.
import ../rules/design { Design, Flower }
import ../rules/route { find_way }
import ../rules/way { Stroke, is_flawless_way }
import ./draft { Draft }
import ./label { Grade, Label }

pub data Fired { draft: Draft, way: List<Stroke> }

export fn fire(label: Label) -> Fired {
  claim result.draft.label == label
  claim is_flawless_way(result.draft.design(), result.way)
  claim label.grade.fewest_flowers <= result.draft.design().flowers.size <= label.grade.most_flowers
  claim have_room(result.draft.design().flowers)

  var order = 0
  loop {
    draft = Draft { label, order }
    design = draft.design()
    var dice = draft.search_dice()
    if is_fit(design, label.grade) and find_way(design, edit dice) is some(way) {
      return Fired { draft, way }
    }

    order += 1
  }
}

spec fn have_room(flowers: [Flower]) -> Bool {
  every i, one in flowers {
    one.place.length() + one.radius < 74.0 and every other in flowers[..i] {
      one.place.distance_to(other.place) - one.radius - other.radius > 6.0
    }
  }
}

// Its flowers are as large as the smallest of the nine's, and have as much room.
fn is_fit(design: Design, grade: Grade) -> Bool {
  claim if result { have_room(design.flowers) }

  if not (grade.fewest_flowers <= design.flowers.size <= grade.most_flowers) { return false }
  for i, one in design.flowers {
    if not (one.radius >= 6.5 and one.place.length() + one.radius < 74.0) { return false }
    for other in design.flowers[..i] {
      if not (one.place.distance_to(other.place) - one.radius - other.radius > 6.0) { return false }
    }
  }

  design.patches.any(patch => patch.change < 0.0)
    and design.patches.any(patch => patch.change > 0.0)
}
