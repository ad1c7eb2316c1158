// Fires a bowl: takes the first of its drafts that has room, and that a flawless way is found for.
import ../rules/design { Design }
import ../rules/route { find_way }
import ../rules/way { Stroke }
import ./draft { Draft }
import ./label { Label }

pub data Fired { draft: Draft, way: List<Stroke> }

pub fn fire(label: Label) -> Fired {
  var order = 0
  loop {
    draft = Draft { label, order }
    design = draft.design()
    var dice = draft.search_dice()
    if is_fit(design) and find_way(design, edit dice) is some(way) { return Fired { draft, way } }
    order += 1
  }
}

// Its flowers are as large as the smallest of the nine's, and have as much room.
fn is_fit(design: Design) -> Bool {
  for i, one in design.flowers {
    if not (one.radius >= 6.5 and one.place.length() + one.radius < 74.0) { return false }
    for other in design.flowers[..i] {
      if not (one.place.distance_to(other.place) - one.radius - other.radius > 6.0) { return false }
    }
  }

  design.patches.any(patch => patch.change < 0.0)
    and design.patches.any(patch => patch.change > 0.0)
}
