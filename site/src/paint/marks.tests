import random
import ../bowls { nine }
import ../helpers { anywhere, way_of }
import ../rules/vector { polar }

fn expect_readable(way: [Stroke]) {
  marks = marks_for(way)
  expect marks.size == 2 * way.size
  for i, stroke in way {
    numbered = marks.filter(mark => mark.number == i + 1)
    expect numbered.any(mark => mark.kind == :press and mark.place == stroke.press)
    expect numbered.any(mark => mark.kind == :lead and mark.place == stroke.lead)
  }

  for mark in marks {
    others = marks.filter(other => other != mark)
    for other in others {
      expect mark.number_at.distance_to(other.number_at) >= mark.kind.radius + other.kind.radius
      expect mark.number_at.distance_to(other.place) >= mark.kind.radius + 1.4
    }

    expect max(mark.number_at.x.abs(), mark.number_at.y.abs()) + mark.kind.radius <= 90.0

    // A number stands aside only in a crowd, and then far enough for its place to be seen.
    if mark.stands_aside() {
      expect others.any(other => mark.place.distance_to(other.place) < 6.5)
      expect mark.number_at.distance_to(mark.place) >= 7.0
    }
  }
}

test "every mark on the nine can be read" { expect_readable(way_of(each(nine))) }

test "however the longest way's marks crowd, each can be read" (seed: Int) {
  var rng = random.new(seed)
  spread = [0.0, 0.02, 0.1, 0.3, 1.0][rng.below(5)]
  center = polar(80.0 * (1.0 - spread), 6.283 * rng.float())
  places = List.filled_by(24, _ => center + anywhere(edit rng) * spread)
  expect_readable(List.filled_by(12, i => Stroke { press: places[i], lead: places[12 + i] }))
}
