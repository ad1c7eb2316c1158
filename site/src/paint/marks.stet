// Where Show me's numbers stand. Each is on its place, unless it's crowded out.
import math { tau }
import ../rules/vector { Vector, polar }
import ../rules/way { Stroke }
import ./drawing { half_view }

// How far the dot or the ring reaches round its number, with its outline.
pub table Kind | radius: F64 {
  press        | 2.9
  lead         | 3.25
}

// A number that stands aside leaves a pin on its place, which reaches this far.
pub const pin_radius = 1.4

pub data Mark { kind: Kind, number: Int, place: Vector, number_at: Vector }

pub fn Mark.stands_aside(self) -> Bool { @number_at != @place }

pub fn marks_for(strokes: [Stroke], first_number: Int = 1) -> List<Mark> {
  claim result.size == 2 * strokes.size
  claim every i, stroke in strokes {
    identical(result[2 * i].place, stroke.press) and identical(result[2 * i + 1].place, stroke.lead)
  }

  claim do_not_touch(result) and cover_no_place(result, result)

  marks = List.filled_by(2 * strokes.size, i => {
    stroke = strokes[i / 2]
    (kind, place) = if i % 2 == 0 { (Kind.press, stroke.press) } else { (Kind.lead, stroke.lead) }
    Mark { kind, number: first_number + i / 2, place, number_at: place }
  })

  var settled = List<Mark>()
  for i, mark in marks {
    invariant settled.size == i and do_not_touch(settled) and cover_no_place(settled, marks)
    invariant every k, one in settled { identical(one.place, marks[k].place) }

    later = marks[i + 1..]
    settled.push(
      if is_clear(mark, settled, later) { mark } else { set_aside(mark, settled, later) }
    )
  }

  settled
}

spec fn do_not_touch(marks: [Mark]) -> Bool {
  every i, one in marks {
    every other in marks[..i] {
      one.number_at.distance_to(other.number_at) >= one.kind.radius + other.kind.radius
    }
  }
}

// A number may cover its own place, but no other.
spec fn cover_no_place(numbers: [Mark], places: [Mark]) -> Bool {
  every i, one in numbers {
    every j, other in places {
      i == j or one.number_at.distance_to(other.place) >= one.kind.radius + 1.4
    }
  }
}

// The later marks' numbers may yet move, so only their places count.
fn is_clear(mark: Mark, earlier: [Mark], later: [Mark]) -> Bool {
  (at, radius) = (mark.number_at, mark.kind.radius)
  earlier.all(other => at.distance_to(other.number_at) >= radius + other.kind.radius)
    and earlier.all(other => at.distance_to(other.place) >= radius + pin_radius)
    and later.all(other => at.distance_to(other.place) >= radius + pin_radius)
}

// It tries rings of sixteen spots, going outward. Of the nearest that have room, it takes one that
// tangles the fewest lines, on the emptiest side.
fn set_aside(mark: Mark, earlier: [Mark], later: [Mark]) -> Mark {
  claim identical(result.place, mark.place) and is_clear(result, earlier, later)

  others = earlier + later
  var best: Mark? = none, lowest = (Int.max_value(), 0, 0.0)
  for spot in 0..320 {
    invariant if best is some(it) {
      identical(it.place, mark.place) and is_clear(it, earlier, later)
    }

    (reach, turn) = (10 + 3 * (spot / 16), F64(spot % 16) / 16.0)
    if best is not none and reach > lowest.1 + 3 { break }
    at = mark.place + polar(F64(reach), tau * turn)
    moved = Mark { ..mark, number_at: at }
    room = others.map(other => at.distance_to(other.number_at)).min() else 0.0
    is_in_view = max(at.x.abs(), at.y.abs()) + mark.kind.radius <= half_view
    if not (is_in_view and room >= 7.0 and is_clear(moved, earlier, later)) { continue }
    tangles = others.count(other => covers_line(other, moved) or covers_line(moved, other))
    if (tangles, reach, -room) < lowest { (best, lowest) = (moved, (tangles, reach, -room)) }
  }

  best else panic("a way's marks can't fill the bowl")
}

// Whether one mark's number lies on the line from another's place to its number.
fn covers_line(one: Mark, other: Mark) -> Bool {
  List
    .filled_by(8, i => other.place + (other.number_at - other.place) * (F64(i) / 8.0))
    .any(point => point.distance_to(one.number_at) < one.kind.radius)
}
