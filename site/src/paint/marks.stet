// Show me's numbered marks: where they stand, and how they're painted. Each number is on its place,
// unless it's crowded out.
import browser
import math { tau }
import ../rules/vector { Vector, polar }
import ../rules/way { Stroke }
import ./colors { ember }
import ./drawing { Pen, circle, fill, half_view, stroke, trace_line }

// A dot or a ring is painted as a circle with an outline, and is laid out as `radius` all round.
pub table Kind | radius: F64 | circle_radius: F64 | outline_width: F64 {
  press        | 2.9         | 2.7                | 0.35
  lead         | 3.25        | 3.0                | 0.5
}

// What's painted fills the room that's laid out for it, and no more.
claim every kind: Kind {
  kind.radius - 0.05 <= kind.circle_radius + kind.outline_width / 2.0 <= kind.radius
}

// A number that stands aside leaves a pin on its place, which reaches this far.
const pin_radius = 1.4

// A crowded number tries spots on rings round its place. These distances are in cells.
const ring_count = 20
const spots_a_ring = 16
const first_ring_radius = 10
const ring_spacing = 3

// It keeps this far from every other number, so that it isn't taken for one of their crowd.
const least_room = 7.0

pub data Mark { kind: Kind, number: Int, place: Vector, number_at: Vector }

pub fn Mark.stands_aside(self) -> Bool { @number_at != @place }

pub fn marks_for(strokes: [Stroke], first_number: Int = 1) -> List<Mark> {
  claim result.size == 2 * strokes.size
  claim every i, stroke in strokes {
    identical(result[2 * i].place, stroke.press) and identical(result[2 * i + 1].place, stroke.lead)
  }

  claim do_not_touch(result) and cover_no_place(result, result)

  marks = List.filled_by(2 * strokes.size, i => {
    stroke = strokes[i / 2]
    (kind, place) = if i % 2 == 0 { (Kind.press, stroke.press) } else { (Kind.lead, stroke.lead) }
    Mark { kind, number: first_number + i / 2, place, number_at: place }
  })

  var settled = List<Mark>()
  for i, mark in marks {
    invariant settled.size == i and do_not_touch(settled) and cover_no_place(settled, marks)
    invariant every k, one in settled { identical(one.place, marks[k].place) }

    later = marks[i + 1..]
    settled.push(
      if is_clear(mark, settled, later) { mark } else { moved_aside(mark, settled, later) }
    )
  }

  settled
}

spec fn do_not_touch(marks: [Mark]) -> Bool {
  every i, one in marks {
    every other in marks[..i] {
      one.number_at.distance_to(other.number_at) >= one.kind.radius + other.kind.radius
    }
  }
}

// A number may cover its own place, but no other.
spec fn cover_no_place(numbers: [Mark], places: [Mark]) -> Bool {
  every i, one in numbers {
    every j, other in places {
      i == j or one.number_at.distance_to(other.place) >= one.kind.radius + 1.4
    }
  }
}

// The later marks' numbers may yet move, so only their places count.
fn is_clear(mark: Mark, earlier: [Mark], later: [Mark]) -> Bool {
  (at, radius) = (mark.number_at, mark.kind.radius)
  earlier.all(other => at.distance_to(other.number_at) >= radius + other.kind.radius)
    and earlier.all(other => at.distance_to(other.place) >= radius + pin_radius)
    and later.all(other => at.distance_to(other.place) >= radius + pin_radius)
}

// It goes outward, and takes the spot that tangles the fewest lines, then the nearest, then the one
// on the emptiest side. It looks only one ring beyond the best so far.
fn moved_aside(mark: Mark, earlier: [Mark], later: [Mark]) -> Mark {
  claim identical(result.place, mark.place) and is_clear(result, earlier, later)

  others = earlier + later
  var best: Mark? = none, lowest = (Int.max_value(), 0, 0.0)
  for spot in 0..ring_count * spots_a_ring {
    invariant if best is some(it) {
      identical(it.place, mark.place) and is_clear(it, earlier, later)
    }

    reach = first_ring_radius + ring_spacing * (spot / spots_a_ring)
    turn = F64(spot % spots_a_ring) / F64(spots_a_ring)
    if best is not none and reach > lowest.1 + ring_spacing { break }
    at = mark.place + polar(F64(reach), tau * turn)
    moved = Mark { ..mark, number_at: at }
    room = others.map(other => at.distance_to(other.number_at)).min() else 0.0
    is_in_view = max(at.x.abs(), at.y.abs()) + mark.kind.radius <= half_view
    if not (is_in_view and room >= least_room and is_clear(moved, earlier, later)) { continue }
    tangles = others.count(other => covers_line(other, moved) or covers_line(moved, other))
    if (tangles, reach, -room) < lowest { (best, lowest) = (moved, (tangles, reach, -room)) }
  }

  best else panic("a way's marks can't fill the bowl")
}

// Whether one mark's number lies on the line from another's place to its number.
fn covers_line(one: Mark, other: Mark) -> Bool {
  List
    .filled_by(8, i => other.place + (other.number_at - other.place) * (F64(i) / 8.0))
    .any(point => point.distance_to(one.number_at) < one.kind.radius)
}

// A numbered dot shows where to press for a crack, and a numbered ring where to lead it.
pub fn paint_marks(pen: Pen, marks: [Mark]) {
  paint_pins(pen, marks.filter(mark => mark.stands_aside()))
  for mark in marks { paint_number(pen, mark) }
}

// Each has a small dot or ring on its place, and a line to its number. The dot fits inside the
// ring, and all the dark edges go underneath, so that two on one spot both show.
fn paint_pins(pen: Pen, marks: [Mark]) {
  for mark in marks {
    trace_leader(pen, mark)
    stroke(pen, "#1e1006", 1.2)
    circle(pen, mark.place, pin_radius)
    fill(pen, "#1e1006")
  }

  for mark in marks {
    color = if mark.kind == :press { ember.css() } else { "#fffdf4" }
    trace_leader(pen, mark)
    stroke(pen, color, 0.45)
    circle(pen, mark.place, if mark.kind == :press { 0.7 } else { 0.95 })
    if mark.kind == :press { fill(pen, color) } else { stroke(pen, color, 0.35) }
  }
}

fn trace_leader(pen: Pen, mark: Mark) {
  outward = polar(1.0, (mark.number_at - mark.place).angle())
  pen.begin_path()
  trace_line(pen, [mark.place + outward, mark.number_at - outward * mark.kind.radius])
}

fn paint_number(pen: Pen, mark: Mark) {
  (inside, outline, ink) = colors_of(mark.kind)
  circle(pen, mark.number_at, mark.kind.circle_radius)
  fill(pen, inside)
  stroke(pen, outline, mark.kind.outline_width)
  pen.font = "bold 3.4px system-ui, sans-serif"
  pen.text_align = :center
  pen.fill_style = ink
  pen.fill_text("{mark.number}", mark.number_at.x, mark.number_at.y + 1.2)
}

fn colors_of(kind: Kind) -> (Text, Str, Str) {
  match kind {
    :press => (ember.css(), "rgb(30 16 6 / 0.75)", "#1e1006")
    :lead => ("rgb(30 16 6 / 0.8)", "#fffdf4", "#fffdf4")
  }
}
