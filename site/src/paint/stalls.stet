// Marks the glaze that stalls every crack, with dots and an outline, since color alone can't tell
// it from glaze that's only pale.
import browser
import ../rules/lattice { Node, is_on_bowl, node_count, place_of, side }
import ../rules/tension { Tension, toughness }
import ../rules/vector { Vector, xy }
import ./drawing { Pen, fill, stroke, trace_line }

const ink = "rgb(150 44 26 / 0.75)"
const dot_spacing = 2
const dot_width = 0.5
const outline_width = 0.3

pub fn paint_stalling_glaze(pen: Pen, tension: Tension) {
  stalls = List.filled_by(node_count, node => tension.stalls_every_crack(node))
  pen.begin_path()
  for row in 0..side by dot_spacing {
    for column in indent_of(row)..side by dot_spacing {
      node = row * side + column
      if stalls[node] and is_on_bowl(node) { trace_dot(pen, place_of(node)) }
    }
  }

  fill(pen, ink)
  pen.begin_path()
  for node in 0..node_count - side - 1 {
    (here, below) = (stalls[node], node + side)
    if stalls[node + 1] != here or stalls[below] != here or stalls[below + 1] != here {
      if is_on_bowl(node) or is_on_bowl(below + 1) {
        trace_line(pen, outline_in_cell(tension, node))
      }
    }
  }

  // The pieces meet end to end, and rounding each of them would be slow.
  pen.save()
  pen.line_cap = :butt
  stroke(pen, ink, outline_width)
  pen.restore()
}

// The same marks on a strip, for the help.
pub fn paint_stalling_sample(pen: Pen, width: F64, height: F64) {
  pen.begin_path()
  for row in 0..height.to_int_clamped(0, side) by dot_spacing {
    for column in indent_of(row)..width.to_int_clamped(0, side) by dot_spacing {
      trace_dot(pen, xy(F64(column), F64(row) + 0.5))
    }
  }

  fill(pen, ink)
  pen.begin_path()
  trace_line(pen, [xy(width, 0.0), xy(width, height)])
  stroke(pen, ink, outline_width)
}

fn indent_of(row: Int) -> Int { row / dot_spacing % 2 }

// It's too small for its corners to show, and a square is quicker to paint.
fn trace_dot(pen: Pen, place: Vector) {
  pen.rect(place.x - dot_width / 2.0, place.y - dot_width / 2.0, dot_width, dot_width)
}

// The places on a cell's edges where the tension becomes just enough for a crack.
fn outline_in_cell(tension: Tension, cell: Node) -> List<Vector> {
  corners = [cell, cell + 1, cell + side + 1, cell + side]
  spare = corners.map(node => F64(tension.extremes(node).1) - F64(toughness) + 0.5)
  var places = List<Vector>()
  for i, corner in corners {
    next = (i + 1) % 4
    if (spare[i] < 0.0) == (spare[next] < 0.0) { continue }
    share = spare[i] / (spare[i] - spare[next])
    places.push(place_of(corner) * (1.0 - share) + place_of(corners[next]) * share)
  }

  places
}
