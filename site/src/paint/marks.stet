// Where Show me's numbers stand.
import ../rules/vector { Vector }
import ../rules/way { Stroke }

// How far the dot or the ring reaches round its number, with its outline.
pub table Kind | radius: F64 {
  press        | 2.9
  lead         | 3.25
}

pub data Mark { kind: Kind, number: Int, place: Vector, number_at: Vector }

pub fn marks_for(strokes: [Stroke], first_number: Int = 1) -> List<Mark> {
  // No number touches another, or covers another mark's place.
  claim every i, one in result {
    every other in result[..i] {
      one.number_at.distance_to(other.number_at) >= one.kind.radius + other.kind.radius
    }
  }

  claim every i, one in result {
    every j, other in result {
      i == j or one.number_at.distance_to(other.place) >= one.kind.radius + 1.4
    }
  }

  var marks = List<Mark>()
  for kind in [Kind.lead, Kind.press] {
    for i, stroke in strokes {
      place = if kind == :press { stroke.press } else { stroke.lead }
      marks.push(Mark { kind, number: first_number + i, place, number_at: place })
    }
  }

  marks
}
