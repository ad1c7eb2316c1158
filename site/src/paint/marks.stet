// Where Show me's numbers stand.
import ../rules/vector { Vector }
import ../rules/way { Stroke }

pub type Kind = press | lead

pub data Mark { kind: Kind, number: Int, place: Vector, number_at: Vector }

pub fn marks_for(strokes: [Stroke], first_number: Int = 1) -> List<Mark> {
  var marks = List<Mark>()
  for kind in [Kind.lead, Kind.press] {
    for i, stroke in strokes {
      place = if kind == :press { stroke.press } else { stroke.lead }
      marks.push(Mark { kind, number: first_number + i, place, number_at: place })
    }
  }

  marks
}
