// What a map shows to a player who asks for help.
import ./curve
import ./level { Plan }
import ./point { Point }
import ./vector { Vector }

// Each of the seven has a sketch, written as pegs for its strokes to pass through. A finished map
// has its own tour.
pub type Hint = sketch(strokes: List<Text>) | tour(Plan)

pub const no_hint: Hint = :sketch([])

// The paths to show.
pub fn Hint.paths(self) -> List<List<Vector>> {
  match self {
    :sketch(strokes) => strokes.map(pegs => curve.from_pegs(pegs))
    :tour(plan) => plan.lines.map(line => line.map(joint => Vector.at(joint)))
  }
}

// The lines that tracing lays just as they are. A sketch has none, since it only guides the hand.
pub fn Hint.exact_lines(self) -> [List<Point>] {
  match self {
    :sketch(_) => []
    :tour(plan) => plan.lines
  }
}
