// Decides what comes of a stroke of the pen.
import ./land { Land }
import ./layout { Layout, Refusal }
import ./point { Point }
import ./sketch
import ./vector { Vector }

pub data Reject { line: List<Point>, refusal: Refusal }

pub type Outcome = nothing | fits(line: List<Point>, layout: Layout) | refused(Reject)

pub fn outcome(stroke: [Vector], layout: Layout, land: Land, reach: F64) -> Outcome {
  line = sketch.fit(stroke, layout, land, reach)
  if line.is_empty() { return :nothing }
  var extended = layout
  extended.lay(line, land) catch refusal { return :refused(Reject { line, refusal }) }
  :fits(line, extended)
}
