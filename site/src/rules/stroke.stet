// Decides what comes of a stroke of the pen.
import ./curve
import ./land { Land }
import ./layout { Layout, Refusal }
import ./point { Point }
import ./sketch
import ./vector { Vector }

// A stroke follows a line while it's within this many meters, which is as far as the ballast goes.
const leeway = 8

// A path is checked against that at steps of about this many meters.
const stride = 2.0

pub data Reject { line: List<Point>, refusal: Refusal }

pub type Outcome =
  | nothing
  | fits(line: List<Point>, layout: Layout)
  | refused(Reject)
  | along_track(Reject)

pub fn outcome(stroke: [Vector], layout: Layout, land: Land, reach: F64) -> Outcome {
  line = sketch.fit(stroke, layout, land, reach)
  if line.is_empty() { return :nothing }

  // The pen pulls a stroke onto track from further off, so its line may be hidden though it isn't.
  drawn = stroke.map(at => at.point())
  is_hidden = keeps_to(drawn, layout.lines) or keeps_to(line, layout.lines)
  if is_hidden and not closes_gap(drawn, line, layout) {
    at = drawn[drawn.size - 1]
    return :along_track(Reject { line: drawn, refusal: Refusal { reason: :crowded, at } })
  }

  var extended = layout
  extended.lay(line, land) catch refusal { return :refused(Reject { line, refusal }) }
  :fits(line, extended)
}

// A stroke that goes from one buffer to another has left the track, however close they are.
fn closes_gap(drawn: [Point], line: [Point], layout: Layout) -> Bool {
  [line[0], line[line.size - 1]].all(end => layout.track.is_buffer(end)) and keeps_to(line, [drawn])
}

// Whether every part of the path is within the leeway of one of the lines.
fn keeps_to(path: [Point], lines: [List<Point>]) -> Bool {
  for i in 1..path.size {
    leg = curve.evenly_spaced([Vector.at(path[i - 1]), Vector.at(path[i])], stride)
    if not leg.all(at => is_near(at.point(), lines)) { return false }
  }

  true
}

fn is_near(point: Point, lines: [List<Point>]) -> Bool {
  for line in lines {
    for i in 1..line.size {
      if point.is_near_rail(leeway, line[i - 1], line[i]) { return true }
    }
  }

  false
}
