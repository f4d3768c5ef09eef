// Decides what comes of a stroke of the pen.
import ./curve
import ./land { Land }
import ./layout { Layout, Refusal }
import ./level { Level }
import ./point { Point, map_height, map_width }
import ./sketch
import ./vector { Vector }

// The pen stays this far inside the map, so that track is seldom half off it.
const margin = 10.0

// A stroke follows a line while it's within this many meters, which is as far as the ballast goes.
const ballast_reach = 8

// A path is checked against that at steps of about this many meters.
const stride = 2.0

pub data RefusedLine { line: List<Point>, refusal: Refusal }

pub type Outcome =
  | nothing
  | fits(line: List<Point>, layout: Layout)
  | refused(RefusedLine)
  | along_track(RefusedLine)

pub fn on_map(at: Vector) -> Vector {
  Vector(at.x.clamp(margin, F64(map_width) - margin), at.y.clamp(margin, F64(map_height) - margin))
}

// The pen can't be relied on to fit its own curves a second time, so a stroke that traces a line of
// a finished map's hint lays that very line.
pub fn outcome(path: [Vector], level: Level, layout: Layout, reach: F64) -> Outcome {
  (drawn, land) = (path.map(at => at.point()), level.land())
  hinted = level.hint.exact_lines()
  others = level.drawn_lines(layout).filter(line => not hinted.has(line))
  for line in hinted {
    if not traces(drawn, line, layout) or misses_join(line, others, layout, reach) { continue }
    traced = attempt(drawn, line, layout, land)
    if traced is :fits(_, _) { return traced }
  }

  attempt(drawn, sketch.fit(path, layout, land, reach), layout, land)
}

// Whether the stroke follows all of a line that isn't laid yet, and otherwise only track. A click
// doesn't, even on a line that's short enough to be wholly within the ballast's reach.
fn traces(drawn: [Point], line: List<Point>, layout: Layout) -> Bool {
  if layout.lines.has(line) { return false }

  // Smoothing can swing a line out into the margin, where the pen can't follow it.
  course = line.map(joint => on_map(Vector.at(joint)).point())
  curve.meters(drawn) > curve.meters(course) / 2.0
    and keeps_to(course, [drawn])
    and keeps_to(drawn, layout.lines + [course])
}

// Whether a hint's line would end loose beside one of the others, which the pen would have joined.
fn misses_join(line: [Point], others: [List<Point>], layout: Layout, reach: F64) -> Bool {
  ends(line).any(end => {
    not layout.track.joints.has(end) and others.any(other => {
      other.any(joint => Vector.at(joint).distance(Vector.at(end)) <= reach + F64(ballast_reach))
    })
  })
}

fn attempt(drawn: [Point], line: [Point], layout: Layout, land: Land) -> Outcome {
  if line.is_empty() { return :nothing }

  // The pen snaps to track from beyond the ballast, so a looser stroke can make a hidden line too.
  is_hidden = keeps_to(drawn, layout.lines) or keeps_to(line, layout.lines)
  if is_hidden and not closes_gap(drawn, line, layout) {
    at = drawn[drawn.size - 1]
    return :along_track(RefusedLine { line: drawn, refusal: Refusal { reason: :crowded, at } })
  }

  var extended = layout
  extended.lay(line, land) catch refusal { return :refused(RefusedLine { line, refusal }) }
  :fits(line, extended)
}

fn ends(line: [Point]) -> List<Point> { line.first_items(1) + line.last_items(1) }

// A stroke that goes from one buffer to another has left the track, however close they are.
fn closes_gap(drawn: [Point], line: [Point], layout: Layout) -> Bool {
  ends(line).all(end => layout.track.is_buffer(end)) and keeps_to(line, [drawn])
}

// Whether every part of the path is within the ballast's reach of one of the lines.
fn keeps_to(path: [Point], lines: [List<Point>]) -> Bool {
  for i in 1..path.size {
    leg = curve.evenly_spaced([Vector.at(path[i - 1]), Vector.at(path[i])], stride)
    if not leg.all(at => is_near(at.point(), lines)) { return false }
  }

  true
}

fn is_near(point: Point, lines: [List<Point>]) -> Bool {
  for line in lines {
    for i in 1..line.size {
      if point.is_near_rail(ballast_reach, line[i - 1], line[i]) { return true }
    }
  }

  false
}
