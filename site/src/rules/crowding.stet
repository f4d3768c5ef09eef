// Finds where a new line lies on top of other track.
import ./point { Point }

// A line may come within a track's width of another to cross it or join it, but may not stay there.
const track_width = 13
const most_joints_alongside = 10

// Whether this joint is on top of an earlier line, or of its own line more than three rails back.
spec fn is_alongside(line: [Point], i: Int, earlier: [List<Point>]) -> Bool {
  0 <= i < line.size
    and ((any j in 0..i - 3 { line[j].is_within(track_width, line[i]) }) or any other in earlier {
      any joint in other { joint.is_within(track_width, line[i]) }
    })
}

pub spec fn is_crowded(line: [Point], earlier: [List<Point>]) -> Bool {
  any last in 0..line.size { ends_long_overlap(line, last, earlier) }
}

spec fn ends_long_overlap(line: [Point], last: Int, earlier: [List<Point>]) -> Bool {
  every i in last - most_joints_alongside..=last { is_alongside(line, i, earlier) }
}

// Where the line has run on top of other track, or of itself, for too long.
pub fn crowded_point(line: [Point], earlier: [List<Point>]) -> Point? {
  claim (result is not none) == is_crowded(line, earlier)

  var alongside = 0
  for i, point in line {
    invariant 0 <= alongside <= most_joints_alongside
    invariant every j in i - alongside..i { is_alongside(line, j, earlier) }
    invariant not is_alongside(line, i - alongside - 1, earlier)
    invariant every last in 0..i { not ends_long_overlap(line, last, earlier) }

    is_close = touches(line[..max(i - 3, 0)], point) or earlier.any(other => touches(other, point))
    alongside = if is_close { alongside + 1 } else { 0 }
    if alongside > most_joints_alongside { return point }
  }

  none
}

fn touches(line: [Point], point: Point) -> Bool {
  line.any(other => other.is_within(track_width, point))
}
