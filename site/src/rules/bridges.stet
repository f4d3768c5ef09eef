// Finds the bridges that a new line needs.
import ./curve
import ./land { Land }
import ./point { Point, rails_cross }
import ./track { Track }

// A fork's two branches overlap for this many rails, which doesn't count as a crossing.
const fork_length = 4

// A bridge is limited in rails and in meters, so a wide lake has to be crossed from island to
// island.
const most_rails = 13
const most_meters = 170.0

// An unbroken stretch of raised rails. Its first and last points are on the ground.
pub data Bridge { deck: List<Point> }

pub fn Bridge.middle(self) -> Point { @deck[@deck.size / 2] }

pub fn Bridge.is_too_wide(self) -> Bool {
  @deck.size - 1 > most_rails or curve.meters(@deck) > most_meters
}

pub fn Bridge.holds_up(self, point: Point) -> Bool {
  @deck.has(point) and @deck.first() != point and @deck.last() != point
}

// `track` already includes the new line, and `earlier` has the lines that were laid before it.
pub fn bridges_for(
  line: [Point],
  earlier: [List<Point>],
  track: Track,
  land: Land,
) -> List<Bridge> {
  forks = track.forks.map(fork => track.around(fork, fork_length))
  wet = line.map(point => land.is_wet(point))
  var bridges = List<Bridge>(), was_raised = false
  for i in 1..line.size {
    (from, to) = (line[i - 1], line[i])
    is_raised = wet[i - 1]
      or wet[i]
      or land.has_shore_between(from, to)
      or crosses(from, to, line[..i], forks)
      or earlier.any(other => crosses(from, to, other, forks))
    if is_raised and not was_raised { bridges.push(Bridge { deck: [from] }) }
    if is_raised { bridges[bridges.size - 1].deck.push(to) }
    was_raised = is_raised
  }

  bridges
}

fn crosses(from: Point, to: Point, line: [Point], forks: [List<Point>]) -> Bool {
  for i in 1..line.size {
    (a, b) = (line[i - 1], line[i])
    if not rails_cross(from, to, a, b) { continue }
    is_joined = from == a or from == b or to == a or to == b
    if not is_joined and not forks.any(fork => fork.has(from) and fork.has(a)) { return true }
  }

  false
}
