// Finds the bridges that a new line needs.
import ./curve
import ./land { Land }
import ./point { Point, rails_cross }
import ./track { Track }

// A fork's branches overlap, so two rails that come within this many rails of it cross for free.
const fork_length = 4

// A bridge is limited in rails and in meters, so a wide lake has to be crossed from island to
// island.
const most_deck_rails = 13
const most_deck_meters = 170.0

// An unbroken stretch of raised rails. Its first and last points are on the ground.
pub data Bridge { deck: List<Point> }

pub fn Bridge.middle(self) -> Point { @deck[@deck.size / 2] }

pub fn Bridge.is_too_wide(self) -> Bool {
  @deck.size - 1 > most_deck_rails or curve.meters(@deck) > most_deck_meters
}

pub fn Bridge.holds_up(self, point: Point) -> Bool {
  @deck.has(point) and @deck.first() != point and @deck.last() != point
}

pub spec fn Bridge.carries(self, from: Point, to: Point) -> Bool {
  any i in 1..@deck.size { @deck[i - 1] == from and @deck[i] == to }
}

// For each fork, the joints near it, where its branches overlap.
fn overlaps(track: Track) -> List<List<Point>> {
  track.forks.map(fork => track.around(fork, fork_length))
}

// Whether a rail passes over one of a line's, other than where they join or part at a fork.
spec fn passes_over(from: Point, to: Point, line: [Point], forks: [List<Point>]) -> Bool {
  any i in 1..line.size {
    rails_cross(from, to, line[i - 1], line[i])
      and not [line[i - 1], line[i]].has(from)
      and not [line[i - 1], line[i]].has(to)
      and every fork in forks {
        not ((fork.has(from) or fork.has(to)) and (fork.has(line[i - 1]) or fork.has(line[i])))
      }
  }
}

// Nobody pays for a bridge because of which end they drew from, whether of this rail or the other.
pub proof fn crossing_has_no_direction(
  a: Point,
  b: Point,
  c: Point,
  d: Point,
  forks: [List<Point>],
) {
  claim passes_over(a, b, [c, d], forks) == passes_over(b, a, [c, d], forks)
  claim passes_over(a, b, [c, d], forks) == passes_over(a, b, [d, c], forks)
}

// Whether the rail that ends at line[i] is over water or over track.
spec fn needs_bridge(
  line: [Point],
  i: Int,
  earlier: [List<Point>],
  forks: [List<Point>],
  land: Land,
) -> Bool {
  1 <= i < line.size
    and (land.has_water_under(line[i - 1], line[i])
      or passes_over(line[i - 1], line[i], line[..i], forks)
      or any other in earlier { passes_over(line[i - 1], line[i], other, forks) })
}

// `track` already includes the new line, and `earlier` has the lines that were laid before it.
pub fn bridges_for(
  line: [Point],
  earlier: [List<Point>],
  track: Track,
  land: Land,
) -> List<Bridge> {
  spec near_forks = overlaps(track)

  // Each rail that's over water or track is on a bridge.
  claim every i in 1..line.size {
    if needs_bridge(line, i, earlier, near_forks, land) {
      any bridge in result { bridge.carries(line[i - 1], line[i]) }
    }
  }

  // No other rail is.
  claim every bridge in result {
    bridge.deck.size >= 2 and every j in 1..bridge.deck.size {
      any i in 1..line.size {
        line[i - 1] == bridge.deck[j - 1]
          and line[i] == bridge.deck[j]
          and needs_bridge(line, i, earlier, near_forks, land)
      }
    }
  }

  // Each unbroken stretch of them takes one bridge.
  claim result.size == range_list(1, line.size).count(i => {
    needs_bridge(line, i, earlier, near_forks, land)
      and not needs_bridge(line, i - 1, earlier, near_forks, land)
  })

  forks = overlaps(track)
  wet = line.map(point => land.is_wet(point))
  var bridges = List<Bridge>(), was_raised = false
  for i in 1..line.size {
    invariant was_raised == needs_bridge(line, i - 1, earlier, forks, land)
    invariant if was_raised {
      bridges.last() is some(bridge) and bridge.deck.last() == line[i - 1]
    }

    (from, to) = (line[i - 1], line[i])
    is_raised = wet[i - 1]
      or wet[i]
      or land.has_shore_between(from, to)
      or land.has_lake_under(from, to)
      or crosses(from, to, line[..i], forks)
      or earlier.any(other => crosses(from, to, other, forks))
    if is_raised and not was_raised { bridges.push(Bridge { deck: [from] }) }
    if is_raised { bridges[bridges.size - 1].deck.push(to) }
    was_raised = is_raised
  }

  bridges
}

fn crosses(from: Point, to: Point, line: [Point], forks: [List<Point>]) -> Bool {
  claim result == passes_over(from, to, line, forks)

  for i in 1..line.size {
    (a, b) = (line[i - 1], line[i])
    if not rails_cross(from, to, a, b) { continue }
    is_joined = from == a or from == b or to == a or to == b
    is_by_fork =
      forks.any(fork => (fork.has(from) or fork.has(to)) and (fork.has(a) or fork.has(b)))
    if not is_joined and not is_by_fork { return true }
  }

  false
}
