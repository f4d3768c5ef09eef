// The ground that track is laid on.
import ./point { Distance, Point, fineness }
import ./vector { Vector }

pub data Circle { center: Point, radius: Distance }

pub fn Circle.covers(self, point: Point) -> Bool { point.is_within(@radius, @center) }

// A shore is the closed outline of a lake, or of an island in one. No track may enter an obstacle.
// A player's own map has round lakes and islands in place of shores, and those may overlap.
pub data Land {
  shores: List<List<Vector>> = [],
  lakes: List<Circle> = [],
  islands: List<Circle> = [],
  obstacles: List<Circle> = [],
}

pub fn Land.is_wet(self, point: Point) -> Bool {
  @shores.count(shore => encloses(shore, Vector.at(point))) % 2 == 1
    or (@lakes.any(lake => lake.covers(point)) and not @islands.any(island => island.covers(point)))
}

pub fn Land.is_blocked(self, point: Point) -> Bool {
  @obstacles.any(obstacle => obstacle.covers(point))
}

// Whether any part of a rail is in an obstacle.
pub fn Land.blocks(self, from: Point, to: Point) -> Bool {
  @obstacles.any(obstacle => obstacle.center.is_near_rail(obstacle.radius, from, to))
}

// Whether a rail passes over the water's edge, which it can do with both of its ends on dry land.
pub fn Land.has_shore_between(self, from: Point, to: Point) -> Bool {
  @shores.any(shore => cuts(shore, Vector.at(from), Vector.at(to)))
}

// Whether any part of a rail is in a round lake, and on no island.
pub fn Land.has_lake_under(self, from: Point, to: Point) -> Bool {
  @lakes.any(lake => {
    lake.chord(from, to) is some(wet)
      and not is_covered(wet, @islands.filter_map(island => island.chord(from, to)))
  })
}

pub spec fn Land.has_water_under(self, from: Point, to: Point) -> Bool {
  @is_wet(from) or @is_wet(to) or @has_shore_between(from, to) or @has_lake_under(from, to)
}

// A part of a rail, which runs from 0 to the square of its length. In those units only a square
// root is ever rounded, so two rims that meet on a rail leave no gap.
data Chord { start: F64, end: F64 }

fn Circle.chord(self, from: Point, to: Point) -> Chord? {
  if not @center.is_near_rail(@radius, from, to) { return none }
  whole = F64(from.squared_distance(to))
  middle = F64((@center.x - from.x) * (to.x - from.x) + (@center.y - from.y) * (to.y - from.y))
  aside = F64((@center.x - from.x) * (to.y - from.y) - (@center.y - from.y) * (to.x - from.x))
  reach = F64(@radius * fineness)
  half = (reach * reach * whole - aside * aside).sqrt()
  Chord { start: max(middle - half, 0.0), end: min(middle + half, whole) }
}

fn is_covered(chord: Chord, covers: [Chord]) -> Bool {
  var reached = chord.start
  for cover in covers.sorted_by(it => it.start) {
    if cover.start > reached { break }
    if cover.end >= chord.end { return true }
    reached = max(reached, cover.end)
  }

  false
}

fn cuts(outline: [Vector], from: Vector, to: Vector) -> Bool {
  (top, bottom) = (min(from.y, to.y), max(from.y, to.y))
  var a = outline.last() else return false
  for b in outline {
    // Nearly every side is wholly above or below the rail, which is quicker to see.
    is_clear = (a.y < top and b.y < top) or (a.y > bottom and b.y > bottom)
    if not is_clear and separates(from, to, a, b) and separates(a, b, from, to) { return true }
    a = b
  }

  false
}

// Whether a and b are on opposite sides of the endless line through the other two.
fn separates(from: Vector, to: Vector, a: Vector, b: Vector) -> Bool {
  is_left(from, to, a) != is_left(from, to, b)
}

fn is_left(from: Vector, to: Vector, other: Vector) -> Bool {
  (to.x - from.x) * (other.y - from.y) < (to.y - from.y) * (other.x - from.x)
}

// From inside an outline, a walk due east crosses it an odd number of times.
fn encloses(outline: [Vector], at: Vector) -> Bool {
  var is_inside = false
  var a = outline.last() else return false
  for b in outline {
    if (a.y > at.y) != (b.y > at.y) and at.x < a.x + (b.x - a.x) * (at.y - a.y) / (b.y - a.y) {
      is_inside = not is_inside
    }

    a = b
  }

  is_inside
}
