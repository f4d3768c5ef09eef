// The ground that track is laid on.
import ./point { Distance, Point }
import ./vector { Vector }

pub data Circle { center: Point, radius: Distance }

pub fn Circle.covers(self, point: Point) -> Bool { point.is_within(@radius, @center) }

// A shore is the closed outline of a lake, or of an island in one. No track may enter an obstacle.
pub data Land { shores: List<List<Vector>> = [], obstacles: List<Circle> = [] }

pub fn Land.is_wet(self, point: Point) -> Bool {
  @shores.count(shore => encloses(shore, Vector.at(point))) % 2 == 1
}

pub fn Land.is_blocked(self, point: Point) -> Bool {
  @obstacles.any(obstacle => obstacle.covers(point))
}

// Whether any part of a rail is in an obstacle.
pub fn Land.blocks(self, from: Point, to: Point) -> Bool {
  @obstacles.any(obstacle => obstacle.center.is_near_rail(obstacle.radius, from, to))
}

// Whether a rail passes over the water's edge, which it can do with both of its ends on dry land.
pub fn Land.has_shore_between(self, from: Point, to: Point) -> Bool {
  @shores.any(shore => cuts(shore, Vector.at(from), Vector.at(to)))
}

pub spec fn Land.has_water_under(self, from: Point, to: Point) -> Bool {
  @is_wet(from) or @is_wet(to) or @has_shore_between(from, to)
}

fn cuts(outline: [Vector], from: Vector, to: Vector) -> Bool {
  last = outline.last() else return false
  var a = last, was_left = is_left(from, to, last)
  for b in outline {
    is_now_left = is_left(from, to, b)
    if was_left != is_now_left and is_left(a, b, from) != is_left(a, b, to) { return true }
    a = b
    was_left = is_now_left
  }

  false
}

fn is_left(from: Vector, to: Vector, other: Vector) -> Bool {
  (to.x - from.x) * (other.y - from.y) < (to.y - from.y) * (other.x - from.x)
}

// From inside an outline, a walk due east crosses it an odd number of times.
fn encloses(outline: [Vector], at: Vector) -> Bool {
  var is_inside = false
  for i, a in outline {
    b = outline[(i + 1) % outline.size]
    if (a.y > at.y) != (b.y > at.y) and at.x < a.x + (b.x - a.x) * (at.y - a.y) / (b.y - a.y) {
      is_inside = not is_inside
    }
  }

  is_inside
}
