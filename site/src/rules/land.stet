// The ground that track is laid on.
import ./point { Point }
import ./vector { Vector }

pub data Circle { center: Point, radius: Int }

pub fn Circle.covers(self, point: Point) -> Bool { point.is_within(@radius, @center) }

// A shore is the closed outline of a lake, or of an island in one. No track may enter an obstacle.
pub data Land { shores: List<List<Vector>> = [], obstacles: List<Circle> = [] }

pub fn Land.is_wet(self, point: Point) -> Bool {
  @shores.count(shore => encloses(shore, Vector.at(point))) % 2 == 1
}

pub fn Land.is_blocked(self, point: Point) -> Bool {
  @obstacles.any(obstacle => obstacle.covers(point))
}

// From inside an outline, a walk due east crosses it an odd number of times.
fn encloses(outline: [Vector], at: Vector) -> Bool {
  var is_inside = false
  for i, a in outline {
    b = outline[(i + 1) % outline.size]
    if (a.y > at.y) != (b.y > at.y) and at.x < a.x + (b.x - a.x) * (at.y - a.y) / (b.y - a.y) {
      is_inside = not is_inside
    }
  }

  is_inside
}
