// Positions and directions in map units, for shaping curves and drawing them.
import ./point { Point, fineness, map_height, map_width }

pub data Vector { x: F64, y: F64 }
pub Vector is vector

pub fn Vector.new(x: F64, y: F64) -> Vector { Vector { x, y } }

pub fn Vector.at(point: Point) -> Vector { Vector(F64(point.x), F64(point.y)) / F64(fineness) }

// The nearest point that's on the map.
pub fn Vector.point(self) -> Point {
  fine = self * F64(fineness)
  Point {
    x: fine.x.round().to_int_clamped(0, map_width * fineness),
    y: fine.y.round().to_int_clamped(0, map_height * fineness),
  }
}

// One unit long. A heading is in degrees, clockwise from east.
pub fn Vector.facing(heading: F64) -> Vector {
  Vector(heading.to_radians().cos(), heading.to_radians().sin())
}

pub fn Vector.heading_to(self, other: Vector) -> F64 {
  (other.y - @y).atan2(other.x - @x).to_degrees()
}

pub fn Vector.distance(self, other: Vector) -> F64 {
  gap = other - self
  (gap.x * gap.x + gap.y * gap.y).sqrt()
}

// The position that's a share of the way from here to there.
pub fn Vector.toward(self, other: Vector, share: F64) -> Vector { self + (other - self) * share }

// The shorter turn from one heading to another, which is negative if it's to the left.
pub fn turn_between(before: F64, after: F64) -> F64 {
  (after - before + 180.0).floor_mod(360.0) - 180.0
}

// Reads positions that are written in the source as "10,20 30,40".
pub fn positions(text: Str) -> List<Vector> {
  text.words().list().map(word => position(word) else panic("a position is written as x,y"))
}

fn position(word: Str) -> Vector? {
  (x, some(y)) = word.cut(',') else return none
  Vector(try x.to_float(), try y.to_float())
}
