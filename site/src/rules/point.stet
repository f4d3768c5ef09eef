// The geometry that the rules use. It's all in whole numbers, so no verdict depends on rounding.
import json { Json }

part proofs/point

// A Point counts in tenths of the units that the map is drawn in.
pub const fineness = 10
pub const map_width = 960
pub const map_height = 600

pub type Across = Int where 0 <= it <= map_width * fineness
pub type Down = Int where 0 <= it <= map_height * fineness
pub data Point { x: Across, y: Down }
Point is Json

// This is in map units.
pub type Distance = Int where 0 <= it <= map_width

// The point at a position that's given in map units.
pub fn spot(x: Int, y: Int) -> Point { Point { x: x * fineness, y: y * fineness } }

pub fn Point.squared_distance(self, other: Point) -> Int {
  (@x - other.x) * (@x - other.x) + (@y - other.y) * (@y - other.y)
}

pub fn Point.is_within(self, distance: Distance, other: Point) -> Bool {
  @squared_distance(other) <= distance * distance * fineness * fineness
}

// Whether any part of the rail from a to b is within a distance of here.
pub fn Point.is_near_rail(self, distance: Distance, a: Point, b: Point) -> Bool {
  if @is_within(distance, a) or @is_within(distance, b) { return true }

  // Otherwise this has to be abreast of the rail, and not too far to one side.
  aside = sideways(a, b, self)
  forward(a, b, self) < 0
    and forward(b, a, self) < 0
    and aside * aside <= distance * distance * fineness * fineness * a.squared_distance(b)
}

// The dot product of the two legs of a journey, which is positive if the second carries on forward.
fn forward(from: Point, via: Point, to: Point) -> Int {
  (via.x - from.x) * (to.x - via.x) + (via.y - from.y) * (to.y - via.y)
}

// The cross product of the two legs, whose sign says which way the journey turns.
fn sideways(from: Point, via: Point, to: Point) -> Int {
  (via.x - from.x) * (to.y - via.y) - (via.y - from.y) * (to.x - via.x)
}

// Whether a journey turns by at most 30° at `via`. The tangent of 30°, squared, is a third.
pub fn is_gentle(from: Point, via: Point, to: Point) -> Bool {
  ahead = forward(from, via, to)
  aside = sideways(from, via, to)
  ahead > 0 and 3 * aside * aside <= ahead * ahead
}

// Every claim about angles rests on is_gentle, so this checks it against the law of cosines.
pub proof fn gentle_is_30_degrees(from: Point, via: Point, to: Point) {
  spec first = from.squared_distance(via)
  spec second = via.squared_distance(to)
  spec excess = from.squared_distance(to) - first - second
  claim is_gentle(from, via, to) == (excess > 0 and excess * excess >= 3 * first * second)

  spec ahead = forward(from, via, to)
  spec aside = sideways(from, via, to)

  // The excess is twice the dot product.
  prove excess == 2 * ahead

  // The two products are the cosine and the sine, each scaled by both lengths.
  prove first * second == ahead * ahead + aside * aside
}

pub proof fn gentle_both_ways(from: Point, via: Point, to: Point) {
  claim is_gentle(from, via, to) == is_gentle(to, via, from)
}

// Whether the rail from a to b crosses the one from c to d. Touching counts, so that a line can't
// slip through another at a joint.
pub fn rails_cross(a: Point, b: Point, c: Point, d: Point) -> Bool {
  straddles(a, b, c, d) and straddles(c, d, a, b)
}

// Whether the rail from c to d reaches across the endless line through a and b.
fn straddles(a: Point, b: Point, c: Point, d: Point) -> Bool {
  (first, second) = (sideways(a, b, c), sideways(a, b, d))
  first != second and min(first, second) <= 0 <= max(first, second)
}
