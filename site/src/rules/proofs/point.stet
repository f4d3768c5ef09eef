// Checks the formulas for nearness and crossing against what they mean. A place on a rail is a
// fraction of the way along it, so these are multiplied through by that fraction's `whole`.
part of point

spec fn squared_length(x: Int, y: Int) -> Int { x * x + y * y }

// Whether the place that's part / whole of the way from a to b is within a distance of here.
spec fn Point.is_near_place(
  self,
  distance: Int,
  a: Point,
  b: Point,
  part: Int,
  whole: Int,
) -> Bool {
  east = whole * (a.x - @x) + part * (b.x - a.x)
  south = whole * (a.y - @y) + part * (b.y - a.y)
  whole > 0
    and 0 <= part <= whole
    and squared_length(east, south) <= whole * whole * (distance * distance * fineness * fineness)
}

// No place on a rail is overlooked, however long the rail is.
pub proof fn near_rail_misses_nothing(
  center: Point,
  distance: Distance,
  a: Point,
  b: Point,
  part: Int,
  whole: Int,
) {
  require center.is_near_place(distance, a, b, part, whole)
  claim center.is_near_rail(distance, a, b)

  spec limit = distance * distance * fineness * fineness
  if forward(b, a, center) >= 0 {
    start_is_nearest(a.x - center.x, a.y - center.y, b.x - a.x, b.y - a.y, part, whole, limit)
  } else if forward(a, b, center) >= 0 {
    start_is_nearest(
      b.x - center.x,
      b.y - center.y,
      a.x - b.x,
      a.y - b.y,
      whole - part,
      whole,
      limit,
    )
  } else {
    foot_is_nearest(a.x - center.x, a.y - center.y, b.x - a.x, b.y - a.y, part, whole, limit)
  }
}

// A rail is only called near if some place on it is.
pub proof fn near_rail_has_a_place(center: Point, distance: Distance, a: Point, b: Point) {
  require center.is_near_rail(distance, a, b)
  claim any part: Int, whole: Int { center.is_near_place(distance, a, b, part, whole) }

  if center.is_within(distance, a) {
    prove center.is_near_place(distance, a, b, 0, 1)
  } else if center.is_within(distance, b) {
    prove center.is_near_place(distance, a, b, 1, 1)
  } else {
    spec part = -forward(b, a, center)
    spec whole = a.squared_distance(b)
    spec limit = distance * distance * fineness * fineness
    foot_is_near(a.x - center.x, a.y - center.y, b.x - a.x, b.y - a.y, part, whole, limit)
    prove center.is_near_place(distance, a, b, part, whole)
  }
}

// In these three, the center is the origin, and the rail starts at (x, y) and runs by (p, q).
proof fn start_is_nearest(x: Int, y: Int, p: Int, q: Int, part: Int, whole: Int, limit: Int) {
  require whole > 0, part >= 0, x * p + y * q >= 0
  require squared_length(whole * x + part * p, whole * y + part * q) <= whole * whole * limit
  claim squared_length(x, y) <= limit
}

proof fn foot_is_nearest(x: Int, y: Int, p: Int, q: Int, part: Int, whole: Int, limit: Int) {
  require whole > 0
  require squared_length(whole * x + part * p, whole * y + part * q) <= whole * whole * limit
  claim (x * q - y * p) * (x * q - y * p) <= limit * squared_length(p, q)

  spec east = whole * x + part * p
  spec south = whole * y + part * q
  spec aside = x * q - y * p
  cross_product_is_small(east, south, p, q, whole * aside)
  scales(squared_length(p, q), squared_length(east, south), whole * whole * limit)
}

proof fn foot_is_near(x: Int, y: Int, p: Int, q: Int, part: Int, whole: Int, limit: Int) {
  require whole == squared_length(p, q), part == -(x * p + y * q)
  require (x * q - y * p) * (x * q - y * p) <= limit * whole
  claim squared_length(whole * x + part * p, whole * y + part * q) <= whole * whole * limit

  spec aside = x * q - y * p
  prove whole * x + part * p == q * aside
  prove whole * y + part * q == -p * aside
  prove squared_length(q * aside, -p * aside) == whole * (aside * aside)
}

// Whether the place that's `first` / whole of the way from a to b is also the one that's `second` /
// whole of the way from c to d.
spec fn meet_at(
  a: Point,
  b: Point,
  c: Point,
  d: Point,
  first: Int,
  second: Int,
  whole: Int,
) -> Bool {
  whole > 0
    and 0 <= first <= whole
    and 0 <= second <= whole
    and whole * a.x + first * (b.x - a.x) == whole * c.x + second * (d.x - c.x)
    and whole * a.y + first * (b.y - a.y) == whole * c.y + second * (d.y - c.y)
}

// Two rails cross just when they share a place and aren't parallel.
pub proof fn crossing_is_meeting(a: Point, b: Point, c: Point, d: Point) {
  spec skew = (b.x - a.x) * (d.y - c.y) - (b.y - a.y) * (d.x - c.x)
  claim rails_cross(a, b, c, d)
    == (skew != 0
      and any first: Int, second: Int, whole: Int { meet_at(a, b, c, d, first, second, whole) })

  if rails_cross(a, b, c, d) {
    if skew > 0 {
      prove meet_at(a, b, c, d, sideways(c, d, a), -sideways(a, b, c), skew)
    } else {
      prove meet_at(a, b, c, d, -sideways(c, d, a), sideways(a, b, c), -skew)
    }
  }

  prove every first: Int, second: Int, whole: Int {
    if skew != 0 and meet_at(a, b, c, d, first, second, whole) { rails_cross(a, b, c, d) }
  } by {
    share_is_between(sideways(c, d, a), skew, first, whole)
    share_is_between(-sideways(a, b, c), skew, second, whole)
  }
}

proof fn cross_product_is_small(x: Int, y: Int, p: Int, q: Int, cross: Int) {
  require cross == x * q - y * p
  claim cross * cross <= squared_length(x, y) * squared_length(p, q)

  spec dot = x * p + y * q

  // This is Lagrange's identity.
  prove squared_length(x, y) * squared_length(p, q) == squared_length(dot, cross)
  square_is_not_negative(dot)
}

proof fn square_is_not_negative(n: Int) { claim n * n >= 0 }

proof fn scales(factor: Int, low: Int, high: Int) {
  require factor >= 0
  claim (factor * low <= factor * high) == (factor == 0 or low <= high)
}

proof fn share_is_between(share: Int, total: Int, part: Int, whole: Int) {
  require whole > 0, 0 <= part <= whole, whole * share == part * total
  claim min(total, 0) <= share <= max(total, 0)
}
