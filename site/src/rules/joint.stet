// A joint is where rails meet. It names each rail by the point at that rail's far end.
import ./point { Point, is_gentle }

// A fork's main branch is the one that was laid first.
pub type Joint = buffer(Point) | plain(Point, Point) | fork(trunk: Point, main: Point, side: Point)

pub type BadJoin = too_sharp(at: Point) | taken(at: Point)

pub fn Joint.leads_to(self, other: Point) -> Bool {
  match self {
    :buffer(only) => other == only
    :plain(a, b) => other == a or other == b
    :fork(trunk, main, side) => other == trunk or other == main or other == side
  }
}

pub fn Joint.neighbors(self) -> List<Point> {
  match self {
    :buffer(only) => [only]
    :plain(a, b) => [a, b]
    :fork(trunk, main, side) => [trunk, main, side]
  }
}

pub fn Joint.has_branch(self, other: Point) -> Bool {
  self is :fork(_, main, side) and (other == main or other == side)
}

// Whether every way through this joint is gentle, when it stands at `at`.
pub fn Joint.is_smooth(self, at: Point) -> Bool {
  match self {
    :buffer(_) => true
    :plain(a, b) => is_gentle(a, at, b)
    :fork(trunk, main, side) =>
      is_gentle(trunk, at, main) and is_gentle(trunk, at, side) and main != side
  }
}

// What the joint at `at` becomes with one more rail, which leads to `to`.
pub fn joined(before: Joint?, at: Point, to: Point) -> Joint {
  joint = before else return :buffer(to)
  if joint.leads_to(to) { fail BadJoin.taken(at) }
  match joint {
    :buffer(a) if is_gentle(a, at, to) => :plain(a, to)
    :plain(a, b) if is_gentle(a, at, to) => :fork(a, b, to)
    :plain(a, b) if is_gentle(b, at, to) => :fork(b, a, to)
    :fork(_, _, _) => fail BadJoin.taken(at)
    else => fail BadJoin.too_sharp(at)
  }
}
