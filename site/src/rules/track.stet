// Track is a web of short straight rails. A curve is many rails, each turned a little from the
// last.
import ./joint { BadJoin, Joint, joined }
import ./point { Point, is_gentle }

pub type Track {
  pub readonly joints: Map<Point, Joint>,
  // Where the forks are, in the order that they were made.
  pub readonly forks: List<Point>,
}
  // No track is ever joined at too sharp an angle.
  claim every at, joint in @joints { joint.is_smooth(at) }
  // Each rail is known at both of its ends.
  claim every a: Point, b: Point { links(@joints, a, b) == links(@joints, b, a) }
  // Each fork is listed, and only once.
  claim every at: Point { @forks.has(at) == (@joints.get(at) is some(:fork(_, _, _))) }
  claim every later in 0..@forks.size {
    every earlier in 0..later { @forks[earlier] != @forks[later] }
  }

fn links(joints: Map<Point, Joint>, from: Point, to: Point) -> Bool {
  joints.get(from) is some(joint) and joint.leads_to(to)
}

pub fn Track.new() -> Track { Track { joints: Map(), forks: [] } }

pub fn Track.has_rail(self, from: Point, to: Point) -> Bool { links(@joints, from, to) }

pub fn Track.is_buffer(self, at: Point) -> Bool { @joints.get(at) is some(:buffer(_)) }

pub fn Track.neighbors(self, at: Point) -> List<Point> { @joints.get(at)?.neighbors() else [] }

// The joint that comes next, if the track simply carries on through `at`.
pub fn Track.beyond(self, from: Point, at: Point) -> Point? {
  some(:plain(a, b)) = @joints.get(at) else return none
  if a == from { b } else { a }
}

// The joints that are at most so many rails from `at`, nearest first.
pub fn Track.around(self, at: Point, rails: Int) -> List<Point> {
  var found: List<Point> = [at]
  for _ in 0..rails {
    for next in found.flat_map(joint => @neighbors(joint)) {
      if not found.has(next) { found.push(next) }
    }
  }

  found
}

// Whether a new rail may leave `at` for `to`: it's the first one there, or it carries on gently
// from another at a joint that has room for it.
spec fn Track.welcomes(self, at: Point, to: Point) -> Bool {
  not @joints.has(at)
    or (not @forks.has(at)
      and not @has_rail(at, to)
      and any from: Point { @has_rail(at, from) and is_gentle(from, at, to) })
}

pub fn Track.add_rail(edit self, a: Point, b: Point) {
  claim succeeds == (a != b and (old self).welcomes(a, b) and (old self).welcomes(b, a))
  claim if fails { identical(self, old self) } else { @has_rail(a, b) }

  // The old rails stay, and no other appears.
  claim if succeeds {
    every from: Point, to: Point {
      @has_rail(from, to)
        == ((old self).has_rail(from, to) or (from == a and to == b) or (from == b and to == a))
    }
  }

  if a == b { fail BadJoin.taken(a) }
  at_a = joined(@joints.get(a), a, b)
  at_b = joined(@joints.get(b), b, a)
  if at_a is :fork(_, _, _) { @forks.push(a) }
  if at_b is :fork(_, _, _) { @forks.push(b) }
  @joints[a] = at_a
  @joints[b] = at_b
}

// Whether a and b come one after the other in the line, either way round.
pub spec fn is_rail_of(line: [Point], a: Point, b: Point) -> Bool {
  any i in 1..line.size {
    (line[i - 1] == a and line[i] == b) or (line[i - 1] == b and line[i] == a)
  }
}

spec fn Track.has_rail_with(self, laid: [Point], a: Point, b: Point) -> Bool {
  @has_rail(a, b) or is_rail_of(laid, a, b)
}

// What `welcomes` would say once a line was laid. It goes by the rails alone, and not by how the
// joints are kept.
spec fn Track.welcomes_after(self, laid: [Point], at: Point, to: Point) -> Bool {
  is_new = every other: Point { not @has_rail_with(laid, at, other) }
  is_full = any a: Point, b: Point, c: Point {
    a != b
      and b != c
      and a != c
      and @has_rail_with(laid, at, a)
      and @has_rail_with(laid, at, b)
      and @has_rail_with(laid, at, c)
  }

  is_new
    or (not is_full
      and not @has_rail_with(laid, at, to)
      and any from: Point { @has_rail_with(laid, at, from) and is_gentle(from, at, to) })
}

// Whether each rail of the line, in its turn, is welcome at both of its ends.
pub spec fn Track.accepts(self, line: [Point]) -> Bool {
  every i in 1..line.size {
    line[i - 1] != line[i]
      and @welcomes_after(line[..i], line[i - 1], line[i])
      and @welcomes_after(line[..i], line[i], line[i - 1])
  }
}

proof fn welcome_goes_by_rails(before: Track, laid: [Point], track: Track, at: Point, to: Point) {
  require every a: Point, b: Point { track.has_rail(a, b) == before.has_rail_with(laid, a, b) }
  claim track.welcomes(at, to) == before.welcomes_after(laid, at, to)

  match track.joints.get(at) {
    some(:buffer(only)) => prove before.has_rail_with(laid, at, only)
    some(:plain(a, b)) => prove before.has_rail_with(laid, at, a)
    some(:fork(trunk, main, side)) => {
      prove trunk != main and trunk != side
      prove before.has_rail_with(laid, at, trunk)
      prove before.has_rail_with(laid, at, main) and before.has_rail_with(laid, at, side)
    }
    none => {}
  }
}

// This track with a rail between each point of the line and the next.
pub fn Track.with_line(self, line: [Point]) -> Track {
  claim succeeds == @accepts(line)
  claim if succeeds {
    every a: Point, b: Point {
      result.has_rail(a, b) == (@has_rail(a, b) or is_rail_of(line, a, b))
    }
  }

  var track = self
  for i in 1..line.size {
    proof welcome_goes_by_rails(self, line[..i], track, line[i - 1], line[i])
    proof welcome_goes_by_rails(self, line[..i], track, line[i], line[i - 1])
    track.add_rail(line[i - 1], line[i])
  }

  track
}
