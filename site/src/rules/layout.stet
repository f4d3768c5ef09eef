// The lines that have been laid on a map, and the reasons for refusing another.
import ./bridges { Bridge, bridges_for }
import ./crowding { crowded_point, is_crowded }
import ./land { Land }
import ./point { Point }
import ./track { Track, is_rail_of }

// In meters. Crowding and the caboose's speed both go by joints, so those can't be far apart. The
// pen's rails are about 12 m, but one that reaches out to join other track can be longer.
pub const longest_rail = 70

pub data Allowance { forks: Size, bridges: Size }

pub type Reason =
  | too_sharp
  | too_long
  | crowded
  | blocked
  | ends_in_water
  | on_bridge
  | too_wide
  | no_fork
  | no_bridge

pub data Refusal { reason: Reason, at: Point }

pub type Layout {
  pub readonly allowance: Allowance,
  pub readonly lines: List<List<Point>>,
  pub readonly track: Track,
  pub readonly bridges: List<Bridge>,
}
  // The track that the caboose rides is just the lines that are drawn.
  claim every a: Point, b: Point {
    @track.has_rail(a, b) == any line in @lines { is_rail_of(line, a, b) }
  }
  claim @track.forks.size <= @allowance.forks
  claim @bridges.size <= @allowance.bridges
  claim every line in @lines { has_short_rails(line) }
  claim every bridge in @bridges { not bridge.is_too_wide() }
  claim every bridge in @bridges {
    every fork in @track.forks { not bridge.holds_up(fork) }
  }

spec fn has_short_rails(line: [Point]) -> Bool {
  every i in 1..line.size { line[i].is_within(longest_rail, line[i - 1]) }
}

pub fn Layout.new(allowance: Allowance) -> Layout {
  Layout { allowance, lines: [], track: Track(), bridges: [] }
}

pub fn Layout.forks_left(self) -> Size { @allowance.forks - @track.forks.size }

pub fn Layout.bridges_left(self) -> Size { @allowance.bridges - @bridges.size }

pub fn Layout.is_on_bridge(self, point: Point) -> Bool {
  @bridges.any(bridge => bridge.holds_up(point))
}

// Whether none of the line is in an obstacle, and all of it that's over water is on a bridge.
pub spec fn Layout.respects_land(self, line: [Point], land: Land) -> Bool {
  every i in 1..line.size {
    not land.blocks(line[i - 1], line[i])
      and if land.has_water_under(line[i - 1], line[i]) {
        any bridge in @bridges { bridge.carries(line[i - 1], line[i]) }
      }
  }
}

spec fn Layout.can_end_at(self, end: Point, land: Land) -> Bool {
  not land.is_wet(end) and every bridge in @bridges { not bridge.holds_up(end) }
}

spec fn Layout.has_ground_for(self, line: [Point], land: Land) -> Bool {
  (every point in line { not land.is_blocked(point) })
    and (every i in 1..line.size { not land.blocks(line[i - 1], line[i]) })
    and (line.is_empty() or (@can_end_at(line[0], land) and @can_end_at(line[line.size - 1], land)))
}

// Whether the forks and bridges that there would be with the line are all allowed.
spec fn Layout.can_build(self, line: [Point], land: Land) -> Bool {
  track = @track.with_line(line) catch _ { return false }
  bridges = @bridges + bridges_for(line, @lines, track, land)
  track.forks.size <= @allowance.forks
    and bridges.size <= @allowance.bridges
    and every bridge in bridges {
      not bridge.is_too_wide() and every fork in track.forks { not bridge.holds_up(fork) }
    }
}

// All that's asked of a line.
pub spec fn Layout.allows(self, line: [Point], land: Land) -> Bool {
  @has_ground_for(line, land)
    and @track.accepts(line)
    and has_short_rails(line)
    and not is_crowded(line, @lines)
    and @can_build(line, land)
}

pub fn Layout.lay(edit self, line: [Point], land: Land) {
  // No line is refused without cause, and none gets past a rule.
  claim succeeds == (old self).allows(line, land)

  // A line that's refused leaves nothing behind, and one that's accepted is laid as it was drawn.
  claim if fails { identical(self, old self) } else { @lines == old @lines + [line] }
  claim @allowance == old @allowance

  // One that's laid pays for the bridges that it needs.
  claim if succeeds {
    @bridges == old @bridges + bridges_for(line, old @lines, @track, land)
  }

  claim if succeeds { @respects_land(line, land) }

  @check_ground(line, land)
  track = @track.with_line(line) catch error {
    match error {
      :too_sharp(at) => fail Refusal { reason: :too_sharp, at }
      :taken(at) => fail Refusal { reason: :crowded, at }
    }
  }

  refuse_any(first_rail_where(line, (from, to) => not to.is_within(longest_rail, from)), :too_long)
  refuse_any(crowded_point(line, @lines), :crowded)
  refuse_any(track.forks.get(@allowance.forks), :no_fork)
  bridges = @bridges + bridges_for(line, @lines, track, land)
  refuse_any(track.forks.first_where(fork => bridges.any(it => it.holds_up(fork))), :on_bridge)
  refuse_any(bridges.get(@allowance.bridges)?.middle(), :no_bridge)
  refuse_any(bridges.first_where(it => it.is_too_wide())?.middle(), :too_wide)

  @lines.push(line)
  @track = track
  @bridges = bridges
}

fn Layout.check_ground(self, line: [Point], land: Land) {
  claim succeeds == @has_ground_for(line, land)

  ends = line.first_items(1) + line.last_items(1)
  refuse_any(line.first_where(point => land.is_blocked(point)), :blocked)
  refuse_any(first_rail_where(line, (from, to) => land.blocks(from, to)), :blocked)
  refuse_any(ends.first_where(end => @is_on_bridge(end)), :on_bridge)
  refuse_any(ends.first_where(end => land.is_wet(end)), :ends_in_water)
}

// The far end of the first rail that's at fault.
fn first_rail_where(line: [Point], is_at_fault: fn(Point, Point) -> Bool) -> Point? {
  for i in 1..line.size {
    if is_at_fault(line[i - 1], line[i]) { return line[i] }
  }

  none
}

fn refuse_any(culprit: Point?, reason: Reason) {
  if culprit is some(at) { fail Refusal { reason, at } }
}
