// The lines that have been laid on a map, and the reasons for refusing another.
import ./bridges { Bridge, bridges_for }
import ./land { Land }
import ./point { Point }
import ./track { Track, is_rail_of }

// A line may come within a track's width of another to cross it or join it, but may not stay there.
const track_width = 13
const most_joints_alongside = 10

// In meters. Crowding, visits and the caboose's speed all go by joints, so those can't be far
// apart. The pen's rails are about 12 m, but one that reaches out to join other track can be
// longer.
pub const longest_rail = 70

pub data Allowance { forks: Size, bridges: Size }

pub type Reason =
  | too_sharp
  | too_long
  | crowded
  | blocked
  | ends_in_water
  | on_bridge
  | too_wide
  | no_fork
  | no_bridge

pub data Refusal { reason: Reason, at: Point }

pub type Layout {
  pub readonly allowance: Allowance,
  pub readonly lines: List<List<Point>>,
  pub readonly track: Track,
  pub readonly bridges: List<Bridge>,
}
  // The track that the caboose rides is just the lines that are drawn.
  claim every a: Point, b: Point {
    @track.has_rail(a, b) == any line in @lines { is_rail_of(line, a, b) }
  }
  claim @track.forks.size <= @allowance.forks
  claim @bridges.size <= @allowance.bridges

pub fn Layout.new(allowance: Allowance) -> Layout {
  Layout { allowance, lines: [], track: Track(), bridges: [] }
}

pub fn Layout.forks_left(self) -> Size { @allowance.forks - @track.forks.size }

pub fn Layout.bridges_left(self) -> Size { @allowance.bridges - @bridges.size }

pub fn Layout.is_on_bridge(self, point: Point) -> Bool {
  @bridges.any(bridge => bridge.holds_up(point))
}

pub fn Layout.lay(edit self, line: [Point], land: Land) {
  // A line that's refused costs nothing, and leaves nothing behind.
  claim if fails { identical(self, old self) } else { @lines == old @lines + [line] }
  claim @allowance == old @allowance

  @check_ground(line, land)
  track = @track.with_line(line) catch error {
    match error {
      :too_sharp(at) => fail Refusal { reason: :too_sharp, at }
      :taken(at) => fail Refusal { reason: :crowded, at }
    }
  }

  refuse_any(first_rail_where(line, (from, to) => not to.is_within(longest_rail, from)), :too_long)
  refuse_any(crowded_point(line, @lines), :crowded)
  refuse_any(track.forks.get(@allowance.forks), :no_fork)
  bridges = @bridges + bridges_for(line, @lines, track, land)
  refuse_any(track.forks.first_where(fork => bridges.any(it => it.holds_up(fork))), :on_bridge)
  refuse_any(bridges.get(@allowance.bridges)?.middle(), :no_bridge)
  refuse_any(bridges.first_where(it => it.is_too_wide())?.middle(), :too_wide)

  @lines.push(line)
  @track = track
  @bridges = bridges
}

fn Layout.check_ground(self, line: [Point], land: Land) {
  ends = line.first_items(1) + line.last_items(1)
  refuse_any(line.first_where(point => land.is_blocked(point)), :blocked)
  refuse_any(first_rail_where(line, (from, to) => land.blocks(from, to)), :blocked)
  refuse_any(ends.first_where(end => @is_on_bridge(end)), :on_bridge)
  refuse_any(ends.first_where(end => land.is_wet(end)), :ends_in_water)
}

// The far end of the first rail that's at fault.
fn first_rail_where(line: [Point], is_at_fault: fn(Point, Point) -> Bool) -> Point? {
  for i in 1..line.size {
    if is_at_fault(line[i - 1], line[i]) { return line[i] }
  }

  none
}

fn refuse_any(culprit: Point?, reason: Reason) {
  if culprit is some(at) { fail Refusal { reason, at } }
}

// Where the line has run on top of other track, or of itself, for too long.
fn crowded_point(line: [Point], earlier: [List<Point>]) -> Point? {
  var alongside = 0
  for i, point in line {
    is_close = touches(line[..max(i - 3, 0)], point) or earlier.any(other => touches(other, point))
    alongside = if is_close { alongside + 1 } else { 0 }
    if alongside > most_joints_alongside { return point }
  }

  none
}

fn touches(line: [Point], point: Point) -> Bool {
  line.any(other => other.is_within(track_width, point))
}
