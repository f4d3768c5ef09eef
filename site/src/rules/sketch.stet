// Turns a freehand stroke into a line of rails. This only proposes: the layout has the last word.
import ./curve
import ./land { Land }
import ./layout { Layout }
import ./point { Point }
import ./track { Track }
import ./vector { Vector, turn_between }

pub const rail_length = 12.0

// Bends are widened to this many degrees at each joint, which is safely inside the limit.
const easy_bend = 24.0

// A join is drawn out until it bends no more than this, if there's room.
const graceful_bend = 15.0

// A stroke that meets track more steeply than this isn't eased into it, and so is refused.
const steepest_approach = 55.0

// A stroke that keeps this close to the joints of some track is tracing it.
const tracing_gap = 9.0

// Easing a join reshapes at most this many rails.
const longest_easing = 11

// What a stroke can snap to, and from how far away.
data Magnet { track: Track, layout: read Layout, land: read Land, reach: F64 }

// The stroke leaves the track near `joint`, at this index among its positions.
data Departure { joint: Point, index: Int }

// The line is empty if the stroke, once it's smoothed, is too short to be more than a click.
pub fn fit(stroke: [Vector], layout: Layout, land: Land, reach: F64) -> List<Point> {
  spaced = curve.evenly_spaced(stroke, rail_length)

  // Steadying shortens a stroke that wavers, as the keys' staircases do, so it's cut up afresh.
  steady = curve.evenly_spaced(curve.steadied(spaced), rail_length)
  smooth = curve.with_wide_bends(steady, easy_bend, rail_length)
  if smooth.size < 3 { return [] }
  started = Magnet { track: layout.track, layout, land, reach }.attach(smooth)

  // The end can also join the stroke's own earlier part, which makes a loop.
  earlier = started.first_items(max(started.size - longest_easing - 3, 0)).map(it => it.point())
  track = layout.track.with_line(earlier) catch _ { layout.track }
  finished = Magnet { track, layout, land, reach }.attach(started.reversed()).reversed()
  without_coincidences(finished.map(it => it.point()), layout.track)
}

// Joins the path's first position to any track that's in reach.
fn Magnet.attach(self, path: [Vector]) -> List<Vector> {
  departure = @departure(path) else return path
  rest = path[departure.index..]
  heading = rest[0].heading_to(rest[min(3, rest.size - 1)])
  joint = @best_joint(departure.joint, heading)
  along = @heading_from(joint, heading)
  if turn_between(along, heading).abs() > steepest_approach {
    return [Vector.at(joint)] + rest[min(2, rest.size - 1)..]
  }

  // A branch veers off at once, so that it's plain to see which way the switch is set.
  aside = turn_between(along, Vector.at(joint).heading_to(rest[min(3, rest.size - 1)]))
  least_veer = if @track.is_buffer(joint) { 0.0 } else { 9.0 }
  veer = (aside.abs() / 2.0).clamp(least_veer, graceful_bend).copysign(aside)
  eased(Vector.at(joint), along + veer, rest)
}

// People often trace some track before they turn off it, so this follows the path until it does.
fn Magnet.departure(self, path: [Vector]) -> Departure? {
  var joint = try nearest(@track.joints.keys(), path[0])
  first_gap = Vector.at(joint).distance(path[0])
  if first_gap > max(@reach, @building_size(joint)) { return none }

  var index = 0
  while index + 3 < path.size {
    next = try nearest(@track.around(joint, 2), path[index + 1])
    gap = Vector.at(next).distance(path[index + 1])
    if gap > max(max(first_gap, tracing_gap), @building_size(joint)) { break }
    joint = next
    index += 1
  }

  Departure { joint, index }
}

// Anywhere on the shed, or on the caboose in its yard, counts as being on the track beneath.
fn Magnet.building_size(self, joint: Point) -> F64 {
  if @land.is_blocked(joint) { 32.0 } else { 0.0 }
}

fn nearest(joints: [Point], to: Vector) -> Point? {
  target = to.point()
  joints.min_by(joint => joint.squared_distance(target))
}

// Carrying on from a buffer is preferred, since that doesn't spend a fork.
fn Magnet.best_joint(self, near: Point, heading: F64) -> Point {
  choices = @track.around(near, 2).filter(joint => @has_room(joint))
  buffer = choices.first_where(joint => {
    @track.is_buffer(joint) and turn_between(@heading_from(joint, heading), heading).abs() < 90.0
  })

  buffer else choices.first_where(joint => not @track.is_buffer(joint)) else near
}

fn Magnet.has_room(self, joint: Point) -> Bool {
  is_by_fork = @track.around(joint, 1).any(other => @track.forks.has(other))

  // A fork on the seam between two lines would lose its trunk if one of them were erased.
  is_seam = @layout.lines.count(line => line.first() == joint or line.last() == joint) > 1
  not is_by_fork and not is_seam and not @land.is_blocked(joint) and not @layout.is_on_bridge(joint)
}

// Of the headings on which a caboose can roll through the joint, the closest to the one wanted.
fn Magnet.heading_from(self, joint: Point, wanted: F64) -> F64 {
  headings = @track.neighbors(joint).map(from => Vector.at(from).heading_to(Vector.at(joint)))
  headings.min_by(heading => turn_between(heading, wanted).abs()) else wanted
}

// Sweeps from the joint into the path, and rejoins that as soon as it can without a tight bend.
fn eased(joint: Vector, heading: F64, path: [Vector]) -> List<Vector> {
  lead = joint + Vector.facing(heading) * rail_length
  var choices = List<(F64, List<Vector>)>()
  for i in 1..min(longest_easing, path.size) {
    sweep = curve.sweep(lead, heading, path[i], curve.heading_at(path, i))
    head = [joint] + curve.evenly_spaced(sweep, rail_length)
    bend = curve.sharpest_bend(head + path[i + 1..].first_items(1))
    choices.push((max(bend, graceful_bend), head + path[i + 1..]))
  }

  choices.min_by(choice => choice.0)?.1 else [joint, lead]
}

// A line that only crosses track mustn't share a joint with it by chance.
fn without_coincidences(take line: List<Point>, track: Track) -> List<Point> {
  for i in 1..line.size - 1 {
    if track.joints.has(line[i]) or line[..i].has(line[i]) {
      line[i] = (Vector.at(line[i]) + Vector(0.1, 0.1)).point()
    }
  }

  line
}
