// Each fork has a knob, and an arrow along the branch that the caboose will take next. A click on
// either sets the fork.
import ./caboose { Setting }
import ./curve
import ./point { Point }
import ./track { Track }
import ./vector { Vector }

const arrow_rails = 4

// In map units. The head reaches this far beyond the shaft.
pub const head_length = 12.0

// How close a click has to be to count as on a knob, on an arrow, or near a fork. The arrow keys
// can always bring the pen within reach of a knob.
const knob_reach = 11
const arrow_reach = 9.0
const fork_reach = 56

// The first few joints of one of a fork's branches.
pub fn shaft(track: Track, fork: Point, setting: Setting) -> List<Vector> {
  some(:fork(_, main, side)) = track.joints.get(fork) else return []
  var joints: List<Point> = [fork, if setting == :main { main } else { side }]
  for i in 1..arrow_rails {
    next = track.beyond(joints[i - 1], joints[i]) else break

    // The arrow is cut short where it would run into another fork's.
    if i > 1 and track.forks.any(other => other != fork and other.is_within(40, next)) { break }
    joints.push(next)
  }

  joints.map(joint => Vector.at(joint))
}

// How far a position is from the middle of an arrow, whose head carries on from its shaft.
fn distance_to_arrow(shaft: [Vector], at: Vector) -> F64 {
  end = shaft[shaft.size - 1]
  tip = end + Vector.facing(curve.heading_at(shaft, shaft.size - 1)) * head_length
  places = curve.evenly_spaced(shaft + [tip], 2.0)
  places.map(place => place.distance(at)).min() else panic("an arrow has some length")
}

// A knob comes before another fork's arrow, so that every fork can be set however crowded it is.
pub fn clicked_fork(track: Track, settings: [Setting], at: Point) -> Point? {
  nearest = try track.forks.min_by(fork => fork.squared_distance(at))
  if nearest.is_within(knob_reach, at) { return nearest }

  var chosen = if nearest.is_within(fork_reach, at) { some(nearest) } else { none }
  var least = arrow_reach
  for i, fork in track.forks {
    distance = distance_to_arrow(shaft(track, fork, settings[i]), Vector.at(at))
    if distance < least {
      chosen = fork
      least = distance
    }
  }

  chosen
}
