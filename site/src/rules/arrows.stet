// Each fork has a knob, and an arrow along the branch that the caboose will take next. A click on
// either sets the fork.
import ./caboose { Setting }
import ./point { Point }
import ./track { Track }
import ./vector { Vector }

const arrow_rails = 4

// In map units. The head reaches this far beyond the shaft.
pub const head_length = 12.0

// A click this close to a fork is on its knob or its arrow.
const switch_reach = 56

// The first few joints of one of a fork's branches.
pub fn shaft(track: Track, fork: Point, setting: Setting) -> List<Vector> {
  some(:fork(_, main, side)) = track.joints.get(fork) else return []
  var joints: List<Point> = [fork, if setting == :main { main } else { side }]
  for i in 1..arrow_rails {
    next = track.beyond(joints[i - 1], joints[i]) else break

    // The arrow is cut short where it would run into another fork's.
    if i > 1 and track.forks.any(other => other != fork and other.is_within(40, next)) { break }
    joints.push(next)
  }

  joints.map(joint => Vector.at(joint))
}

pub fn clicked_fork(track: Track, _settings: [Setting], at: Point) -> Point? {
  nearest = try track.forks.min_by(fork => fork.squared_distance(at))
  if nearest.is_within(switch_reach, at) { nearest } else { none }
}
