// Each fork has an arrow along the branch that the caboose will take next.
import ./svg
import ../rules/caboose { Setting }
import ../rules/curve
import ../rules/point { Point }
import ../rules/track { Track }
import ../rules/vector { Vector }

const arrow_rails = 4

// A fork that's still being drawn has no setting yet, and will start on its main branch.
pub view Switches(track: Track, settings: [Setting]) {
  for i, fork in track.forks key fork {
    setting = settings.get(i) else :main
    <g class="switch" data-setting={setting.name}>
      <Arrow key={setting} path={route(track, fork, setting)}/>
      <circle r="7" transform={svg.moved(Vector.at(fork))}/>
    </g>
  }
}

view Arrow(path: [Vector]) {
  tip = path.last() else return

  <g class="arrow">
    <polyline class="edge" points={svg.outline(path)}/>
    <path d="M-2-8L12 0L-2 8Z" transform={svg.placed(tip, curve.heading_at(path, path.size - 1))}/>
    <polyline class="shaft" points={svg.outline(path)}/>
  </g>
}

// The first few joints of one of a fork's branches.
fn route(track: Track, fork: Point, setting: Setting) -> List<Vector> {
  some(:fork(_, main, side)) = track.joints.get(fork) else return []
  var joints: List<Point> = [fork, if setting == :main { main } else { side }]
  for i in 1..arrow_rails {
    next = track.beyond(joints[i - 1], joints[i]) else break

    // The arrow is cut short where it would run into another fork's.
    if i > 1 and track.forks.any(other => other != fork and other.is_within(40, next)) { break }
    joints.push(next)
  }

  joints.map(joint => Vector.at(joint))
}
