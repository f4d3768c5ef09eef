// Each fork has an arrow along the branch that the caboose will take next.
import ./svg
import ../rules/arrows
import ../rules/caboose { Setting }
import ../rules/curve
import ../rules/level { Level, Plan }
import ../rules/track { Track }
import ../rules/vector { Vector }

// A fork that's still being drawn has no setting yet, and will start on its main branch.
pub view Switches(track: Track, settings: [Setting]) {
  for i, fork in track.forks key fork {
    setting = settings.get(i) else :main
    <g class="switch" data-setting={setting.name}>
      <Arrow key={setting} path={arrows.shaft(track, fork, setting)}/>
      <circle r="7" transform={svg.moved(Vector.at(fork))}/>
    </g>
  }
}

// Which way each fork of a finished map's own tour starts.
pub view HintedSwitches(level: Level, tour: Plan) {
  live layout = level.build(tour)

  for i, setting in level.start(@layout, tour).switches key i {
    <g class="hinted">
      <Arrow path={arrows.shaft(@layout.track, @layout.track.forks[i], setting)}/>
    </g>
  }
}

view Arrow(path: [Vector]) {
  tip = path.last() else return

  <g class="arrow">
    <polyline class="edge" points={svg.outline(path)}/>
    <path
      d="M-2-8L{arrows.head_length} 0L-2 8Z"
      transform={svg.placed(tip, curve.heading_at(path, path.size - 1))}
    />
    <polyline class="shaft" points={svg.outline(path)}/>
  </g>
}
