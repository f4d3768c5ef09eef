// The railway: its lines, bridges, buffers, switches and shed.
import ./svg
import ../rules/bridges { Bridge }
import ../rules/caboose { Setting }
import ../rules/layout { Layout }
import ../rules/level { Terminus }
import ../rules/point { Point }
import ../rules/track { Track }
import ../rules/vector { Vector }

// Each layer is drawn for all of the lines before the next, so that they merge where they meet.
pub view Lines(lines: [List<Point>]) {
  live paths = lines.map(line => svg.points(line))

  for layer in Layer.all {
    <g class="layer {layer.name}">
      for i, path in @paths key i { <polyline points={path}/> }
    </g>
  }
}

// The two rails are one wide stroke, whose middle is painted over.
type Layer = ballast | sleepers | steel | gauge | inner_sleepers

pub view Span(bridge: Bridge) {
  <g class="bridge layer">
    <polyline class="shadow" points={svg.points(bridge.deck)}/>
    <polyline class="piers" points={svg.points(bridge.deck)}/>
    <polyline class="parapet" points={svg.points(bridge.deck)}/>
    <polyline class="deck" points={svg.points(bridge.deck)}/>
    <Lines lines={[bridge.deck]}/>
  </g>
}

pub view Buffers(track: Track, shed: Point) {
  for at, joint in track.joints key at {
    if joint is :buffer(from) and at != shed {
      <g
        class="buffer"
        transform={svg.placed(Vector.at(at), Vector.at(from).heading_to(Vector.at(at)))}
      >
        <path d="M0 0l2-4l2 8l2-8l2 4" fill="none" stroke="#4a4038" stroke-width="1.3"/>
        <rect x="-2" y="-7" width="3" height="14" rx="1" fill="#4a4038"/>
        <rect x="7" y="-9" width="5" height="18" rx="1.5" fill="#c8372d" stroke="#fffdf7"/>
      </g>
    }
  }
}

// It's drawn over the caboose, which rolls in under its roof.
pub view Shed(shed: Terminus) {
  <g transform={svg.placed(Vector.at(shed.at), shed.heading)}>
    <rect x="-30" y="-24" width="60" height="48" rx="5" fill="#2f4a2430"/>
    <path d="M26-14l12-7M26 14l12 7" stroke="#c8372d" stroke-width="3.5" stroke-linecap="round"/>
    <rect x="-27" y="-21" width="54" height="42" rx="2" fill="#2f6151"/>
    <rect x="-27" width="54" height="21" rx="2" fill="#214a3d"/>
    <path d="M-18-21V21M-9-21V21M0-21V21M9-21V21M18-21V21" stroke="#ffffff20"/>
  </g>
  <g transform={svg.moved(Vector.at(shed.at))}>
    <rect x="-19" y="-8" width="38" height="16" rx="3" fill="#fbf3dc"/>
    <text class="sign" y="3.6">"SHED"</text>
  </g>
}
