// The railway: its lines, bridges and buffers.
import ./svg
import ../rules/bridges { Bridge }
import ../rules/layout { Layout }
import ../rules/point { Point }
import ../rules/track { Track }
import ../rules/vector { Vector }

// Each layer is drawn for all of the lines before the next, so that they merge where they meet.
pub view Lines(lines: [List<Point>]) {
  live paths = lines.map(line => svg.points(line))

  for layer in Layer.all {
    <g class="layer {layer.name}">
      for i, path in @paths key i { <polyline points={path}/> }
    </g>
  }
}

// The two rails are one wide stroke, whose middle is painted over.
type Layer = ballast | sleepers | steel | gauge | inner_sleepers

pub view Span(bridge: Bridge, track: Track) {
  live deck = with_ramps(bridge.deck, track)

  <g class="bridge layer">
    <polyline class="shadow" points={svg.points(@deck)}/>
    <polyline class="piers" points={svg.points(@deck)}/>
    <polyline class="parapet" points={svg.points(@deck)}/>
    <polyline class="deck" points={svg.points(@deck)}/>
    <Lines lines={[@deck]}/>
  </g>
}

// A crossing takes just one rail, which would be too short to look like a bridge.
fn with_ramps(take deck: List<Point>, track: Track) -> List<Point> {
  for _ in 0..2 {
    if deck.size > 4 { break }
    if track.beyond(deck[1], deck[0]) is some(before) { deck.insert(0, before) }
    if track.beyond(deck[deck.size - 2], deck[deck.size - 1]) is some(after) { deck.push(after) }
  }

  deck
}

pub view Buffers(track: Track, shed: Point) {
  for at, joint in track.joints key at {
    if joint is :buffer(from) and at != shed {
      <g
        class="buffer"
        transform={svg.placed(Vector.at(at), Vector.at(from).heading_to(Vector.at(at)))}
      >
        <path d="M0 0l2-4l2 8l2-8l2 4" fill="none" stroke="#4a4038" stroke-width="1.3"/>
        <rect x="-2" y="-7" width="3" height="14" rx="1" fill="#4a4038"/>
        <rect x="7" y="-9" width="5" height="18" rx="1.5" fill="#c8372d" stroke="#fffdf7"/>
      </g>
    }
  }
}
