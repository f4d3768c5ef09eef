// The whole map, layer by layer.
import ./rails
import ./scenery
import ../rules/point { map_height, map_width }
import ../state/game

pub view Board() {
  live joints = game.layout.lines.flatten()

  <svg id="map" viewBox="0 0 {map_width} {map_height}" role="application" aria-label="Map">
    <scenery.Ground level={game.level}/>
    for stop in game.level.stops key stop.village {
      <scenery.Green stop={stop} is_visited={false}/>
    }
    <rails.Lines lines={game.layout.lines}/>
    <scenery.Woods level={game.level} track={@joints}/>
    for stop in game.level.stops key stop.village {
      <scenery.Buildings stop={stop} track={@joints}/>
    }
    for i, bridge in game.layout.bridges key i { <rails.Span bridge={bridge}/> }
    <rails.Buffers track={game.layout.track} shed={game.level.shed.at}/>
    <rails.Shed shed={game.level.shed}/>
    for stop in game.level.stops key stop.village { <scenery.Name stop={stop} is_visited={false}/> }
  </svg>
}
