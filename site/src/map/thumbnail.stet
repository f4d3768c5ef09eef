// A small picture of one of My maps, which tells it from another with the same title.
import ./svg
import ./water { Discs }
import ../rules/land { Circle }
import ../rules/level { Level }
import ../rules/point { map_height, map_width }
import ../rules/vector { Vector }
import ../rules/village { village_radius }

pub view Thumbnail(level: Level) {
  <svg viewBox="0 0 {map_width} {map_height}" aria-hidden="true">
    <g fill="var(--depths)"><Discs circles={level.lakes}/></g>
    <g fill="var(--grass)"><Discs circles={level.islands}/></g>
    <g fill="#a39d92"><Discs circles={level.crags}/></g>
    for stop in level.stops key stop.at {
      <g fill={stop.village.color}>
        <Discs circles={[Circle { center: stop.at, radius: village_radius }]}/>
      </g>
    }
    <path d="M-35-35h70v70h-70z" fill="var(--red)" transform={svg.moved(Vector.at(level.yard.at))}/>
    <path
      d="M-35-35h70v70h-70z"
      fill="var(--pine)"
      transform={svg.moved(Vector.at(level.shed.at))}
    />
  </svg>
}
