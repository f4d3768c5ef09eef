// The countryside: its water, woods, crags and villages.
import ./landmarks { House, Landmark, Tree }
import ./scatter
import ./svg
import ./water { RoundWater }
import ../rules/land { Circle }
import ../rules/level { Level }
import ../rules/point { Point, map_height, map_width }
import ../rules/vector { Vector }
import ../rules/village { Stop, village_radius }

pub view Ground(level: Level) {
  live shores = level.shores.map(shore => "M{svg.outline(shore)}Z").join("")

  <rect class="grass" width={map_width} height={map_height}/>
  <clipPath id="water"><path d={@shores} clip-rule="evenodd"/></clipPath>
  <path class="beach" d={@shores}/>
  <path class="water" d={@shores} clip-path="url(#water)"/>
  if not level.lakes.is_empty() { <RoundWater land={level.land()}/> }
  for i, site in scatter.ripples(level) key i {
    <path class="ripple" d="M-8 0q4 4 8 0q4 4 8 0" transform={svg.moved(Vector.at(site))}/>
  }
  for i, crag in level.crags key i { <Crag crag={crag}/> }
}

view Crag(crag: Circle) {
  // However large it is, its foot comes within 6 m of all that it blocks.
  foot = max(40.0, 44.0 * (1.0 - 6.0 / F64(crag.radius)))

  <g transform="{svg.moved(Vector.at(crag.center))} scale({F64(crag.radius) / 44.0})">
    <circle r={foot} fill="#bcc498"/>
    <path d="M-34 16L-18-14L-10-4L4-36L34 16Q0 30-34 16Z" fill="#a39d92"/>
    <path d="M4-36L34 16Q22 21 10 22L13 2L3-12ZM-18-14L-6 22L-17 21L-14 6Z" fill="#847e76"/>
    <path d="M4-36L14-19L7-22L3-16L0-22L-4-18Z" fill="#fffdf7"/>
  </g>
}

// The trees that stand in the way of the track are felled.
pub view Woods(level: Level, track: [Point]) {
  live trees = scatter.trees(level)

  for i, site in @trees key i {
    crown = (Vector.at(site) + Vector(0, -10)).point()
    <g transform={svg.moved(Vector.at(site))}>
      <g class="tree" class.felled={track.any(joint => joint.is_within(22, crown))}>
        <Tree is_pine={site.x % 3 != 0}/>
      </g>
    </g>
  }
}

pub view Green(stop: Stop, is_visited: Bool) {
  <circle
    class="green"
    class.visited={is_visited}
    r={village_radius}
    transform={svg.moved(Vector.at(stop.at))}
    stroke={stop.village.color}
  />
}

// The buildings shuffle aside to let the track through.
pub view Buildings(stop: Stop, track: [Point]) {
  for i, plot in scatter.plots(stop.at, track).first_items(4) key i {
    <g class="building" transform={svg.moved(plot + Vector(0, 7))}>
      if i == 0 { <Landmark village={stop.village}/> } else { <House roof={stop.village.color}/> }
    </g>
  }
}

pub view Name(stop: Stop, is_visited: Bool) {
  // On a player's own map, a green can be right at the edge.
  middle = Vector.at(stop.at)
  across = middle.x.clamp(75.0, F64(map_width - 75))
  down = min(middle.y + F64(village_radius + 16), F64(map_height - 7))

  <text class="name" transform={svg.moved(Vector(across, down))}>
    if is_visited { "✓ {stop.village.title}" } else { {stop.village.title} }
  </text>
}
