// Draws round lakes and islands as one sheet of water, with a shore only where it meets the land.
import ./svg
import ../rules/land { Circle, Land }
import ../rules/point { map_height, map_width }
import ../rules/vector { Vector }

// A rim is followed in steps of about this many meters.
const stride = 4.0

pub view RoundWater(land: Land) {
  live shoreline = shores_of(land).map(shore => "M{svg.outline(shore)}").join("")

  <mask id="lakes" maskUnits="userSpaceOnUse">
    <g fill="white"><Discs circles={land.lakes}/></g>
    <g fill="black"><Discs circles={land.islands}/></g>
  </mask>
  <path class="beach" d={@shoreline}/>
  <g mask="url(#lakes)">
    <rect class="depths" width={map_width} height={map_height}/>
    <path class="shallows" d={@shoreline}/>
  </g>
}

pub view Discs(circles: [Circle]) {
  for i, circle in circles key i {
    <circle r={circle.radius} transform={svg.moved(Vector.at(circle.center))}/>
  }
}

// The parts of the rims that have water on just one side.
fn shores_of(land: Land) -> List<List<Vector>> {
  var shores = List<List<Vector>>()
  for circle in land.lakes + land.islands {
    (center, radius) = (Vector.at(circle.center), F64(circle.radius))
    steps = (radius * 360.0.to_radians() / stride).ceil().to_int_clamped()
    var was_shore = false
    for step in 0..=steps {
      out = Vector.facing(F64(step) * 360.0 / F64(steps))
      is_shore = land.is_wet((center + out * (radius - 0.3)).point())
        != land.is_wet((center + out * (radius + 0.3)).point())
      if is_shore and not was_shore { shores.push([]) }
      if is_shore { shores[shores.size - 1].push(center + out * radius) }
      was_shore = is_shore
    }
  }

  shores
}
