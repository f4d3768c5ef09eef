// Shows a line that can't be laid, and says why.
import ./svg
import ../rules/layout { Reason, Refusal }
import ../rules/point { map_height, map_width }
import ../rules/vector { Vector }
import ../state/pen { Reject }

table explanation(reason: Reason) -> Str {
  :too_sharp     => "Too sharp! Bend and join at a gentle slant."
  :too_long      => "That's too long a reach. Start and finish closer to the track."
  :crowded       => "That runs on top of other track."
  :blocked       => "Something's in the way here."
  :ends_in_water => "A line has to start and end on dry land."
  :on_bridge     => "Track can't be joined on a bridge."
  :too_wide      => "That's too far for one bridge."
  :no_fork       => "You have no forks left."
  :no_bridge     => "You have no bridges left."
}

pub view RefusedLine(reject: Reject) {
  <polyline class="refused" points={svg.points(reject.line)}/>
  <g class="culprit" transform={svg.moved(Vector.at(reject.refusal.at))}>
    <circle r="10"/>
    <path d="M-4-4L4 4M4-4L-4 4"/>
  </g>
}

// This is HTML over the map, so that it stays readable when the map is small.
pub view Complaint(refusal: Refusal) {
  at = Vector.at(refusal.at)
  across = at.x / F64(map_width) * 100.0
  down = at.y / F64(map_height) * 100.0

  <p
    class="complaint"
    class.below={down < 30.0}
    role="alert"
    style.left="{across}%"
    style.top="{down}%"
    style.translate="{-across}%"
  >
    {explanation(refusal.reason)}
  </p>
}
