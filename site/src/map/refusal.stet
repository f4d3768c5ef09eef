// Shows a line that can't be laid, and says why. It also says why an edit can't be made.
import ./svg
import ../rules/design { Fault }
import ../rules/layout { Reason }
import ../rules/point { Point, map_height, map_width }
import ../rules/stroke { RefusedLine }
import ../rules/vector { Vector }

pub table why_line_is_refused(reason: Reason) -> Str {
  :too_sharp     => "Too sharp! Bend and join at a gentle slant."
  :too_long      => "That's too long a reach. Start and finish closer to the track."
  :crowded       => "That runs on top of other track."
  :blocked       => "Something's in the way here."
  :ends_in_water => "A line has to start and end on dry land."
  :on_bridge     => "Track can't be joined on a bridge."
  :too_wide      => "That's too far for one bridge."
  :no_fork       => "You have no forks left."
  :no_bridge     => "You have no bridges left."
}

pub table why_edit_is_refused(fault: Fault) -> Str {
  :title             => "A title has 1 to 30 characters."
  :allowance         => "A map allows up to 5 forks and 7 bridges."
  :termini           => "A map needs its yard and its shed."
  :no_village        => "A map needs at least one village."
  :too_many_villages => "A map has at most six villages."
  :repeated_village  => "That village is on the map already."
  :too_many_rounds   => "A map has at most 20 lakes, islands and crags."
  :radius            => "A radius is from 30 to 300 m."
  :off_map           => "That has to stay on the map."
  :off_grid          => "Places and radii go in steps of 10 m."
  :too_close         => "Villages, the yard and the shed stay 160 m apart."
  :on_crag           => "A crag can't touch a village, the yard or the shed."
  :in_water          => "A village, the yard or the shed would be in water."
}

pub view CrossedOut(refused: RefusedLine) {
  <polyline class="refused" points={svg.points(refused.line)}/>
  <g class="culprit" transform={svg.moved(Vector.at(refused.refusal.at))}>
    <circle r="10"/>
    <path d="M-4-4L4 4M4-4L-4 4"/>
  </g>
}

// This is HTML over the map, so that it stays readable when the map is small.
pub view Bubble(place: Point, text: Str, ...p) {
  at = Vector.at(place)
  across = at.x / F64(map_width) * 100.0
  down = at.y / F64(map_height) * 100.0

  <p
    class="complaint"
    class.below={down < 30.0}
    style.left="{across}%"
    style.top="{down}%"
    style.translate="{-across}%"
    ...
  >
    {text}
  </p>
}
