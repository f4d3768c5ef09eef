// Turns what the pointer does over the map into movements of the pen.
import ../rules/point { map_height, map_width }
import ../rules/vector { Vector }
import ../state/pen

// The pen stays this far inside the map, so that track is never half off it.
const margin = 10.0

// The pointer that's drawing. A second finger is ignored.
var holder: Int? = none

fn on_map(at: Vector) -> Vector {
  Vector(at.x.clamp(margin, F64(map_width) - margin), at.y.clamp(margin, F64(map_height) - margin))
}

fn units_per_pixel(event: PointerEvent) -> F64 { F64(map_width) / max(event.width, 1.0) }

fn position(event: PointerEvent) -> Vector {
  on_map(Vector(event.x, event.y) * units_per_pixel(event))
}

fn is_intruder(event: PointerEvent) -> Bool { pen.is_down and @holder != event.id }

pub fn pointer_down(event: PointerEvent) {
  if event.button != 0 or is_intruder(event) { return }
  @holder = event.id

  // On a small screen, a fingertip covers more of the map.
  pen.press(position(event), (16.0 * units_per_pixel(event)).clamp(20.0, 32.0))
}

pub fn pointer_move(event: PointerEvent) {
  if not is_intruder(event) { pen.move(position(event)) }
}

pub fn pointer_up(event: PointerEvent) {
  if not is_intruder(event) { pen.lift() }
}

pub fn pointer_cancel(event: PointerEvent) {
  if not is_intruder(event) { pen.cancel() }
}
