// Turns what the pointer and the keys do on the map into movements of the pen, or of a piece
// while a draft is being edited.
import browser
import ../rules/piece { grid }
import ../rules/point { map_width }
import ../rules/stroke { on_map }
import ../rules/vector { Vector }
import ../state/editor
import ../state/pen

// How far an arrow key moves the pen, and from how far a stroke snaps to track, in map units.
const key_step = 15.0
const least_reach = 20.0
const most_reach = 32.0

// The pointer that's drawing, or none if the keys are. A second finger is ignored.
var holder: Int? = none

pub var is_using_keys = false

fn units_per_pixel(event: PointerEvent) -> F64 { F64(map_width) / max(event.width, 1.0) }

fn position(event: PointerEvent) -> Vector {
  on_map(Vector(event.x, event.y) * units_per_pixel(event))
}

fn is_pressed() -> Bool { pen.is_down or editor.is_dragging }

fn is_held_by_pointer() -> Bool { is_pressed() and @holder is not none }

fn is_intruder(event: PointerEvent) -> Bool { is_pressed() and @holder != event.id }

// A field is applied as it loses the focus, which a mouse's press takes but a finger's doesn't.
// This can't go in pointer_down, since the field's handler would then run after the press.
pub fn take_focus_before_presses(map: Element) {
  map.on_pointerdown(_ => map.focus(focus_visible: false, prevent_scroll: true), capture: true)
}

pub fn pointer_down(event: PointerEvent) {
  if event.button != 0 or (is_held_by_pointer() and is_intruder(event)) { return }
  @holder = event.id
  @is_using_keys = false

  // On a small screen, a fingertip covers more of the map.
  reach = (16.0 * units_per_pixel(event)).clamp(least_reach, most_reach)
  if editor.is_on {
    editor.press(position(event), reach)
  } else {
    pen.press(position(event), reach)
  }
}

pub fn pointer_move(event: PointerEvent) {
  if is_intruder(event) { return }
  if editor.is_on { editor.move(position(event)) } else { pen.move(position(event)) }
}

pub fn pointer_up(event: PointerEvent) {
  if is_intruder(event) { return }
  if editor.is_on { editor.lift() } else { pen.lift() }
}

pub fn pointer_cancel(event: PointerEvent) {
  if is_intruder(event) { return }
  if editor.is_on { editor.let_go() } else { pen.cancel() }
}

pub fn key_down(event: KeyEvent) {
  if event.ctrl or event.alt or event.meta or is_held_by_pointer() { return }
  match event.key {
    "ArrowLeft" => nudge(Vector(-1, 0))
    "ArrowRight" => nudge(Vector(1, 0))
    "ArrowUp" => nudge(Vector(0, -1))
    "ArrowDown" => nudge(Vector(0, 1))
    "Enter" if editor.is_on => editor.put_down()
    " " if editor.is_on => editor.pick_next()
    "+" | "=" if editor.is_on => grow(grid)
    "-" if editor.is_on => grow(-grid)
    "Delete" | "Backspace" if editor.is_on => editor.remove()
    "Enter" | " " => if not event.repeat { lower_or_lift() }
    else => return
  }

  @is_using_keys = true
  event.prevent_default()
}

pub fn lose_focus() {
  @is_using_keys = false
  if pen.is_down and not is_held_by_pointer() { pen.cancel() }
}

fn nudge(direction: Vector) {
  if not editor.is_on { return pen.move(on_map(pen.position + direction * key_step)) }
  piece = editor.grip?.piece else return
  editor.propose(piece.moved_to(piece.center() + direction * F64(grid)))
}

fn grow(meters: Int) {
  piece = editor.grip?.piece else return
  editor.propose(piece.resized(F64(piece.radius() + meters)))
}

fn lower_or_lift() {
  @holder = none
  if pen.is_down { pen.lift() } else { pen.press(pen.position, least_reach) }
}
