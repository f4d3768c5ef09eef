// The stroke that's being drawn, and what would come of it.
import ./game
import ./ride
import ../rules/arrows
import ../rules/curve
import ../rules/point { Point }
import ../rules/stroke { RefusedLine }
import ../rules/vector { Vector }

const eraser_reach = 30

// Where the pen has been since it was lowered. This is empty while it's up.
var path: List<Vector> = []

// How far away the stroke snaps to track, in map units.
var reach = 20.0

// A press stops being a click once it has made a line, even if that's then backed up.
var is_click = false

var last_refused_line: RefusedLine? = none

// Where the pen is, or was last seen.
pub var position = Vector(480, 300)

// The eraser takes up one line, and then turns back into the pen.
pub var is_erasing = false

live outcome = stroke.outcome(@path, game.level, game.layout, @reach)

pub live is_down = not @path.is_empty()

// The layout as it would be if the pen were lifted now.
pub live preview = if @outcome is :fits(_, layout) { layout } else { game.layout }

// A stroke that's still along track may yet turn off it, so that isn't refused until it's let go.
pub live refused_line = if @outcome is :refused(current) {
  some(current)
} else {
  @last_refused_line
}

pub live doomed_line = if @is_erasing { line_near(@position.point()) } else { none }

fn line_near(at: Point) -> List<Point>? {
  close = game.own_lines.filter(line => line.any(joint => joint.is_within(eraser_reach, at)))
  close.min_by(line => line.map(joint => joint.squared_distance(at)).min() else 0)
}

pub fn press(at: Vector, snap_within: F64) {
  if ride.is_underway { return }
  @position = at
  if @is_erasing {
    if @doomed_line is some(line) { game.make(:erase(line)) }
    return
  }

  @path = [at]
  @is_click = true
  @reach = snap_within
  @last_refused_line = none
}

pub fn move(to: Vector) {
  @position = to
  last = @path.last() else return

  // The jitter of a resting hand mustn't count as backing up.
  if last.distance(to) >= 3.0 { curve.continue_stroke(edit @path, to) }
  if @outcome is not :nothing { @is_click = false }
}

pub fn lift() {
  at = @path.first() else return
  finished = @outcome
  @path = []
  match finished {
    :fits(line, _) => game.make(:draw(line))
    :refused(refused) | :along_track(refused) => linger(refused)
    :nothing => if @is_click { tap(at.point()) }
  }
}

fn tap(at: Point) {
  fork = arrows.clicked_fork(game.layout.track, ride.now.switches, at) else return
  game.make(:flip(fork))
}

pub fn toggle_eraser() { @is_erasing = not @is_erasing }

pub fn cancel() {
  @is_erasing = false
  @path = []
  @last_refused_line = none
}

// A refused line stays for long enough to read why.
action linger(refused: RefusedLine) {
  restart if running

  @last_refused_line = refused
  await sleep(4s)
  @last_refused_line = none
}
