// Edits the open draft's ground. A piece that's held is moved about as an outline, and the draft
// changes only when it's put down.
import ./game
import ./pen
import ./ride
import ../rules/design { Amendment, Fault, amended }
import ../rules/piece { Kind, Piece, piece_at }
import ../rules/vector { Vector }

// `original` is none for a piece that's being added.
pub data Grip { original: Piece?, piece: Piece }

// `at` is where the piece would have gone, if the edit was to one.
pub data RefusedEdit { fault: Fault, at: Vector? }

type Drag = body(offset: Vector) | rim

var wants_editing = false
var last_grip: Grip? = none
var drag: Drag? = none

// The latest edit that was refused, for as long as it takes to read why.
pub var last_refused_edit: RefusedEdit? = none

// The map takes edits in place of strokes.
pub live is_on = @wants_editing and game.is_draft

pub live pieces = game.chart?.pieces else []
pub live is_dragging = @drag is not none

// An Undo or another tab may have taken the piece away.
pub live grip = match @last_grip {
  some(held) if @is_on and (held.original is not some(it) or @pieces.has(it)) => some(held)
  else => none
}

// What would be wrong with putting the piece down where it is.
pub live grip_fault = if @grip is some(held) {
  game.chart?.with_change(held.change()).fault()
} else {
  none
}

// The piece in hand comes first, if putting it down would be refused.
pub live refused_edit = if @grip_fault is some(fault) {
  some(RefusedEdit { fault, at: @grip?.piece.center() })
} else {
  @last_refused_edit
}

fn Grip.change(self) -> Amendment {
  if @original is some(before) { :replace(before, @piece) } else { :add(@piece) }
}

pub fn set_on(wanted: Bool) {
  if wanted { ride.recall() }
  pen.cancel()
  let_go()
  @wants_editing = wanted
}

pub fn pick(piece: Piece) { hold(Grip { original: piece, piece }) }

pub fn pick_next() {
  // Two lakes can be just alike, and picking the second would count as picking the first again.
  choices = Set.of(@pieces).keys()
  current = if @grip?.original is some(piece) { choices.find(piece) } else { none }
  pick(choices[((current else -1) + 1) % choices.size])
}

pub fn pick_new(kind: Kind) {
  hold(Grip { original: none, piece: Piece { kind, x: 480, y: 470 } })
}

fn hold(held: Grip) {
  set_on(true)
  @last_grip = held
}

pub fn let_go() {
  @last_grip = none
  @drag = none
  @last_refused_edit = none
}

pub fn propose(piece: Piece) {
  held = @grip else return
  @last_grip = Grip { ..held, piece }
}

// A new piece that's refused stays in hand, and an old one goes back to where it was.
pub fn put_down() {
  held = @grip else return
  @drag = none
  if make(held.change(), held.piece.center()) {
    pick(held.piece)
  } else if held.original is some(piece) {
    propose(piece)
  }
}

pub fn remove() {
  piece = @grip?.original else return let_go()
  _ = make(:remove(piece), piece.center())
}

pub fn amend(change: Amendment) { _ = make(change, none) }

// Returns false if the edit is refused.
fn make(change: Amendment, at: Vector?) -> Bool {
  before = game.chart else return false
  after = amended(before, change) catch fault {
    linger(RefusedEdit { fault, at })
    return false
  }

  @last_refused_edit = none
  if after != before { game.reshape(after) }
  true
}

action linger(refused: RefusedEdit) {
  restart if running

  @last_refused_edit = refused
  await sleep(6s)
  @last_refused_edit = none
}

pub fn press(at: Vector, reach: F64) {
  if @grip is some(held) {
    if held.original is none {
      @drag = :body(Vector(0, 0))
      return move(at)
    }

    // On a small piece the handle's reach would cover the middle too.
    handle_reach = min(reach, F64(held.piece.radius()) / 2.0)
    if not held.piece.is_site() and held.piece.handle().distance(at) <= handle_reach {
      @drag = :rim
      return
    }
  }

  piece = piece_at(@pieces, at) else return let_go()
  pick(piece)
  @drag = :body(piece.center() - at)
}

// A new piece follows the pointer even before it's pressed.
pub fn move(to: Vector) {
  held = @grip else return
  match @drag {
    some(:body(offset)) => propose(held.piece.moved_to(to + offset))
    some(:rim) => propose(held.piece.resized(held.piece.center().distance(to)))
    none => if held.original is none { propose(held.piece.moved_to(to)) }
  }
}

pub fn lift() {
  if @is_dragging { put_down() }
}
