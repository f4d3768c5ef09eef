// The things that a player can put on a map of their own, and the room that each one takes.
import ./land { Circle }
import ./level { grounds_radius }
import ./point { map_height, map_width, spot }
import ./vector { Vector }
import ./village { Village, village_radius }

// Places and radii are multiples of this many meters.
pub const grid = 10

const stub_length = 60

pub table Facing | heading: F64 | dx: Int | dy: Int {
  east           | 0.0          | 1       | 0
  south          | 90.0         | 0       | 1
  west           | 180.0        | -1      | 0
  north          | -90.0        | 0       | -1
}

pub table Terrain | title: Str {
  lake            | "Lake"
  island          | "Island"
  crag            | "Crag"
}

pub type Kind = yard(Facing) | shed(Facing) | village(Village) | round(Terrain, Int)

// In meters. A piece can be anywhere, and of any size, until a design takes it in.
pub data Piece { kind: Kind, x: Int, y: Int }

// A site is a village, the yard or the shed.
pub fn Piece.is_site(self) -> Bool { @kind is not :round(_, _) }

pub fn Piece.is_a(self, terrain: Terrain) -> Bool { @kind is :round(own, _) and own == terrain }

pub fn Piece.radius(self) -> Int {
  match @kind {
    :yard(_) | :shed(_) => grounds_radius
    :village(_) => village_radius
    :round(_, radius) => radius
  }
}

pub fn Piece.circle(self) -> Circle { Circle { center: spot(@x, @y), radius: @radius() } }

// Where its stub ends, or else its middle.
pub fn Piece.tip(self) -> (Int, Int) {
  match @kind {
    :yard(way) | :shed(way) => (@x + way.dx * stub_length, @y + way.dy * stub_length)
    else => (@x, @y)
  }
}

// A lake, an island or a crag may run over the edge, so long as its middle doesn't.
pub fn Piece.is_on_map(self) -> Bool {
  margin = if @is_site() { @radius() } else { 0 }
  if not (margin <= @x <= map_width - margin and margin <= @y <= map_height - margin) {
    return false
  }

  (x, y) = @tip()
  0 <= x <= map_width and 0 <= y <= map_height
}

pub fn Piece.squared_distance(self, x: Int, y: Int) -> Int {
  (@x - x) * (@x - x) + (@y - y) * (@y - y)
}

fn Piece.is_within(self, distance: Int, x: Int, y: Int) -> Bool {
  distance >= 0 and @squared_distance(x, y) <= distance * distance
}

// Whether any part of a site is in this circle.
pub fn Piece.touches(self, site: Piece) -> Bool {
  // A stub runs along an axis, so this is the nearest place on it.
  (tip_x, tip_y) = site.tip()
  x = @x.clamp(min(site.x, tip_x), max(site.x, tip_x))
  y = @y.clamp(min(site.y, tip_y), max(site.y, tip_y))
  @is_within(@radius() + site.radius(), site.x, site.y) or @is_within(@radius(), x, y)
}

// Whether all of a site is in this circle.
pub fn Piece.holds(self, site: Piece) -> Bool {
  (tip_x, tip_y) = site.tip()
  @is_within(@radius() - site.radius(), site.x, site.y) and @is_within(@radius(), tip_x, tip_y)
}

// Anything further out than this is just as far off the map, or as much too large.
const far_out = 999

pub fn snapped(meters: F64) -> Int {
  (meters / F64(grid)).round().to_int_clamped(-far_out, far_out) * grid
}

pub fn Piece.center(self) -> Vector { Vector(F64(@x), F64(@y)) }

pub fn Piece.moved_to(self, to: Vector) -> Piece {
  Piece { ..self, x: snapped(to.x), y: snapped(to.y) }
}

// Only a lake, an island or a crag can be resized.
pub fn Piece.resized(self, radius: F64) -> Piece {
  :round(terrain, _) = @kind else return self
  Piece { ..self, kind: :round(terrain, max(snapped(radius), 0)) }
}

// Only the yard and the shed can be turned.
pub fn Piece.turned(self, way: Facing) -> Piece {
  match @kind {
    :yard(_) => Piece { ..self, kind: :yard(way) }
    :shed(_) => Piece { ..self, kind: :shed(way) }
    else => self
  }
}

pub fn Piece.title(self) -> Str {
  match @kind {
    :yard(_) => "Yard"
    :shed(_) => "Shed"
    :village(village) => village.title
    :round(terrain, _) => terrain.title
  }
}

pub fn Piece.description(self) -> Text {
  place = "{@title()} at {@x},{@y}"
  if @is_site() { place } else { "{place}, radius {@radius()}" }
}

// Where the rim is dragged from. It's on the side with more room, so it's always on the map.
pub fn Piece.handle(self) -> Vector {
  @center() + Vector(F64(if @x * 2 <= map_width { @radius() } else { -@radius() }), 0)
}

// The smallest piece at a place is the one that's picked up, since a larger one shows round it.
pub fn piece_at(pieces: [Piece], at: Vector) -> Piece? {
  under = pieces.filter(piece => piece.center().distance(at) <= F64(piece.radius()))
  under.min_by(piece => (piece.radius(), piece.center().distance(at)))
}
