// The things that a player can put on a map of their own, and the room that each one takes.
import ./land { Circle }
import ./level { grounds_radius }
import ./point { map_height, map_width, spot }
import ./village { Village, village_radius }

// Places and radii are multiples of this many meters.
pub const grid = 10

const stub_length = 60

pub table Facing | heading: F64 | dx: Int | dy: Int {
  east           | 0.0          | 1       | 0
  south          | 90.0         | 0       | 1
  west           | 180.0        | -1      | 0
  north          | -90.0        | 0       | -1
}

pub table Terrain | title: Str {
  lake            | "Lake"
  island          | "Island"
  crag            | "Crag"
}

pub type Kind = yard(Facing) | shed(Facing) | village(Village) | round(Terrain, Int)

// In meters. A piece can be anywhere, and of any size, until a design takes it in.
pub data Piece { kind: Kind, x: Int, y: Int }

// A site is a village, the yard or the shed.
pub fn Piece.is_site(self) -> Bool { @kind is not :round(_, _) }

pub fn Piece.is_a(self, terrain: Terrain) -> Bool { @kind is :round(own, _) and own == terrain }

pub fn Piece.radius(self) -> Int {
  match @kind {
    :yard(_) | :shed(_) => grounds_radius
    :village(_) => village_radius
    :round(_, radius) => radius
  }
}

pub fn Piece.circle(self) -> Circle { Circle { center: spot(@x, @y), radius: @radius() } }

// Where its stub ends, or else its middle.
pub fn Piece.tip(self) -> (Int, Int) {
  match @kind {
    :yard(way) | :shed(way) => (@x + way.dx * stub_length, @y + way.dy * stub_length)
    else => (@x, @y)
  }
}

// A lake, an island or a crag may run over the edge, so long as its middle doesn't.
pub fn Piece.is_on_map(self) -> Bool {
  margin = if @is_site() { @radius() } else { 0 }
  if not (margin <= @x <= map_width - margin and margin <= @y <= map_height - margin) {
    return false
  }

  (x, y) = @tip()
  0 <= x <= map_width and 0 <= y <= map_height
}

pub fn Piece.squared_distance(self, x: Int, y: Int) -> Int {
  (@x - x) * (@x - x) + (@y - y) * (@y - y)
}

fn Piece.is_within(self, distance: Int, x: Int, y: Int) -> Bool {
  distance >= 0 and @squared_distance(x, y) <= distance * distance
}

// Whether any part of a site is in this circle.
pub fn Piece.touches(self, site: Piece) -> Bool {
  // A stub runs along an axis, so this is the nearest place on it.
  (tip_x, tip_y) = site.tip()
  x = @x.clamp(min(site.x, tip_x), max(site.x, tip_x))
  y = @y.clamp(min(site.y, tip_y), max(site.y, tip_y))
  @is_within(@radius() + site.radius(), site.x, site.y) or @is_within(@radius(), x, y)
}

// Whether all of a site is in this circle.
pub fn Piece.holds(self, site: Piece) -> Bool {
  (tip_x, tip_y) = site.tip()
  @is_within(@radius() - site.radius(), site.x, site.y) and @is_within(@radius(), tip_x, tip_y)
}
