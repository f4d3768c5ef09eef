// Writes a finished map as the code that follows a link's #, and reads it back.
import bytes { Bytes }
import codec
import crc
import ./design { Design, is_well_formed }
import ./layout { Allowance }
import ./level { Plan }
import ./piece { Facing, Kind, Piece, Terrain, grid }
import ./point { Across, Down, Point }
import ./puzzle { Puzzle, Recipe }
import ./village { Village }

pub data Damaged {}

// A recipe, in a shape that takes few bytes.
data Parcel {
  title: Text,
  pieces: List<u32>,
  allowance: Allowance,
  lines: List<Route>,
  thrown: List<Point>,
  par_meters: Int,
  wish: List<Village>,
}

Parcel is Bytes

// A line's first point, and then how far across and down each rail goes, which is usually a byte.
data Route { start: u32?, steps: List<i16> }

pub fn share(puzzle: Puzzle) -> Text {
  // A link opens exactly the map that was shared, and is never refused.
  claim open(result) never fails _
  claim if open(result) returns opened { opened == puzzle }

  write(puzzle.recipe)
}

pub fn open(code: Str) -> Puzzle {
  claim succeeds == (read(code) is some(recipe) and recipe.is_sound())
  claim if succeeds { read(code) == result.recipe }

  Puzzle(read(code) else fail Damaged {})
}

// This doesn't ask whether the recipe is sound, so tests can make links by hand with it.
pub fn write(recipe: Recipe) -> Text {
  claim if recipe.design.keeps_limits() { read(result) == recipe }

  sealed(bytes.encode(parcel_of(recipe)))
}

fn read(code: Str) -> Recipe? { recipe_in(try bytes.try_decode<Parcel>(try unsealed(code))) }

// The checksum shows damage that would otherwise read as some other map.
fn sealed(take body: List<u8>) -> Text {
  claim unsealed(result) == old body

  body.put_be32(crc.crc32(0, body))
  codec.base64_with(body, codec.base64_url_safe)
}

fn unsealed(code: Str) -> List<u8>? {
  whole = try codec.from_base64_exact(code, codec.base64_url_safe)
  if whole.size < 4 { return none }
  body = whole[..whole.size - 4]
  if whole.be32(body.size) != crc.crc32(0, body) { return none }
  body
}

spec fn Parcel.holds(self, recipe: Recipe) -> Bool {
  @title == recipe.design.title
    and @pieces.map(numbered_piece) == recipe.design.pieces
    and @allowance == recipe.design.allowance
    and @lines.size == recipe.tour.lines.size
    and (every i, route in @lines { route.is_of(recipe.tour.lines[i]) })
    and @thrown == recipe.tour.thrown
    and @par_meters == recipe.par_meters
    and @wish == recipe.wish
}

fn parcel_of(recipe: Recipe) -> Parcel {
  claim if recipe.design.keeps_limits() { result.holds(recipe) }

  Parcel {
    title: recipe.design.title,
    pieces: recipe.design.pieces.map(piece_number),
    allowance: recipe.design.allowance,
    lines: recipe.tour.lines.map(line => route_of(line)),
    thrown: recipe.tour.thrown,
    par_meters: recipe.par_meters,
    wish: recipe.wish,
  }
}

fn recipe_in(parcel: Parcel) -> Recipe? {
  claim every recipe: Recipe {
    if parcel.holds(recipe) { result == recipe }
  }

  var lines = List<List<Point>>()
  for route in parcel.lines { lines.push(try line_along(route)) }

  Recipe {
    design: Design {
      title: parcel.title,
      pieces: parcel.pieces.map(numbered_piece),
      allowance: parcel.allowance,
    },
    tour: Plan { lines, thrown: parcel.thrown },
    par_meters: parcel.par_meters,
    wish: parcel.wish,
  }
}

// In decimal, the digits are those of its kind, and then two each for x and y, in tens of meters.
fn piece_number(piece: Piece) -> u32 {
  claim if is_well_formed(piece) { numbered_piece(result) == piece }

  kind = match piece.kind {
    :yard(way) => Int(way)
    :shed(way) => 4 + Int(way)
    :village(village) => 8 + Int(village)
    :round(terrain, radius) => 14 + Int(terrain) + 3 * (radius / grid)
  }

  u32(kind * 10_000 + piece.x / grid * 100 + piece.y / grid)
}

fn numbered_piece(number: u32) -> Piece {
  digits = Int(number) / 10_000
  kind: Kind = match digits {
    0..=3 => :yard(Facing.all[digits])
    4..=7 => :shed(Facing.all[digits - 4])
    8..=13 => :village(Village.all[digits - 8])
    else => :round(Terrain.all[(digits - 14) % 3], (digits - 14) / 3 * grid)
  }

  Piece { kind, x: Int(number) / 100 % 100 * grid, y: Int(number) % 100 * grid }
}

spec fn Route.is_of(self, line: [Point]) -> Bool {
  if line.is_empty() { return @start is none }
  @start is some(start)
    and Int(start) == line[0].x * 10_000 + line[0].y
    and @steps.size == 2 * (line.size - 1)
    and every i in 0..line.size - 1 {
      Int(@steps[2 * i]) == line[i + 1].x - line[i].x
        and Int(@steps[2 * i + 1]) == line[i + 1].y - line[i].y
    }
}

fn route_of(line: [Point]) -> Route {
  claim result.is_of(line)

  var steps = List<i16>()
  for i in 1..line.size {
    steps.push(i16(line[i].x - line[i - 1].x))
    steps.push(i16(line[i].y - line[i - 1].y))
  }

  Route { start: line.first().map(first => u32(first.x * 10_000 + first.y)), steps }
}

fn line_along(route: Route) -> List<Point>? {
  claim every original: List<Point> {
    if route.is_of(original) { result == original }
  }

  start = route.start else return []
  if route.steps.size % 2 != 0 { return none }
  var line: List<Point> = [try point_at(Int(start) / 10_000, Int(start) % 10_000)]
  for i in 0..route.steps.size / 2 {
    invariant every original: List<Point> {
      if route.is_of(original) { line == original[..i + 1] }
    }

    line.push(try point_at(line[i].x + route.steps[2 * i], line[i].y + route.steps[2 * i + 1]))
  }

  line
}

fn point_at(x: Int, y: Int) -> Point? { Point { x: try Across.of(x), y: try Down.of(y) } }
