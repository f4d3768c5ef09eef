// Pieces and charts that the tests of a player's own maps share.
import random
import ./design { Amendment, Chart, amended, bare_grass, level_of }
import ./layout { Allowance }
import ./level { Plan }
import ./plans { planned }
import ./point { Point }
import ./puzzle { Puzzle, Recipe, recipe_for }
import ./piece { Facing, Kind, Piece, Terrain }
import ./village { Village }

pub const straight_line = "120,300 840,300"

pub fn village_at(name: Village, x: Int, y: Int) -> Piece { Piece { kind: :village(name), x, y } }

pub fn round(terrain: Terrain, radius: Int, x: Int, y: Int) -> Piece {
  Piece { kind: :round(terrain, radius), x, y }
}

pub const millbrook = village_at(:millbrook, 480, 300)

// Fails if any of the changes is refused.
pub fn charted(changes: [Amendment]) -> Chart {
  var chart = bare_grass
  for change in changes { chart = amended(chart, change) }
  chart
}

pub fn recipe_with(changes: [Amendment], strokes: [Text]) -> Recipe {
  chart = charted(changes)
  recipe_for(chart, planned(level_of(chart), strokes))
}

// The straight line, as the tour of bare grass with this title.
pub fn straight_puzzle(title: Str) -> Puzzle {
  Puzzle(recipe_with([:retitle(title)], [straight_line])) catch _ { panic("it's a grand tour") }
}

pub const spare_line = "300,100 400,100"

// Its tour wastes 100 m.
pub fn loose_puzzle() -> Puzzle {
  Puzzle(recipe_with([], [straight_line, spare_line])) catch _ { panic("it's a grand tour") }
}

// With these, the straight line passes Millbrook and then Pippin, before it comes to any spur.
pub const two_villages: List<Amendment> = [
  :replace(millbrook, village_at(:millbrook, 220, 300)),
  :add(village_at(:pippin, 380, 300)),
  :allow(Allowance { forks: 5, bridges: 0 }),
]

// The straight line, cut by hand into so many lines of one rail each.
pub fn chopped_line(rails: Int) -> Plan {
  joints = List.filled_by(rails + 1, i => Point { x: 1200 + 7200 * i / rails, y: 3000 })
  Plan { lines: List.filled_by(rails, i => joints[i..=i + 1].list()) }
}

pub fn chopped_recipe(rails: Int) -> Recipe {
  Recipe { ..straight_puzzle("Untitled").recipe, tour: chopped_line(rails) }
}

// Millbrook is up a branch, which the caboose only takes if the fork starts out pointing along it.
pub const up_the_hill: Amendment = :replace(millbrook, village_at(:millbrook, 480, 150))
pub const hill_branch = "250,300 330,260 410,200 480,150"

// An edit that a player might try, whether or not it's allowed.
pub fn any_change(edit dice: random.Rng, chart: Chart) -> Amendment {
  old_piece = chart.pieces[dice.below(chart.pieces.size)]
  (x, y, way) = (dice.below(97) * 10, dice.below(61) * 10, Facing.all[dice.below(4)])
  kind: Kind = match old_piece.kind {
    :yard(_) => :yard(way)
    :shed(_) => :shed(way)
    else => old_piece.kind
  }

  match dice.below(8) {
    0 => :remove(old_piece)
    1 => :add(village_at(Village.all[dice.below(6)], x, y))
    2..=4 => :add(round(Terrain.all[dice.below(3)], 30 + dice.below(1 + dice.below(28)) * 10, x, y))
    else => :replace(old_piece, Piece { kind, x, y })
  }
}
