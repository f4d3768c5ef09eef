// Pieces and charts that the tests of a player's own maps share.
import random
import ./design { Amendment, Chart, amended, bare_grass }
import ./piece { Facing, Kind, Piece, Terrain }
import ./village { Village }

pub const straight_line = "120,300 840,300"

pub fn village_at(name: Village, x: Int, y: Int) -> Piece { Piece { kind: :village(name), x, y } }

pub fn round(terrain: Terrain, radius: Int, x: Int, y: Int) -> Piece {
  Piece { kind: :round(terrain, radius), x, y }
}

pub const millbrook = village_at(:millbrook, 480, 300)

// Fails if any of the changes is refused.
pub fn charted(changes: [Amendment]) -> Chart {
  var chart = bare_grass
  for change in changes { chart = amended(chart, change) }
  chart
}

// An edit that a player might try, whether or not it's allowed.
pub fn any_change(edit dice: random.Rng, chart: Chart) -> Amendment {
  old_piece = chart.pieces[dice.below(chart.pieces.size)]
  (x, y, way) = (dice.below(97) * 10, dice.below(61) * 10, Facing.all[dice.below(4)])
  kind: Kind = match old_piece.kind {
    :yard(_) => :yard(way)
    :shed(_) => :shed(way)
    else => old_piece.kind
  }

  match dice.below(8) {
    0 => :remove(old_piece)
    1 => :add(village_at(Village.all[dice.below(6)], x, y))
    2..=4 => :add(round(Terrain.all[dice.below(3)], 30 + dice.below(1 + dice.below(28)) * 10, x, y))
    else => :replace(old_piece, Piece { kind, x, y })
  }
}
