// A finished map, which carries the tour that shows it can be solved.
import ./design { Design, Chart, level_of }
import ./level { Level, Plan }
import ./piece { Piece }
import ./stamps { Stamp, earned }
import ./tour { is_full_tour, postcards }
import ./village { Village }

pub const most_postcards = 20
pub const most_tour_rails = 1000

// How much more track than its maker's a thrifty tour may use, in meters.
const spare_meters = 20

// All that there is to a finished map, before any of it has been checked.
pub data Recipe { design: Design, tour: Plan, par_meters: Int, wish: List<Village> }

pub type Flaw = breaks_limit | too_many_rails | unsolved
pub data NoShorter {}

pub type Puzzle { pub readonly recipe: Recipe }
  // However it came, a finished map has a layout that keeps the rules and earns every stamp.
  claim @recipe.is_sound()

// A saved one is checked as it's read, just as a link is.
pub Puzzle is StandIn {
  fn stand_in(self) -> Recipe { copy @recipe }

  fn from_stand_in(take recipe: Recipe) -> Puzzle? {
    Puzzle(recipe) catch _ { none }
  }
}

fn Recipe.level(self) -> Level {
  Level {
    ..level_of(copy @design),
    brief: "Whoever made this map has earned all three stamps on it. Can you?",
    par_meters: @par_meters,
    wish: @wish,
    hint: :tour(@tour),
  }
}

pub spec fn Recipe.is_sound(self) -> Bool {
  if not @design.keeps_limits() or @wish.size > 20 { return false }
  if @tour.lines.sum(line => max(line.size - 1, 0)) > 1000 { return false }
  level = @level()
  layout = level.build(@tour)
  stamps = earned(level, layout, level.release(layout, @tour))
  level.drawn_lines(layout) == @tour.lines
    and level.laid_part(layout, @tour).thrown == @tour.thrown
    and level.par_meters == level.meters_drawn(layout) + 20
    and every stamp: Stamp { stamps.has(stamp) }
}

pub fn Puzzle.new(recipe: Recipe) -> Puzzle {
  claim succeeds == recipe.is_sound()
  claim if succeeds { result.recipe == recipe }

  // The time to lay a tour grows with the square of its rails, so they're counted first.
  claim if rails_in(recipe.tour) > 1000 { Level.build never called }

  if rails_in(recipe.tour) > most_tour_rails { fail Flaw.too_many_rails }
  if recipe.design.fault() is not none or recipe.wish.size > most_postcards {
    fail Flaw.breaks_limit
  }

  level = recipe.level()
  layout = level.build(recipe.tour)
  stamps = earned(level, layout, level.release(layout, recipe.tour))
  if not Stamp.all.all(stamp => stamps.has(stamp)) { fail Flaw.unsolved }
  laid = level.laid_part(layout, recipe.tour)
  if laid.lines != recipe.tour.lines
      or laid.thrown != recipe.tour.thrown
      or recipe.par_meters != level.meters_drawn(layout) + spare_meters {
    fail Flaw.breaks_limit
  }

  Puzzle { recipe }
}

fn rails_in(tour: Plan) -> Int { tour.lines.sum(line => max(line.size - 1, 0)) }

pub fn Puzzle.level(self) -> Level { @recipe.level() }

// The length of the map's own tour.
pub fn Puzzle.meters(self) -> Int {
  claim if @recipe.is_sound() returns _ {
    result == @level().meters_drawn(@level().build(@recipe.tour))
  }

  @recipe.par_meters - spare_meters
}

// The same puzzle, with a player's shorter tour in place of its own. That has to earn all three
// stamps too, so one that sends other postcards is refused as unsolved.
pub fn Puzzle.tightened(self, plan: Plan) -> Puzzle {
  spec built = @level().build(plan)
  spec drawn = @level().meters_drawn(built)
  spec wanted = Recipe {
    design: @recipe.design,
    wish: @recipe.wish,
    tour: @level().laid_part(built, plan),
    par_meters: drawn + 20,
  }

  claim succeeds == (drawn < @meters() and wanted.is_sound())
  claim if succeeds { result.recipe == wanted }

  // What's sent back is always a harder challenge.
  claim if succeeds { result.level().par_meters < @level().par_meters }

  level = @level()
  layout = level.build(plan)
  meters = level.meters_drawn(layout)
  if meters >= @meters() { fail NoShorter {} }
  Puzzle(Recipe {
    ..@recipe,
    tour: level.laid_part(layout, plan),
    par_meters: meters + spare_meters,
  })
}

// What a plan for a draft would make of it, whether or not it's a tour.
pub fn recipe_for(chart: Chart, plan: Plan) -> Recipe {
  // The ground is the draft's, and the goals are set by the lines that are laid.
  spec draft = level_of(chart)
  spec built = draft.build(plan)
  claim result.design.title == chart.title and result.design.allowance == chart.allowance
  claim is_permutation(result.design.pieces, chart.pieces)
  claim result.tour.lines == draft.drawn_lines(built)
  claim result.par_meters == draft.meters_drawn(built) + 20

  level = level_of(chart)
  layout = level.build(plan)
  Recipe {
    design: in_order(chart),
    tour: level.laid_part(layout, plan),
    par_meters: level.meters_drawn(layout) + spare_meters,
    wish: postcards(level.release(layout, plan).states, level.stops).map(card => card.village),
  }
}

// The order in which pieces were added doesn't make another map.
pub fn in_order(design: Design) -> Design {
  Design { ..design, pieces: design.pieces.sorted_by(place_in_order) }
}

// No two sites share a place.
fn place_in_order(piece: Piece) -> (Int, Int, Int, Int) {
  terrain = if piece.kind is :round(own, _) { Int(own) } else { -1 }
  (terrain, piece.y, piece.x, piece.radius())
}
